// Pricing a team in one zone, and saying when the prices are for more.
import test_tabs { BrowserTab, css }
import ./helpers { service, workload_in }
import ./pages { open_link_from, open_with, ranking }
import ./samples { three_small_copies }

with test_tabs

const spread_line = "These prices still spread copies across zones."

fn zones_chosen(tab: BrowserTab) -> List<Text> {
  tab.texts(css("[aria-labelledby=zones-label] [aria-pressed=true]"))
}

test "with the zone filter off, the page offers the price of one zone" {
  tab = open_with(three_small_copies())
  expect ranking(tab)[0] == "3 Wren 2 $105" and not tab.is_visible(spread_line)
  tab.click("Survives losing a zone")
  expect ranking(tab)[0] == "1 Dodo 4 $94" and ranking(tab).has("3 Wren 2 $105")
  expect tab.is_visible(spread_line)
  expect tab.texts(css(".best .reason"))[0].ends_with(" No smaller fleet of this type holds them.")
  tab.click("Use 1 zone")
  expect not tab.is_visible(spread_line) and zones_chosen(tab) == ["1"]
  expect ranking(tab)[..3] == ["1 Wren 4 $66", "1 Dodo 4 $94", "1 Swift 4 $96"]
  tab.click("Undo")
  expect tab.is_visible(spread_line) and zones_chosen(tab) == ["3"]
  expect ranking(tab)[0] == "1 Dodo 4 $94"
}

test "one zone is saved and shared, and no fleet survives losing it" {
  tab = open_with(three_small_copies())
  tab.click("1 zone")
  tab.reload()
  for reader in [tab, open_link_from(tab)] {
    expect zones_chosen(reader) == ["1"] and ranking(reader) == []
    expect reader.texts(css(".catalog .empty p"))
      == ["No fleet can survive losing a zone, as that would leave too few copies of Web."]
    expect reader.texts(css(".shortfall"))
      == ["Can't survive losing a zone. Lower its minimum to 0, or use 3 zones."]
  }
}

test "a service with no minimum isn't spread, with the zone filter on or off" {
  tab = open_with(three_small_copies(minimum: 0))
  if each(false, true) { tab.click("Survives losing a zone") }
  expect ranking(tab)[0] == "1 Wren 4 $66" and not tab.is_visible(spread_line)
}

test "the line on spreading shows just when the filter is off and copies may be spread" {
  set_time_limit(2m)
  (zones, minimum) = (each(1, 2, 3, 4), each(0, 1))
  tab = open_with(workload_in(zones, [service(0, 1, 1, 3), service(1, 1, 1, 2, minimum: minimum)]))
  expect zones_chosen(tab) == ["{zones}"] and not tab.is_visible(spread_line)
  tab.click("Survives losing a zone")
  is_spread = zones >= 2 and minimum > 0
  expect tab.is_visible(spread_line) == is_spread and tab.is_visible("Use 1 zone") == is_spread

  // A budget that hides every fleet may be enough for one zone, so the line stays.
  tab.type("Monthly budget", "1")
  expect ranking(tab) == [] and tab.is_visible(spread_line) == is_spread
}

test "a service that can't survive has its red line, except in one zone with the filter off" {
  (zones, is_off) = (each(1, 2), each(false, true))
  tab = open_with(workload_in(zones, three_small_copies().services))
  if is_off { tab.click("Survives losing a zone") }
  expect tab.count(css(".shortfall")) == if zones == 1 and is_off { 0 } else { 1 }
}
