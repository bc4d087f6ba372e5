import json
import test_tabs { BrowserTab, css }
import ./helpers { service, workload_in }
import ./pages {
  listed_pairs, move_to_pool, open_link_from, open_sheet, open_with, pair_summary, ranked_names,
}
import ./samples { encoder_and_cache, web_and_batch, web_apart_from_store }
import ./workload { Workload }

with test_tabs

fn pressed(tab: BrowserTab) -> List<Text> { tab.texts(css(".pairs [aria-pressed=true]")) }
fn pick(tab: BrowserTab, place: Int) { tab.click(css(".pairs li:nth-child({place}) button")) }

fn in_pool(tab: BrowserTab, pool: Pool, selector: Str) -> List<Text> {
  tab.texts(css("[aria-label='Pool {pool}'] {selector}"))
}

test "a split lists its five best pairs, and draws the first" {
  tab = open_with(encoder_and_cache())
  expect pair_summary(tab) == ["Two pools cost $777 a month, $219 less than Pelican 8 alone."]
  expect listed_pairs(tab) == [
    "$777 3 Wren 8 with 3 Albatross 2",
    "$789 6 Wren 4 with 3 Albatross 2",
    "$888 3 Wren 8 with 3 Pelican 4",
    "$900 3 Wren 8 with 6 Pelican 2",
    "$900 6 Wren 4 with 3 Pelican 4",
  ]
  expect in_pool(tab, 1, ":is(.total, .sum, .waste dd, .who)")
    == ["$384", "a month for 3 machines at $128", "5.25 of 24 vCPU", "9 of 24 GiB", "Encoder"]
  expect in_pool(tab, 2, ":is(.total, .sum, .waste dd, .who)")
    == ["$393", "a month for 3 machines at $131", "2.25 of 6 vCPU", "9 of 96 GiB", "Cache"]
  expect in_pool(tab, 1, ".holds") == List.filled(3, "Encoder × 2")
  expect in_pool(tab, 2, ".holds") == List.filled(3, "Cache × 2")
  expect tab.texts(css(".ranking tbody tr:first-child :is(.name, .cost)")) == ["Pelican 8", "$996"]
}

test "a zone is switched off in both pools, for as long as the team has it" {
  tab = open_with(encoder_and_cache())
  expect tab.texts(css(".pool .left")) == ["6 up, needs 4", "6 up, needs 4"]
  tab.click("Lose Zone B")
  expect tab.texts(css(".pool .left")) == ["4 up, needs 4", "4 up, needs 4"]
  expect tab.texts(css(".pool .lost .zone-name")) == ["B is lost", "B is lost"]
  expect tab.texts(css(".pools .outcome")) == ["Survives without Zone B"]
  tab.click("Survives losing a zone")
  tab.click("1 zone")
  expect tab.count(css(".pool .lost")) == 0
  expect tab.attribute("All zones up", "aria-pressed") == "true"
}

test "another pair is drawn once it's picked, and the first again after any change" {
  tab = open_with(encoder_and_cache())
  pick(tab, 2)
  expect pair_summary(tab) == ["Two pools cost $789 a month, $207 less than Pelican 8 alone."]
  expect tab.count(css(".pool .server")) == 9 and pressed(tab) == listed_pairs(tab)[1..2]
  match each("filter", "shorter list", "undone change", "other tab") {
    "filter" => tab.click("Survives losing a zone")
    "shorter list" => tab.paste("Monthly budget", "780")
    "undone change" => for button in ["More copies of Cache", "Undo"] { tab.click(button) }
    else => tab.store(:local, "workload", json.encode(web_and_batch()))
  }

  expect pressed(tab) == listed_pairs(tab)[..1]
  expect pair_summary(tab)[0]
    .starts_with("Two pools cost {listed_pairs(tab)[0].cut(' ').0} a month")
}

test "the pairs follow the filters" {
  tab = open_with(encoder_and_cache())
  tab.type("Chip", "Arm")
  expect listed_pairs(tab)[0] == "$1,080 3 Wren 8 with 3 Tern 8"
  expect pair_summary(tab) == ["Two pools cost $1,080 a month, $300 less than Tern 16 alone."]
  tab.click("Reset")
  tab.type("Monthly budget", "$800")
  expect listed_pairs(tab).size == 2 and tab.count(css(".ranking .name")) == 0
  expect pair_summary(tab) == ["Two pools cost $777 a month."]
  tab.type("Monthly budget", "$776")
  expect pair_summary(tab) == ["No pair found passes these filters."]
    and tab.count(css(".pool")) == 0
  tab.click("Reset")
  tab.type("Most machines", "5")
  expect pair_summary(tab) == ["No pair found passes these filters."]
  expect ranked_names(tab)[0] == "Pelican 8"
}

test "a pair survives just when both of its pools do" {
  tab = open_with(web_and_batch())
  expect listed_pairs(tab)[0] == "$289 3 Wren 2 with 1 Dodo 8"
  expect pair_summary(tab) == ["Two pools cost $289 a month, $275 less than Swift 8 alone."]
  expect tab.texts(css(".pools .outcome")) == ["Survives losing any one zone"]
  tab.click("Survives losing a zone")
  expect listed_pairs(tab)[0] == "$278 1 Dodo 4 with 1 Dodo 8 Can't survive losing a zone"
  expect listed_pairs(tab)[2] == "$289 3 Wren 2 with 1 Dodo 8"
  expect pair_summary(tab) == ["Two pools cost $278 a month, $4 less than Dodo 4 alone."]
  if each(false, true) {
    move_to_pool(tab, "Web", 2)
    move_to_pool(tab, "Batch", 1)
  }

  expect tab.texts(css(".pools .outcome")) == ["Can't survive losing a zone"]
  tab.click("Lose Zone A")
  expect tab.texts(css(".pools .outcome")) == ["Too few left of Web"]
}

test "the section shows just while both pools have services" {
  tab = open_with(web_apart_from_store(2))
  tab.reload()
  for reader in [tab, open_link_from(tab)] {
    expect listed_pairs(reader)[0] == "$288 3 Wren 2 with 3 Tern 2"
    expect pair_summary(reader) == ["Two pools cost $288 a month, $78 less than Tern 2 alone."]
  }

  tab.click("Use one pool")
  expect pair_summary(tab) == []
  tab.click("Undo")
  expect pair_summary(tab).size == 1
  tab.click("Edit Store")
  tab.click("Remove")
  expect pair_summary(tab) == []
}

test "two pools may cost more than one type" {
  tab = open_with(Workload([service(0, 1, 1, 3, minimum: 2), service(1, 0.5, 2, 3, minimum: 2)]))
  move_to_pool(tab, "service 1", 2)
  expect pair_summary(tab) == ["Two pools cost $255 a month, $105 more than Swift 2 alone."]
  move_to_pool(tab, "service 0", 2)
  expect pair_summary(tab) == [] and tab.count(css(".in-pool")) == 0
}

test "two pools may cost the same as one type" {
  tab = open_with(workload_in(3, [service(0, 1, 1, 1), service(1, 1, 1, 1, avoids: [0], pool: 2)]))
  expect pair_summary(tab) == ["Two pools cost $70 a month, the same as Wren 2 alone."]
}

test "a pool opens machine by machine, and shares its lost zone with the other" {
  tab = open_with(encoder_and_cache())
  pick(tab, 2)
  tab.click("Lose Zone B")
  tab.click("See pool 1's Wren 4 packing")
  expect tab.texts(css(".inspector :is(h2, .total, .left)"))
    == ["Pool 1: Wren 4", "$396", "4 up, needs 4"]
  expect tab.texts(css(".inspector .holds")) == List.filled(6, "Encoder")
  expect tab.texts(css(".inspector .strands")) == List.filled(6, "Strands 0.75 vCPU and 1 GiB")
  expect tab.count(css(".inspector .star")) == 0
  tab.click(css(".inspector [aria-label='Lose Zone C']"))
  tab.click("Close")
  expect tab.texts(css(".pool .lost .zone-name")) == ["C is lost", "C is lost"]
  tab.click("See pool 2's Albatross 2 packing")
  expect tab.texts(css(".inspector .holds")) == List.filled(3, "Cache × 2")
  tab.press("escape")

  // The catalog's sheet for the same type still has the whole list.
  open_sheet(tab, "Pelican 8")
  expect tab.texts(css(".inspector .holds")) == List.filled(3, "Encoder × 2, Cache × 2")
  expect tab.count(css(".inspector .star")) == 1 and tab.count(css(".inspector .lost")) == 0
}

test "a pool's sheet closes for good when another tab takes its pair away" {
  tab = open_with(encoder_and_cache())
  tab.click("See pool 1's Wren 8 packing")
  var doomed = encoder_and_cache()
  if each(true, false) { doomed.use_one_pool() } else { doomed.zones = 1 }
  for workload in [doomed, encoder_and_cache()] {
    tab.store(:local, "workload", json.encode(workload))
    expect tab.count(css(".inspector")) == 0
  }
}

test "pointing at a pool's service picks out its copies, until its row goes" {
  tab = open_with(encoder_and_cache())
  for (pointed, other) in [(0, 1), (1, 0)] {
    tab.hover(css(".pool .survivors .service-{pointed}"))
    expect tab.count(css(".pool .dimmed.service-{other}")) == 12
    expect tab.count(css(".dimmed.service-{pointed}")) == 0
  }

  tab.press_in("Use one pool", "enter")
  expect pair_summary(tab) == [] and tab.count(css(".dimmed")) == 0
}
