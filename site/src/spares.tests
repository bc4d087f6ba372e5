// Keeping a spare machine in each zone, as the page shows it.
import test_tabs { BrowserTab, css, open_tab }
import ./helpers { service, with_spares, workload_in }
import ./pages { open_with, test_setup }

with test_tabs

const switch = "Keep a spare in each zone"

fn ranking(tab: BrowserTab) -> List<Text> {
  (costs, machines) = (tab.texts(css(".ranking .cost")), tab.texts(css(".ranking .machines")))
  names = tab.texts(css(".ranking .name"))
  List.filled_by(names.size, at => "{machines[at]} {names[at]} {costs[at]}")
}

// What's drawn in each zone, from top to bottom.
fn boxes(tab: BrowserTab, place: Str) -> List<Text> {
  tab.texts(css("{place} .zone :is(.zone-name, .holds, .spare, .vacant)"))
}

test "spares change the messaging team's winner, and one Undo changes it back" {
  tab = open_tab("/")
  expect not tab.is_checked(switch) and ranking(tab)[0] == "7 Pelican 8 $2,324"
  expect tab.count(css(".spare")) == 0
  tab.click(switch)
  expect tab.is_checked(switch) and ranking(tab)[0] == "17 Pelican 4 $2,856"
  expect tab.texts(css(".best .bill"))
    == ["$2,856 a month for 17 machines at $168, 3 of them spare"]
  expect (tab.count(css(".best .server")), tab.count(css(".best .spare"))) == (17, 3)
  expect tab.texts(css(".best .reason")) == [
    "Processors run out first, and take at least 14 machines, not counting spares. No smaller fleet survives.",
  ]
  expect tab.texts(css(".ranking .stranded"))[..2] == ["8%", "23%"]
  expect tab.count(css(".chart [data-tip^='Pelican 4: $2,856 a month']")) == 1
  tab.click("See the Pelican 4 packing")
  expect tab.texts(css(".inspector .waste dd")) == ["4.5 of 56 vCPU", "103 of 448 GiB"]
  tab.click("Close")
  expect ranking(tab).has("14 Tern 8 $3,248") and ranking(tab).has("10 Pelican 8 $3,320")
  tab.click("Compare packings")
  expect tab.texts(css(".token > :is(strong, span)")) == ["Tern 8", "$3,248", "Pelican 8", "$3,320"]
  expect tab.texts(css(".finalist .bill")) == [
    "$3,248 a month for 14 machines at $232, 3 of them spare",
    "$3,320 a month for 10 machines at $332, 3 of them spare",
  ]
  expect tab.count(css(".finalist .spare")) == 6
  tab.click("Undo")
  expect not tab.is_checked(switch) and ranking(tab)[0] == "7 Pelican 8 $2,324"
  expect tab.is_disabled("Undo") and tab.count(css(".spare")) == 0
}

test "the limits on machines and on the budget count spares" {
  tab = open_tab("/")
  tab.click(switch)
  tab.paste("Most machines", "10")
  expect ranking(tab)[0] == "10 Pelican 8 $3,320"
  tab.type("Most machines", "9")
  expect ranking(tab)[0] == "9 Tern 16 $4,140"
  tab.click("Reset")
  tab.type("Monthly budget", "$2,856")
  expect ranking(tab) == ["17 Pelican 4 $2,856"]
  tab.type("Monthly budget", "$2,855")
  expect ranking(tab) == [] and tab.is_visible("No type passes these filters.")
}

test "a spare is drawn last in its zone, and is lost with it" {
  tab = open_with(with_spares(test_setup()))
  drawn: List<Text> = ["Zone A", "Web", "Spare", "Zone B", "Web", "Spare", "Zone C", "Web", "Spare"]
  expect ranking(tab)[0] == "6 Wren 2 $210" and boxes(tab, ".best") == drawn
  tab.click("See the Wren 2 packing")
  expect boxes(tab, ".inspector") == drawn and tab.count(css(".spare *")) == 0
  expect tab.texts(css(".inspector .waste dd")) == ["2.25 of 6 vCPU", "0 of 6 GiB"]
  tab.click("Lose Zone A")
  expect tab.texts(css(".inspector .left")) == ["2 up, needs 2"]
  expect tab.texts(css(".inspector .lost :is(.holds, .server.spare)")) == ["Web", "Spare"]
}

test "a spare does nothing toward surviving a zone's loss" {
  tab = open_with(with_spares(test_setup()))
  tab.click("Survives losing a zone")
  expect tab.texts(css(".best :is(h3 button, .bill, .outcome)")) == [
    "Dodo 4",
    "$188 a month for 2 machines at $94, 1 of them spare",
    "Can't survive losing a zone",
  ]
  expect boxes(tab, ".best")
    == ["Zone A", "Web × 3", "Spare", "Zone B", "Not sold here", "Zone C", "Not sold here"]
  tab.click("Use 1 zone")
  expect ranking(tab)[0] == "2 Wren 4 $132"
}

test "a zone that runs no copy has no spare" {
  tab = open_with(workload_in(3, [service(0, 1, 1, 1)], keeps_spares: true))
  expect ranking(tab)[0] == "2 Wren 2 $70"
  expect boxes(tab, ".best")
    == ["Zone A", "Not needed", "Zone B", "Not needed", "Zone C", "service 0", "Spare"]
}

test "four zones take four spares" {
  tab = open_with(workload_in(4, [service(0, 1, 1, 4, minimum: 3)], keeps_spares: true))
  expect ranking(tab)[0] == "8 Swift 2 $400" and tab.count(css(".best .spare")) == 4
}

test "a fleet whose like machines are drawn once still has each spare drawn" {
  tab = open_with(workload_in(3, [service(0, 40, 1, 60, minimum: 40)], keeps_spares: true))
  expect ranking(tab)[0] == "63 Wren 64 $62,748"
  expect tab.texts(css(".best :is(.count, .spare)"))
    == ["× 20", "Spare", "× 20", "Spare", "× 20", "Spare"]
}

test "the line on a fleet's size leaves spares out of what was found too" {
  // Only Albatross 64 can hold these, and no two fit together.
  tab = open_with(
    workload_in(3, [service(0, 1, 600, 2), service(1, 1, 550, 2)], keeps_spares: true)
  )
  expect tab.texts(css(".best :is(.eyebrow, .sum, .reason)")) == [
    "Cheapest fleet found",
    "a month for 5 machines at $4,068, 1 of them spare",
    "Memory runs out first, and takes at least 3 machines, not counting spares. The smallest packing found has 4, plus spares.",
  ]
}

test "a fleet isn't called the smallest while one in fewer zones could save a spare" {
  // A machine holds two copies, and a zone three. So it's three machines in three zones, or four in
  // two.
  tab = open_with(workload_in(3, [service(0, 1, 400, 6, minimum: 3)], keeps_spares: true))
  tab.click(css(".ranking .name", text: "Albatross 64"))
  expect tab.texts(css(".inspector :is(.sum, .reason)")) == [
    "a month for 6 machines at $4,068, 3 of them spare",
    "Memory runs out first, and takes at least 3 machines, not counting spares. The packing found has that many, but one in fewer zones, with fewer spares, isn't ruled out.",
  ]
}

test "on a phone, the switch can be reached, each spare is in view, and nothing scrolls sideways" {
  set_time_limit(2m)
  tab = open_tab("/")
  tab.resize(390, 800)
  tab.click("Show")
  if each(false, true) { tab.click("4 zones") }
  tab.click(switch)
  drawing = tab.bounding_box(css(".best .drawing"))
  spares = tab.bounding_boxes(css(".best .spare"))
  expect spares.size == 3
  for box in spares {
    expect box.width > 50.0 and box.y + box.height <= drawing.y + drawing.height
  }

  tab.click("Compare packings")
  for part in ["html", ".comparison"] { expect not tab.overflows_horizontally(css(part)) }
}
