// Keeping a spare machine in each zone, as the page shows it.
import test_tabs { BrowserTab, css, open_tab, wait }
import ./helpers { service, with_spares, workload_in }
import ./pages {
  listed_pairs, open_link_from, open_link_to, open_with, open_with_text, pair_summary, ranking,
  split_status,
}
import ./samples { encoder_and_cache, three_small_copies }

with test_tabs

const switch = "Keep a spare in each zone"

// What's drawn in each zone, from top to bottom.
fn boxes(tab: BrowserTab, place: Str) -> List<Text> {
  tab.texts(css("{place} .zone :is(.zone-name, .holds, .spare, .vacant)"))
}

test "spares change the messaging team's winner, and one Undo changes it back" {
  tab = open_tab("/")
  expect not tab.is_checked(switch) and ranking(tab)[0] == "7 Pelican 8 $2,324"
  expect tab.count(css(".spare")) == 0
  tab.click(switch)
  expect tab.is_checked(switch) and ranking(tab)[0] == "17 Pelican 4 $2,856"
  expect tab.texts(css(".best .bill"))
    == ["$2,856 a month for 17 machines at $168, 3 of them spare"]
  expect (tab.count(css(".best .server")), tab.count(css(".best .spare"))) == (17, 3)
  expect tab.texts(css(".best .reason")) == [
    "Processors run out first, and take at least 14 machines, not counting spares. No smaller fleet of this type survives.",
  ]
  expect tab.texts(css(".ranking .stranded"))[..2] == ["8%", "23%"]
  expect tab.count(css(".chart [data-tip^='Pelican 4: $2,856 a month']")) == 1
  tab.click("See the Pelican 4 packing")
  expect tab.texts(css(".inspector .waste dd")) == ["4.5 of 56 vCPU", "103 of 448 GiB"]
  tab.click("Close")
  expect ranking(tab).has("14 Tern 8 $3,248") and ranking(tab).has("10 Pelican 8 $3,320")
  tab.click("Compare packings")
  expect tab.texts(css(".token > :is(strong, span)")) == ["Tern 8", "$3,248", "Pelican 8", "$3,320"]
  expect tab.texts(css(".finalist .bill")) == [
    "$3,248 a month for 14 machines at $232, 3 of them spare",
    "$3,320 a month for 10 machines at $332, 3 of them spare",
  ]
  expect tab.count(css(".finalist .spare")) == 6
  tab.click("Undo")
  expect not tab.is_checked(switch) and ranking(tab)[0] == "7 Pelican 8 $2,324"
  expect tab.is_disabled("Undo") and tab.count(css(".spare")) == 0
}

test "the limits on machines and on the budget count spares" {
  tab = open_tab("/")
  tab.click(switch)
  tab.paste("Most machines", "10")
  expect ranking(tab)[0] == "10 Pelican 8 $3,320"
  tab.type("Most machines", "9")
  expect ranking(tab)[0] == "9 Tern 16 $4,140"
  tab.click("Reset")
  tab.type("Monthly budget", "$2,856")
  expect ranking(tab) == ["17 Pelican 4 $2,856"]
  tab.type("Monthly budget", "$2,855")
  expect ranking(tab) == [] and tab.is_visible("No type passes these filters.")
}

test "a spare is drawn last in its zone, and is lost with it" {
  tab = open_with(with_spares(three_small_copies()))
  drawn: List<Text> = ["Zone A", "Web", "Spare", "Zone B", "Web", "Spare", "Zone C", "Web", "Spare"]
  expect ranking(tab)[0] == "6 Wren 2 $210" and boxes(tab, ".best") == drawn
  tab.click("See the Wren 2 packing")
  expect boxes(tab, ".inspector") == drawn and tab.count(css(".spare *")) == 0
  expect tab.texts(css(".inspector .waste dd")) == ["2.25 of 6 vCPU", "0 of 6 GiB"]
  tab.click("Lose Zone A")
  expect tab.texts(css(".inspector .left")) == ["2 up, needs 2"]
  expect tab.texts(css(".inspector .lost :is(.holds, .server.spare)")) == ["Web", "Spare"]
}

test "a spare does nothing toward surviving a zone's loss" {
  tab = open_with(with_spares(three_small_copies()))
  tab.click("Survives losing a zone")
  expect tab.texts(css(".best :is(h3 button, .bill, .outcome)")) == [
    "Dodo 4",
    "$188 a month for 2 machines at $94, 1 of them spare",
    "Can't survive losing a zone",
  ]
  expect boxes(tab, ".best")
    == ["Zone A", "Web × 3", "Spare", "Zone B", "Not sold here", "Zone C", "Not sold here"]
  tab.click("Use 1 zone")
  expect ranking(tab)[0] == "2 Wren 4 $132"
}

test "a zone that runs no copy has no spare" {
  tab = open_with(workload_in(3, [service(0, 1, 1, 1)], keeps_spares: true))
  expect ranking(tab)[0] == "2 Wren 2 $70"
  expect boxes(tab, ".best")
    == ["Zone A", "Not needed", "Zone B", "Not needed", "Zone C", "service 0", "Spare"]
}

test "four zones take four spares" {
  tab = open_with(workload_in(4, [service(0, 1, 1, 4, minimum: 3)], keeps_spares: true))
  expect ranking(tab)[0] == "8 Swift 2 $400" and tab.count(css(".best .spare")) == 4
}

test "a fleet whose like machines are drawn once still has each spare drawn" {
  tab = open_with(workload_in(3, [service(0, 40, 1, 60, minimum: 40)], keeps_spares: true))
  expect ranking(tab)[0] == "63 Wren 64 $62,748"
  expect tab.texts(css(".best :is(.count, .spare)"))
    == ["× 20", "Spare", "× 20", "Spare", "× 20", "Spare"]
}

test "on a phone, the switch can be reached, each spare is in view, and nothing scrolls sideways" {
  set_time_limit(2m)
  tab = open_tab("/")
  tab.resize(390, 800)
  tab.click("Show")
  if each(false, true) { tab.click("4 zones") }
  tab.click(switch)
  drawing = tab.bounding_box(css(".best .drawing"))
  spares = tab.bounding_boxes(css(".best .spare"))
  expect spares.size == 3
  for box in spares {
    expect box.width > 50.0 and box.y + box.height <= drawing.y + drawing.height
  }

  tab.click("Compare packings")
  for part in ["html", ".comparison"] { expect not tab.overflows_horizontally(css(part)) }
}

test "each pool has its own spares, after a reload and in a link too" {
  tab = open_with(encoder_and_cache())
  tab.click(switch)
  tab.reload()
  for reader in [tab, open_link_from(tab)] {
    expect reader.is_checked(switch)
    expect pair_summary(reader)
      == ["Two pools cost $1,368 a month, $144 less than Pelican 4 alone."]
    expect listed_pairs(reader)[..2]
      == ["$1,368 9 Wren 4 with 9 Pelican 2", "$1,380 9 Wren 4 with 6 Albatross 2"]
    for pool in [1, 2] {
      expect reader.count(css("[aria-label='Pool {pool}'] .spare")) == 3
    }
  }
}

test "the most machines counts both pools' spares" {
  tab = open_with(with_spares(encoder_and_cache()))
  tab.type("Most machines", "12")
  expect listed_pairs(tab)[0] == "$1,554 6 Wren 8 with 6 Albatross 2"
  expect pair_summary(tab) == ["Two pools cost $1,554 a month, $42 more than Pelican 4 alone."]
  tab.type("Most machines", "11")
  expect pair_summary(tab) == ["No pair found passes these filters."]
}

test "a split that pays without spares isn't suggested with them" {
  set_time_limit(2m)
  tab = open_tab("/")
  tab.click(switch)
  tab.click("Suggest a split")
  wait(1s)
  expect split_status(tab) == ["No split found beats $2,856."] and tab.count(css(".in-pool")) == 0
  tab.click(switch)
  tab.click("Suggest a split")
  wait(1s)
  expect listed_pairs(tab)[0] == "$2,142 3 Swift 2 with 6 Pelican 8"
}

test "flipping the switch drops a suggestion that's being worked out" {
  set_time_limit(2m)
  tab = open_tab("/")
  if each(false, true) { tab.click(switch) }
  tab.click("Suggest a split")
  tab.click(switch)
  wait(1m)
  expect split_status(tab) == ["Stopped, as the list or filters changed."]
  expect tab.count(css(".in-pool")) == 0
}

test "a suggested split keeps the switch on" {
  var workload = with_spares(encoder_and_cache())
  workload.use_one_pool()
  tab = open_with(workload)
  tab.click("Suggest a split")
  wait(1s)
  expect tab.is_checked(switch) and listed_pairs(tab)[0] == "$1,368 9 Wren 4 with 9 Pelican 2"
}

// As the page wrote it before there were spares.
const old_list = `{"services":[`
  + `{"id":0,"name":"Encoder","cpu":3.00,"memory":2.00,"copies":6,"minimum":4,"is_spread":false,"avoids":[],"pool":1},`
  + `{"id":1,"name":"Cache","cpu":0.50,"memory":14.00,"copies":6,"minimum":4,"is_spread":false,"avoids":[],"pool":2}`
  + `],"zones":3,"reserved_cpu":0.25,"reserved_memory":1.00}`

test "a link or a list from before there were spares opens with the switch off, and no notice" {
  tab = if each(true, false) { open_link_to(old_list) } else { open_with_text(old_list) }
  expect not tab.is_checked(switch) and listed_pairs(tab)[0] == "$777 3 Wren 8 with 3 Albatross 2"
  expect tab.count(css(".unreadable, .toast, dialog")) == 0
}

test "an example turns the switch off, and one Undo brings back the list with it on" {
  tab = open_with(with_spares(encoder_and_cache()))
  for button in ["Examples", "Video pipeline", "Open them"] { tab.click(button) }
  expect not tab.is_checked(switch) and tab.count(css(".spare")) == 0
  tab.click("Undo")
  expect tab.is_checked(switch) and listed_pairs(tab)[0] == "$1,368 9 Wren 4 with 9 Pelican 2"
}

test "the switch follows another tab's" {
  (tab, other) = (open_with(three_small_copies()), open_tab("/"))
  tab.click(switch)
  expect other.is_checked(switch) and ranking(other)[0] == "6 Wren 2 $210"
  other.click(switch)
  expect not tab.is_checked(switch) and ranking(tab)[0] == "3 Wren 2 $105"
}
