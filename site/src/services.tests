import test_tabs { BrowserTab, css, open_tab }
import ./helpers { service, workload_in }
import ./pages { open_with, ranking }
import ./samples { small_workload }

with test_tabs

test "the panel lists each service's needs and rules, and adds them up" {
  tab = open_tab("/")
  expect tab.texts(css(".totals")) == ["46 copies · 48 vCPU · 331 GiB"]
  expect tab.texts(css(".service-1 .needs")) == ["1.5 vCPU · 3 GiB · needs 4 up"]
  expect tab.texts(css(".apart")) == [
    "Apart from itself, Queue and Thumbnails",
    "Apart from itself and History",
    "Apart from History",
  ]
}

test "one more copy changes the prices, and can be undone and redone" {
  tab = open_with(small_workload())
  expect tab.is_disabled("Undo")
  tab.click("More copies of Web")
  expect tab.texts(css(".copies")) == ["7", "3"]
  expect ranking(tab)[0] == "4 Tern 4 $472"
  tab.click("Undo")
  expect ranking(tab)[0] == "3 Tern 4 $354" and tab.is_disabled("Undo")
  tab.click("Redo")
  tab.reload()
  expect ranking(tab)[0] == "4 Tern 4 $472"
}

test "a service with too few copies empties the ranking, until the offered fix is taken" {
  tab = open_with(small_workload())
  tab.click("Fewer copies of Web")
  tab.click("Fewer copies of Web")
  expect tab.is_disabled("Fewer copies of Web")
  expect tab.count(css(".ranking .name")) == 0
  tab.click("Run 6 copies")
  expect ranking(tab)[0] == "3 Tern 4 $354" and tab.count(css(".shortfall")) == 0
}

test "two zones need more copies than three" {
  tab = open_with(small_workload())
  tab.click("2 zones")
  expect tab.texts(css(".shortfall button")) == ["Run 8 copies", "Run 4 copies"]
}

test "the system's share counts against each machine, and nonsense isn't taken" {
  tab = open_with(small_workload())
  tab.type("GiB kept for the system", "2")
  tab.press("enter")
  expect ranking(tab)[0] == "3 Tern 4 $354"
  tab.type("GiB kept for the system", "2.01")
  tab.press("enter")
  expect ranking(tab)[0] == "3 Pelican 4 $504"
  tab.type("GiB kept for the system", each("lots", "-1", "17", ""))
  tab.press("tab")
  expect ranking(tab)[0] == "3 Pelican 4 $504"
  expect tab.value("GiB kept for the system") == "2.01"
}

test "two tabs take turns, and Undo can't erase the other's change" {
  first = open_with(small_workload())
  second = open_tab("/")
  first.click("More copies of Web")
  second.click("More copies of Cache")
  expect first.texts(css(".copies")) == ["7", "4"] and second.texts(css(".copies")) == ["7", "4"]
  expect first.is_disabled("Undo")
}

test "the system's share of the vCPUs counts too" {
  tab = open_with(small_workload())
  tab.type("vCPUs kept for the system", "1.51")
  tab.press("enter")
  expect ranking(tab)[0] == "3 Swift 8 $564"
}

test "a service that more copies can't save isn't told to add what it can't" {
  tab = open_with(workload_in(4, [service(0, 1, 1, 60, minimum: 50)]))
  expect tab.texts(css(".shortfall")) == ["Can't survive losing a zone. Lower its minimum to 45."]
  expect tab.texts(css(".catalog .empty p"))
    == ["No fleet can survive losing a zone, as that would leave too few copies of service 0."]
}

test "each remedy that's offered makes the service survive" {
  (zones, copies, minimum) = (each(2, 3, 4), each(50, 60), each(31, 41, 46))
  needy = service(0, 1, 1, copies, minimum: minimum)
  if can_survive(needy, zones) { return }
  advice = open_with(workload_in(zones, [needy])).texts(css(".shortfall"))[0]
  cures = List
    .filled_by(60, it => it + 1)
    .filter(it => it >= minimum and can_survive(Service { ..needy, copies: it }, zones))
  if cures.first() is some(enough) {
    expect advice.ends_with("Run {enough} copies")
    return
  }

  highest = List
      .filled_by(minimum, it => it)
      .last_where(it => can_survive(Service { ..needy, minimum: it }, zones))
    else panic("0 survives")
  more_zones = zone_counts.first_where(it => can_survive(needy, it))
  ending = if more_zones is some(count) { ", or use {count} zones." } else { "." }
  expect advice.ends_with("Lower its minimum to {highest}{ending}")
}

test "tabbing to a service picks out its copies, as pointing at it does" {
  tab = open_with(small_workload())
  tab.focus("More copies of Web")
  expect tab.count(css(".dimmed")) == 0
  tab.press("tab")
  expect tab.is_focused("Edit Cache")
  expect tab.count(css(".best .dimmed.service-0")) == 12
  expect tab.count(css(".dimmed.service-1")) == 0
  for _ in 0..3 { tab.press("tab") }
  expect tab.is_focused("1 zone") and tab.count(css(".dimmed")) == 0
}

// How many of Web's copies, and of Cache's, are dimmed on the winner's card.
fn dimmed(tab: BrowserTab) -> (Int, Int) {
  (tab.count(css(".best .cpu .dimmed.service-0")), tab.count(css(".best .cpu .dimmed.service-1")))
}

test "tabbing to a service takes over from the pointer, until the focus leaves the list" {
  tab = open_with(small_workload())
  tab.hover(css(".services .service-0"))
  expect dimmed(tab) == (0, 3)
  tab.focus("More copies of Web")
  tab.press("tab")
  expect tab.is_focused("Edit Cache") and dimmed(tab) == (6, 0)
  for _ in 0..3 { tab.press("tab") }
  expect tab.is_focused("1 zone") and dimmed(tab) == (0, 3)
  tab.hover(css("h1"))
  expect tab.count(css(".dimmed")) == 0
}

test "the total counts every copy of a large service" {
  tab = open_with(workload_in(3, [
    service(0, 1, 2, 60, minimum: 40),
    service(1, 0.5, 4, 45, minimum: 30),
  ]))
  expect tab.texts(css(".totals")) == ["105 copies · 82.5 vCPU · 300 GiB"]
}
