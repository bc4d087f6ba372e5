import json
import test_tabs { BrowserTab, css, open_tab, wait }
import ./examples { Example }
import ./helpers { retyped, service }
import ./pages {
  listed_pairs, move_to_pool, open_link_from, open_link_to, open_with, open_with_text, pair_summary,
  split_status,
}
import ./samples { encoder_and_cache, web_apart_from_store }
import ./workload { Amount, Workload }

with test_tabs

fn pools(tab: BrowserTab) -> List<Text> { tab.texts(css(".services .in-pool")) }

test "a pool is chosen in the form, and is saved, shared and undone" {
  tab = open_with(web_apart_from_store(1))
  expect pools(tab) == [] and not tab.is_visible("Use one pool")
  move_to_pool(tab, "Store", 2)
  expect pools(tab) == ["Pool 1", "Pool 2"]
  tab.click("Undo")
  expect pools(tab) == [] and tab.is_disabled("Undo")
  tab.click("Redo")
  tab.reload()
  expect pools(tab) == ["Pool 1", "Pool 2"] and pools(open_link_from(tab)) == ["Pool 1", "Pool 2"]
}

test "a service keeps its pool through other edits, and a new one is in pool 1" {
  tab = open_with(web_apart_from_store(2))
  tab.click("More copies of Store")
  tab.click("Edit Store")
  tab.type("GiB for each copy", "7")
  tab.click("Save")
  tab.click("Add a service")
  tab.type("Name", "Mail")
  tab.click("Save")
  expect pools(tab) == ["Pool 1", "Pool 2", "Pool 1"]
}

test "using one pool is one step, and rivals keep their rule for when they meet again" {
  tab = open_with(web_apart_from_store(2))
  tab.click("Use one pool")
  expect pools(tab) == [] and not tab.is_visible("Use one pool")
  expect tab.texts(css(".service-0 .apart")) == ["Apart from Store"]
  expect tab.texts(css(".best :is(h3 button, .total, .sum)"))
    == ["Tern 2", "$366", "a month for 6 machines at $61"]
  tab.click("Undo")
  expect pools(tab) == ["Pool 1", "Pool 2"] and tab.is_disabled("Undo")
}

// As the page wrote it before there were pools.
const old_list = `{"services":[`
  + `{"id":0,"name":"Web","cpu":1.00,"memory":1.00,"copies":3,"minimum":2,"is_spread":false,"avoids":[1]},`
  + `{"id":1,"name":"Store","cpu":1.00,"memory":6.00,"copies":3,"minimum":2,"is_spread":false,"avoids":[]}`
  + `],"zones":3,"reserved_cpu":0.25,"reserved_memory":1.00}`

test "a link or a list from before there were pools opens in pool 1, with no notice" {
  tab = if each(true, false) { open_link_to(old_list) } else { open_with_text(old_list) }
  expect tab.texts(css(".title")) == ["Web", "Store"] and pools(tab) == []
  expect tab.count(css(".unreadable, .toast, dialog")) == 0
  move_to_pool(tab, "Web", 2)
  expect pools(tab) == ["Pool 2", "Pool 1"]
}

fn ask(tab: BrowserTab) {
  tab.click("Suggest a split")
  expect split_status(tab) == ["Working out a split…"]
}

fn ask_and_wait(tab: BrowserTab) {
  ask(tab)
  wait(1s)
}

test "a split is only offered for two services or more" {
  count = each(0, 1, 2)
  tab = open_with(Workload(encoder_and_cache().services[..count]))
  expect tab.is_visible("Suggest a split") == (count == 2)
}

test "a suggestion is one step of Undo, and one that changes nothing is none" {
  set_time_limit(2m)
  order: List<Int> = each([0, 1, 2, 3, 4], [4, 3, 2, 1, 0])
  tab = open_with(Workload(retyped(Example.video.workload().services, order)))
  ask_and_wait(tab)
  expect tab.texts(css("[aria-label='Pool 1'] .who")).sorted() == ["Encoder", "Packager"]
  expect listed_pairs(tab)[0] == "$1,848 9 Wren 8 with 3 Tern 8" and split_status(tab) == [""]
  expect pair_summary(tab) == ["Two pools cost $1,848 a month, $328 less than Wren 8 alone."]
  ask_and_wait(tab)
  expect split_status(tab) == ["No split found beats $1,848."]
  tab.click("Undo")
  expect pools(tab) == [] and tab.is_disabled("Undo") and split_status(tab) == [""]
}

test "the messaging team's suggestion leaves only Thumbnails in pool 1" {
  set_time_limit(2m)
  tab = open_tab("/")
  ask_and_wait(tab)
  expect pools(tab) == List<Text>.filled(7, "Pool 2") + ["Pool 1"]
  expect listed_pairs(tab)[0] == "$2,142 3 Swift 2 with 6 Pelican 8"
  expect pair_summary(tab) == ["Two pools cost $2,142 a month, $182 less than Pelican 8 alone."]
  tab.type("Most machines", "8")
  expect listed_pairs(tab)[0] == "$2,184 2 Swift 4 with 6 Pelican 8"
}

test "on a phone, a split can be suggested and read, and nothing scrolls sideways" {
  set_time_limit(2m)
  tab = open_tab("/")
  width = each(360, 390, 920)
  tab.resize(width, 800)
  ask_and_wait(tab)
  expect tab.count(css(".pool")) == 2 and not tab.overflows_horizontally(css("html"))
  for pool in [1, 2] {
    expect not tab.overflows_horizontally(css("[aria-label='Pool {pool}']"))
  }

  for box in tab.bounding_boxes(css(".pool")) { expect 280.0 < box.width < F64(width) }
}

test "nothing moves if no split beats one type" {
  (services, price) = each(
    ([service(0, 1, 1, 3, minimum: 2), service(1, 0.5, 2, 3, minimum: 2)], "$150"),
    ([service(0, 1, 2, 3, minimum: 2), service(1, 2, 4, 3, minimum: 2)], "$288"),
  )
  tab = open_with(Workload(services))
  ask_and_wait(tab)
  expect split_status(tab) == ["No split found beats {price}."]
  expect pools(tab) == [] and tab.is_disabled("Undo")
}

test "the page says so if nothing passes the filters, until they change" {
  tab = open_with(encoder_and_cache())
  tab.type("Monthly budget", "$776")
  ask_and_wait(tab)
  expect split_status(tab) == ["No split found passes these filters."] and tab.is_disabled("Undo")
  tab.click("Reset")
  expect split_status(tab) == [""]
}

test "a suggestion is dropped after any change, even one that's taken back" {
  set_time_limit(2m)
  tab = open_with(web_apart_from_store(1))
  ask(tab)
  change = each("list", "list and back", "filter", "filter and back", "other tab")
  match change {
    "list" | "list and back" => tab.click("4 zones")
    "filter" | "filter and back" => tab.type("Chip", "Arm")
    else => tab.store(:local, "workload", json.encode(Example.video.workload()))
  }

  expect split_status(tab) == ["Stopped, as the list or filters changed."]
  if change == "list and back" { tab.click("Undo") }
  if change == "filter and back" { tab.click("Reset") }
  wait(1m)
  expect pools(tab) == []
  ask_and_wait(tab)
  expect pools(tab) != []
}

test "a suggestion doesn't replace a list that the tab hasn't yet heard of" {
  (tab, other) = (open_with(web_apart_from_store(1)), json.encode(Example.video.workload()))
  ask(tab)
  tab.store(:local, "workload", other, is_heard: false)
  wait(1s)
  expect tab.stored(:local, "workload") == other and pools(tab) == []
}

test "an entry that the press itself finishes is part of the search" {
  tab = open_with(web_apart_from_store(1))
  tab.type("GiB kept for the system", "0.5")
  ask_and_wait(tab)
  expect pools(tab) == ["Pool 1", "Pool 2"] and tab.value("GiB kept for the system") == "0.5"
}

test "a suggestion waits for an open form, whose change comes first" {
  tab = open_with(web_apart_from_store(1))
  ask(tab)
  tab.click("Edit Store")
  tab.type("Copies", "4")
  wait(1s)
  is_saved = each(true, false)
  tab.click(if is_saved { "Save" } else { "Cancel" })
  wait(1s)
  expect tab.count(css(".editor")) == 0
  expect tab.texts(css(".copies")) == ["3", if is_saved { "4" } else { "3" }]
  expect pools(tab).is_empty() == is_saved
}

test "the longest list can be changed while the page is working" {
  set_time_limit(5m)
  tab = open_with(Workload(List.filled_by(20, id => {
    service(id, Amount.units(400 - 18 * id), Amount.units(100 + 70 * id), 60, minimum: 30)
  })))

  before = tab.texts(css(".ranking .cost"))
  ask(tab)
  tab.click("Fewer copies of service 0")
  expect tab.texts(css(".copies"))[0] == "59" and tab.texts(css(".ranking .cost")) != before
  wait(10m)
  expect pools(tab) == []
  tab.click("Undo")
  expect tab.is_disabled("Undo")
}

test "the services stay where they are as the notices come and go" {
  tab = open_with(web_apart_from_store(1))
  top = tab.bounding_box(css(".services")).y
  for button in ["Suggest a split", "More copies of Web", "More copies of Web"] {
    tab.click(button)
    expect tab.bounding_box(css(".services")).y == top
  }
}
