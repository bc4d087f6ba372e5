import test_tabs { css, open_tab }
import ./examples { Example }
import ./pages { copy_fragment, open_link_from, open_with }
import ./samples { small_workload }
import ./workload { Service }

with test_tabs

test "a copied link opens the same services in another browser, once" {
  friend = open_link_from(open_with(small_workload()))
  expect friend.texts(css(".title")) == ["Web", "Cache"]
  expect friend.texts(css(".best .total")) == ["$354"]
  friend.click("More copies of Web")
  friend.reload()
  expect friend.texts(css(".copies")) == ["7", "3"] and friend.count(css("dialog")) == 0
}

test "a link asks before it replaces someone's own services" {
  open_with(small_workload()).close()
  tab = open_tab("/#{fragment_for(Workload())}")
  (answer, rows) = each(("Keep mine", 2), ("Open them", 0))
  tab.click(answer)
  expect tab.count(css(".title")) == rows
  if rows == 0 { tab.click("Undo") }
  expect tab.texts(css(".title")) == ["Web", "Cache"]
}

test "a link that was cut short changes nothing" {
  tab = open_tab("/#{fragment_for(small_workload())[..60]}")
  expect tab.is_visible("That link is damaged, so your services are as they were.")
  expect tab.count(css(".title")) == 8
}

test "a link can be pasted into a tab that has the page open" {
  tab = open_tab("/")

  // The simulated browser ignores a visit that changes only the fragment. Asking about the layout
  // moves this test to Chromium, where `browser_only` would have the gate skip it.
  expect tab.bounding_box(css(".masthead")).height > 0.0
  tab.visit("/#{fragment_for(small_workload())}")
  expect tab.texts(css(".title")) == ["Web", "Cache"]
  expect tab.texts(css(".best .total")) == ["$354"]

  // A reload would have lost the history, so this shows that the open page took the link.
  tab.click("Undo")
  expect tab.count(css(".title")) == 8
}

test "neither an example nor a link replaces someone's own work without a yes" {
  set_time_limit(3m)
  (example, is_link, is_own) = (Example.all[each(0..3)], each(false, true), each(false, true))
  var before = Example.video.workload()
  if is_own { before.zones = 4 }
  var tab = open_with(before)
  if is_link {
    tab = open_tab("/#{fragment_for(example.workload())}")
  } else {
    tab.click("Examples")
    tab.click(example.title)
  }

  expect tab.is_visible("Keep mine") == is_own
  if is_own { tab.click("Keep mine") }
  expect tab.stored(:local, "workload")
    == json.encode(if is_own { before } else { example.workload() })
}

fn web_naming_cache(times: Size) -> Workload {
  cache = Service { id: 1, name: "Cache", cpu: 1, memory: 1, copies: 3, minimum: 2 }
  Workload([Service { ..cache, id: 0, name: "Web", avoids: List.filled(times, cache.id) }, cache])
}

test "a rival that's named 2,000 times, in a link or a saved list, is read as named once" {
  (repeated, once) = (web_naming_cache(2000), web_naming_cache(1))
  is_link = each(true, false)
  tab = if is_link { open_tab("/#{fragment_for(repeated)}") } else { open_with(repeated) }
  expect tab.texts(css(".service-0 .apart")) == ["Apart from Cache"]
  expect not tab.is_visible("Start afresh")
  expect copy_fragment(tab) == fragment_for(once)
  if is_link { expect tab.stored(:local, "workload") == json.encode(once) }
}
