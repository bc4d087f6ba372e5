import codec
import test_tabs { BrowserTab, css, open_blank_tab, open_tab }
import ./pages { move_to_pool, open_link_from, open_with, web_apart_from_store }

with test_tabs

fn pools(tab: BrowserTab) -> List<Text> { tab.texts(css(".services .in-pool")) }

test "a pool is chosen in the form, and is saved, shared and undone" {
  tab = open_with(web_apart_from_store(1))
  expect pools(tab) == [] and not tab.is_visible("Use one pool")
  move_to_pool(tab, "Store", 2)
  expect pools(tab) == ["Pool 1", "Pool 2"]
  tab.click("Undo")
  expect pools(tab) == [] and tab.is_disabled("Undo")
  tab.click("Redo")
  tab.reload()
  expect pools(tab) == ["Pool 1", "Pool 2"] and pools(open_link_from(tab)) == ["Pool 1", "Pool 2"]
}

test "a service keeps its pool through other edits, and a new one is in pool 1" {
  tab = open_with(web_apart_from_store(2))
  tab.click("More copies of Store")
  tab.click("Edit Store")
  tab.type("GiB for each copy", "7")
  tab.click("Save")
  tab.click("Add a service")
  tab.type("Name", "Mail")
  tab.click("Save")
  expect pools(tab) == ["Pool 1", "Pool 2", "Pool 1"]
}

test "using one pool is one step, and rivals keep their rule for when they meet again" {
  tab = open_with(web_apart_from_store(2))
  tab.click("Use one pool")
  expect pools(tab) == [] and not tab.is_visible("Use one pool")
  expect tab.texts(css(".service-0 .apart")) == ["Apart from Store"]
  expect tab.texts(css(".best :is(h3 button, .total, .sum)"))
    == ["Tern 2", "$366", "a month for 6 machines at $61"]
  tab.click("Undo")
  expect pools(tab) == ["Pool 1", "Pool 2"] and tab.is_disabled("Undo")
}

// As the page wrote it before there were pools.
const old_list = `{"services":[`
  + `{"id":0,"name":"Web","cpu":1.00,"memory":1.00,"copies":3,"minimum":2,"is_spread":false,"avoids":[1]},`
  + `{"id":1,"name":"Store","cpu":1.00,"memory":6.00,"copies":3,"minimum":2,"is_spread":false,"avoids":[]}`
  + `],"zones":3,"reserved_cpu":0.25,"reserved_memory":1.00}`

test "a link or a list from before there were pools opens in pool 1, with no notice" {
  tab = open_blank_tab()
  if each(true, false) {
    tab.visit("/#services={codec.base64_url(old_list)}")
  } else {
    tab.store(:local, "workload", old_list)
    tab.visit("/")
  }

  expect tab.texts(css(".title")) == ["Web", "Store"] and pools(tab) == []
  expect tab.count(css(".unreadable, .toast, dialog")) == 0
  move_to_pool(tab, "Web", 2)
  expect pools(tab) == ["Pool 2", "Pool 1"]
}
