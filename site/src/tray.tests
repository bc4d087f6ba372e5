import test_tabs { BrowserTab, css, open_tab }
import ./helpers { service }
import ./pages { open_with }
import ./samples { small_workload }
import ./workload { Service, Workload }

with test_tabs

fn tokens(tab: BrowserTab) -> List<Text> { tab.texts(css(".token strong")) }

test "finalists line up by cost, each with its own packing and waste" {
  tab = open_with(small_workload())
  tab.click("Tern 8 is a finalist")
  tab.click("Heron 4 is a finalist")
  expect tokens(tab) == ["Heron 4", "Pelican 8"]
  expect tab.texts(css(".token > span")) == ["$396", "$996"]
  tab.click("Compare packings")
  expect tab.texts(css(".finalist .total")) == ["$396", "$996"]
  expect tab.texts(css(".finalist .waste > div")) == [
    "31% stranded 3.75 of 12 vCPU",
    "6% stranded 3 of 48 GiB",
    "66% stranded 15.75 of 24 vCPU",
    "77% stranded 147 of 192 GiB",
  ]
  expect tab.texts(css(".finalist .holds")) == List.filled(6, "Web × 2, Cache")
}

test "the tray holds four, and keeps them after a reload" {
  tab = open_with(small_workload())
  for name in ["Tern 4", "Heron 4", "Pelican 4"] { tab.click("{name} is a finalist") }
  expect tab.is_visible("The tray holds 4 finalists. Take one out first.")
  tab.click("Take out Tern 8")
  tab.reload()
  expect tokens(tab) == ["Tern 4", "Heron 4", "Pelican 8"]
}

test "a finalist stays when it's filtered out, and loses its price when it's too small" {
  tab = open_with(small_workload())
  tab.type("Chip", "x86")
  expect tokens(tab) == ["Tern 8", "Pelican 8"]
  tab.click("Compare packings")
  tab.click("Edit Cache")
  tab.type("GiB for each copy", "40")
  tab.click("Save")
  expect tab.texts(css(".token > span")) == ["$996", "no price"]
  expect tab.texts(css(".unpriced")) == ["It's too small for a copy of Cache."]
}

test "losing a zone is tried on every finalist at once" {
  tab = open_with(small_workload())
  tab.store(:local, "finalists", `{"names":["Tern 4", "Nonsense", "Dodo 4", "Tern 4"]}`)
  tab.click("Compare packings")
  expect tab.texts(css(".finalist .outcome"))
    == ["Can't survive losing a zone", "Survives losing any one zone"]
  tab.click("Lose Zone A")
  expect tab.texts(css(".finalist .outcome"))
    == ["Too few left of Web and Cache", "Survives without Zone A"]
  tab.click("Lose Zone C")
  expect tab.count(css(".finalist .lost")) == 2
  tab.click("2 zones")
  expect tab.attribute("All zones up", "aria-pressed") == "true"
}

test "an empty tray says how to fill it" {
  tab = open_with(small_workload())
  tab.click("Compare packings")
  tab.click("Take out Tern 8")
  tab.click("Take out Pelican 8")
  expect tab.is_visible("Star a few types in the catalog to compare them here.")
  expect tab.is_disabled("Compare packings")
}

test "with no services the tray has nothing to pack, and Escape shuts it" {
  tab = open_with(Workload())
  tab.click("Compare packings")
  expect tab.texts(css(".finalist :is(h3, .unpriced)"))
    == ["Tern 8", "There are no services to pack.", "Pelican 8", "There are no services to pack."]
  expect tab.texts(css(".tray header > button")) == ["Hide packings"]
  tab.press("escape")
  expect tab.count(css(".finalist")) == 0
  expect tab.texts(css(".tray header > button")) == ["Compare packings"]
}

test "of two finalists that cost the same, the one with fewer machines comes first" {
  tab = open_with(Workload([service(0, 1, 3, 6, minimum: 4)]))
  tab.store(:local, "finalists", `{"names":["Wren 4", "Heron 4"]}`)
  if each(false, true) { tab.type("Chip", "Arm") }
  expect tokens(tab) == ["Heron 4", "Wren 4"]
  tab.click("Compare packings")
  expect tokens(tab) == ["Heron 4", "Wren 4"]
  expect tab.texts(css(".finalist h3")) == ["Heron 4", "Wren 4"]
  expect tab.texts(css(".finalist .total")) == ["$396", "$396"]
  expect tab.texts(css(".finalist .sum"))
    == ["a month for 3 machines at $132", "a month for 6 machines at $66"]
}

test "on a phone, the open tray names each service beside its color" {
  tab = open_tab("/")
  tab.resize(390, 800)
  tab.click("Compare packings")
  expect tab.texts(css(".tray li:has(.swatch)"))
    == ["Gateway", "Chat API", "Presence", "History", "Queue", "Search", "Push", "Thumbnails"]
  for part in ["html", ".tray", ".comparison"] { expect not tab.overflows_horizontally(css(part)) }
}

// A color goes by a service's id, so these are listed in another order, with the longest names.
test "each color in the tray's drawings has its service's name, however long the list" {
  set_time_limit(2m)
  services = List.filled_by(20, at => Service {
    ..service(19 - at, 1, 1, 1),
    name: "{at}".pad_end(120, 'w'),
  })

  tab = open_with(Workload(services))
  tab.resize(each(390, 1280), 800)
  tab.click("Compare packings")
  for listed in services {
    color = ".service-{listed.id}"
    expect tab.count(css(".finalist .copy{color}")) == 4
    expect tab.texts(css(".tray li{color}:has(.swatch)")) == [listed.name]
  }

  for part in ["html", ".tray", ".comparison"] { expect not tab.overflows_horizontally(css(part)) }
}
