import test_tabs { css, open_tab }
import ./pages { headline, open_with, ranked_names }
import ./samples { small_workload }

with test_tabs

test "an example replaces the services, and Undo brings them back" {
  tab = open_with(small_workload())
  tab.click("Examples")
  tab.click("Video pipeline")
  tab.click("Open them")
  expect tab.texts(css(".totals")) == ["42 copies · 90.75 vCPU · 114 GiB"]
  tab.click("Undo")
  expect tab.texts(css(".title")) == ["Web", "Cache"]
}

test "someone can start from nothing" {
  tab = open_tab("/")
  tab.click("Examples")
  tab.click("Start from nothing")
  expect tab.texts(css(".token > span")) == ["no price", "no price"]
  tab.click("Add your first service")
  tab.type("Name", "Web")
  tab.press("enter")

  // Three copies of 1 vCPU and 2 GiB need a machine in each zone, and Wren 2 has only 1 GiB free.
  expect ranked_names(tab)[0] == "Swift 2"
  expect tab.texts(css(".best .total")) == ["$150"]
}

test "the worked example in README.md runs as shown" {
  tab = open_tab("/")
  tab.click("Examples")
  tab.click("Start from nothing")
  for (button, name, cpu, memory, copies, minimum) in [
    ("Add your first service", "Web", "1", "4", "6", "4"),
    ("Add a service", "Cache", "0.5", "6", "3", "2"),
  ] {
    tab.click(button)
    tab.type("Name", name)
    tab.type("vCPUs for each copy", cpu)
    tab.type("GiB for each copy", memory)
    tab.type("Copies", copies)
    tab.type("Minimum after losing a zone", minimum)
    tab.click("Save")
  }

  expect headline(tab)
    == "Tern 4 makes the cheapest fleet. Wren 64 is the cheapest per vCPU, but costs $2,634 more a month."
  expect tab.texts(css(".best .bill")) == ["$354 a month for 3 machines at $118"]
  expect tab.texts(css(".best .holds")) == List.filled(3, "Web × 2, Cache")
  expect tab.texts(css(".ranking .limit"))[0] == "set by memory"
}

test "random use never breaks the page" {
  set_time_limit(3m)
  open_tab("/").run_random_steps(80)
}

test "nothing sticks out sideways, on a phone or a small laptop" {
  tab = open_tab("/")
  tab.resize(each(360, 390, 700, 920, 1024, 1210, 1280), 800)
  expect not tab.overflows_horizontally(css("html"))
  expect not tab.overflows_horizontally(css(".ranking"))
}

test "on a phone, the services unfold and the tray opens on the screen" {
  tab = open_with(small_workload())
  tab.resize(390, 800)
  expect not tab.is_visible("More copies of Web")
  tab.click("Show")
  expect tab.is_visible("More copies of Web")
  tab.click("Compare packings")
  expect 0.0 < tab.bounding_box(css(".tray")).y < 400.0
}

test "a look at an example doesn't cost someone their own services" {
  tab = open_with(small_workload())
  tab.click("Examples")
  tab.click("Video pipeline")
  tab.reload()
  expect tab.texts(css(".title")) == ["Web", "Cache"]
}
