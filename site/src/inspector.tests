import json
import test_tabs { css, open_tab }
import ./figures { zone_letter, zone_name }
import ./helpers { service, workload_in }
import ./pages { open_sheet, open_with }
import ./samples { small_workload }
import ./workload { Service, Workload }

with test_tabs

test "a row opens the packing that its price comes from" {
  tab = open_with(small_workload())
  open_sheet(tab, "Tern 4")
  expect tab.texts(css(".inspector .total")) == ["$354"]
  expect tab.texts(css(".inspector .sum")) == ["a month for 3 machines at $118"]
  expect tab.texts(css(".inspector .reason")) == [
    "Memory runs out first, and takes at least 3 machines. No smaller fleet of this type survives.",
  ]
  expect tab.texts(css(".inspector .waste > div"))
    == ["31% stranded 3.75 of 12 vCPU", "6% stranded 3 of 48 GiB"]
  expect tab.texts(css(".inspector .zone .holds")) == List.filled(3, "Web × 2, Cache")
  expect tab.texts(css(".inspector .strands")) == List.filled(3, "Strands 1.25 vCPU and 1 GiB")
  tab.press("escape")
  expect tab.count(css(".inspector")) == 0
}

test "the bars are drawn to scale" {
  tab = open_with(small_workload())
  open_sheet(tab, "Tern 4")
  (resource, part, percent) = each(
    ("cpu", ".system", "6.25%"),
    ("cpu", ".service-0:nth-child(2)", "25%"),
    ("cpu", ".service-1", "12.5%"),
    ("memory", ".system", "6.25%"),
    ("memory", ".service-1", "37.5%"),
  )
  style = tab.attribute(css(".inspector [aria-label='Zone B'] .bar.{resource} {part}"), "style")
  expect style == "width: {percent};"
}

test "losing a zone shows what's left of each service" {
  tab = open_with(small_workload())
  open_sheet(tab, "Tern 4")
  expect tab.texts(css(".inspector .left")) == ["6 up, needs 4", "3 up, needs 2"]
  tab.click("Lose Zone B")
  expect tab.texts(css(".inspector .left")) == ["4 up, needs 4", "2 up, needs 2"]
  expect tab.texts(css(".inspector .lost .zone-name")) == ["B is lost"]
  expect tab.count(css(".short")) == 0
}

test "the sample's drawings have every copy once in each bar, and as many machines as are billed" {
  tab = open_tab("/")
  (name, price) = each(("Pelican 8", 332), ("Tern 8", 232))
  open_sheet(tab, name)
  machines = tab.count(css(".inspector .server"))
  expect tab.texts(css(".inspector .total")) == ["${(machines * price).with_commas()}"]
  for id, copies in [12, 6, 9, 3, 3, 4, 6, 3] {
    expect tab.count(css(".inspector .cpu .service-{id}")) == copies
    expect tab.count(css(".inspector .memory .service-{id}")) == copies
  }

  // History keeps apart from itself, from Queue and from Thumbnails.
  expect tab.count(css(".inspector .cpu:has(.service-3)")) == 3
  expect tab.count(css(".inspector .cpu:has(.service-3):has(.service-4, .service-7)")) == 0
}

test "pointing at a service dims the copies of the others, until the sheet closes" {
  tab = open_with(small_workload())
  open_sheet(tab, "Tern 4")
  tab.hover(css(".survivors .service-1"))
  expect tab.count(css(".inspector .dimmed.service-0")) == 12
  expect tab.count(css(".inspector .dimmed.service-1")) == 0
  tab.press("escape")
  expect tab.count(css(".dimmed")) == 0
}

test "a large fleet's identical machines are drawn once, with their count" {
  tab = open_with(Workload([
    Service { id: 0, name: "Big", cpu: 3, memory: 9, copies: 60, minimum: 40 },
  ]))
  open_sheet(tab, "Tern 4")
  expect tab.texts(css(".inspector .count")) == ["× 20", "× 20", "× 20"]
  expect tab.texts(css(".inspector .total")) == ["$7,080"]
}

test "machines that differ aren't merged, and each rack says what it holds and strands" {
  // Tern 4 has room for one copy of each, and a zone may hold 20 of Big and 3 of Small.
  tab = open_with(Workload([
    Service { id: 0, name: "Big", cpu: 3, memory: 9, copies: 60, minimum: 40 },
    Service { id: 1, name: "Small", cpu: 0.5, memory: 1, copies: 9, minimum: 6 },
  ]))
  open_sheet(tab, "Tern 4")
  expect tab.texts(css(".inspector .total")) == ["$7,080"]
  for letter in ["A", "B", "C"] {
    zone = ".inspector [aria-label='Zone {letter}']"
    expect tab.texts(css("{zone} .count")) == ["× 17", "× 3"]
    expect tab.texts(css("{zone} .holds")) == ["Big", "Big, Small"]
    expect tab.texts(css("{zone} .strands"))
      == ["Strands 0.75 vCPU and 6 GiB", "Strands 0.25 vCPU and 5 GiB"]
  }
}

test "a copy's color goes by its service's id, and not by its place in the list" {
  tab = open_with(Workload([service(5, 1, 8, 2), service(2, 1, 9.5, 2)]))
  open_sheet(tab, "Tern 4")
  expect tab.count(css(".inspector .cpu .service-5")) == 2
}

test "the sheet forgets a lost zone that another tab gives up" {
  first = open_with(small_workload())
  second = open_tab("/")
  open_sheet(first, "Tern 4")
  first.click("Lose Zone C")
  second.click("2 zones")
  expect first.texts(css(".inspector .outcome")) == ["Can't survive losing a zone"]
  expect first.attribute("All zones up", "aria-pressed") == "true"
}

test "wherever a zone is switched off, it stays so just while the team has it" {
  tab = open_with(workload_in(4, small_workload().services))
  if each(true, false) { tab.click("Compare packings") } else { open_sheet(tab, "Tern 4") }

  (lost, zones) = (each(0..4), each(2, 3))
  tab.click("Lose {zone_name(lost)}")
  tab.store(:local, "workload", json.encode(workload_in(zones, small_workload().services)))
  expect tab.texts(css("[aria-label='Try losing a zone'] [aria-pressed=true]"))
    == [if lost < zones { "Lose {zone_letter(lost)}" } else { "All zones up" }]
}

// A narrow table leaves out columns, and the chart's tooltips need a pointer.
test "the sheet has every figure that its row in the catalog has" {
  tab = open_with(small_workload())
  row = "tbody tr:nth-child({each(1, 2, 33)})"
  figures = tab.texts(css("{row} :is(.cost, .machines, .vcpu-price, .stranded)"))
  tab.click(css("{row} .name"))
  words = tab.texts(css(".inspector :is(header, .figures)")).join(" ").split(' ').list()
  expect figures.size == 5
  for figure in figures { expect words.has(figure) }
}

test "a name stays on the same line as its count, in the sheet and in a tooltip" {
  set_time_limit(2m)
  names = ["Chat API", "push-gateway", "Search index", "Thumbnails", "Mail relay", "read-cache"]
  tab = open_with(workload_in(4, List.filled_by(names.size, id => {
    Service { id, name: names[id], cpu: 0.25, memory: 1, copies: 8, minimum: 6 }
  })))

  tab.resize(each(390, 700, 1280), 800)
  open_sheet(tab, "Heron 4")
  expect tab.texts(css(".inspector .holds"))
    == List.filled(4, names.map(name => "{name} × 2").join(", "))
  line = tab.bounding_boxes(css(".inspector .zone-name"))[0].height
  expect tab.bounding_boxes(css(".inspector .holds"))[0].height > 1.5 * line
  for box in tab.bounding_boxes(css(".inspector .mention")) { expect box.height < 1.5 * line }
  tip = tab.attribute(css(".best [aria-label='Zone A'] .server"), "data-tip") else ""
  expect tip.split(' ').list().size == names.size
}

test "a name that's too wide for its box keeps its count on its last line" {
  set_time_limit(2m)
  name = "NotificationDispatcherWorkers{each("1", "é")}"
  tab = open_with(workload_in(4, [
    Service { id: 0, name, cpu: 1, memory: 4, copies: 8, minimum: 6 },
  ]))
  open_sheet(tab, "Heron 4")
  expect tab.texts(css(".inspector .holds")) == List.filled(4, "{name} × 2")
  expect tab.texts(css(".inspector .ending"))[0] == "{name[29..]} × 2"
  for width in [700, 950, 1280] {
    tab.resize(width, 800)
    line = tab.bounding_boxes(css(".inspector .zone-name"))[0].height
    expect tab.bounding_boxes(css(".inspector .ending"))[0].height < 1.5 * line
    expect not tab.overflows_horizontally(css(".inspector [aria-label='Zone A'] .holds"))
  }
}
