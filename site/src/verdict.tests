// The headline and its cards. The wording_*.tests files check what they're sure of.
import test_tabs { css, open_tab }
import ./helpers { retyped, service, workload_in }
import ./pages { headline, open_with }
import ./samples { chat_services, small_workload }
import ./workload { Service, Workload }

with test_tabs

test "the sample shows that the cheapest vCPUs make a dear fleet, as memory runs out" {
  tab = open_tab("/")
  expect tab.texts(css(".verdict h2")) == [
    "Pelican 8 makes the cheapest fleet. Wren 64 is the cheapest per vCPU, but costs $3,652 more a month.",
  ]

  // 48 vCPU at 7.75 a machine is 7 machines, and 331 GiB at 63 a machine is 6.
  expect tab.texts(css(".pick .sum"))
    == ["a month for 7 machines at $332", "a month for 6 machines at $996"]
  expect tab.texts(css(".pick .total")) == ["$2,324", "$5,976"]
  expect tab.texts(css(".pick h3 small")) == ["$41.50 per vCPU", "$15.56 per vCPU"]
  expect tab.texts(css(".pick .reason"))[1].starts_with("Memory runs out first")
  expect (tab.count(css(".best .server")), tab.count(css(".pick .server"))) == (7, 13)
}

test "the verdict follows the filters, and warns of a fleet that can't survive" {
  tab = open_with(small_workload())
  expect tab.count(css(".pick .outcome")) == 0
  tab.click("Survives losing a zone")
  expect tab.texts(css(".best h3 button")) == ["Dodo 4"]
  expect tab.texts(css(".best .outcome")) == ["Can't survive losing a zone"]
  tab.click("See the Dodo 4 packing")
  expect tab.texts(css(".inspector .total")) == ["$282"]
}

test "when one type wins both ways, the runner-up stands beside it" {
  tab = open_with(Workload([
    Service { id: 0, name: "Math", cpu: 63, memory: 1, copies: 1, minimum: 0 },
  ]))
  expect tab.texts(css(".verdict h2"))
    == ["Wren 64 makes the cheapest fleet. It's the cheapest per vCPU too."]
  expect tab.texts(css(".pick h3 button")) == ["Wren 64", "Dodo 64"]
}

test "the headline says so if the cheapest type per vCPU ties with the winner" {
  tab = open_with(Workload([service(0, 1, 12, 3)]))
  tab.type("Chip", "x86")
  tab.type("Monthly budget", "$258")
  expect headline(tab)
    == "Albatross 4 makes the cheapest fleet. Pelican 2 is the cheapest per vCPU, and its fleet costs the same."
  expect tab.texts(css(".ranking :is(.name, .cost, .extra, .machines)"))
    == ["Albatross 4", "$258", "cheapest", "1", "Pelican 2", "$258", "+0%", "3"]
}

test "the headline is the same for a list and its reverse, which shows in its own order" {
  order: List<Int> = each([0, 1, 2, 3, 4], [4, 3, 2, 1, 0])
  tab = open_with(workload_in(2, retyped(chat_services(), order)))
  expect headline(tab).starts_with("Swift 16 makes the cheapest fleet. ")
  expect tab.texts(css(".best .total")) == ["$2,232"] and tab.count(css(".best .server")) == 6
  expect tab.texts(css(".title")) == order.map(at => "service {at}")
}
