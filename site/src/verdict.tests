import test_tabs { css, open_tab }
import ./catalog { machine_types }
import ./filters { Filters }
import ./helpers { Sketch, retyped, service, services_from, with_spares, workload_in }
import ./pages { headline, move_to_pool, open_sheet, open_with, ranked_names }
import ./quotes { quotes_for }
import ./samples { chat_services, encoder_and_cache, encoding_workload, small_workload }
import ./shortlist { rank }
import ./workload { Amount, Service, Workload, ZoneCount }

with test_tabs

test "the sample shows that the cheapest vCPUs make a dear fleet, as memory runs out" {
  tab = open_tab("/")
  expect tab.texts(css(".verdict h2")) == [
    "Pelican 8 makes the cheapest fleet. Wren 64 is the cheapest per vCPU, but costs $3,652 more a month.",
  ]

  // 48 vCPU at 7.75 a machine is 7 machines, and 331 GiB at 63 a machine is 6.
  expect tab.texts(css(".pick .sum"))
    == ["a month for 7 machines at $332", "a month for 6 machines at $996"]
  expect tab.texts(css(".pick .total")) == ["$2,324", "$5,976"]
  expect tab.texts(css(".pick h3 small")) == ["$41.50 per vCPU", "$15.56 per vCPU"]
  expect tab.texts(css(".pick .reason"))[1].starts_with("Memory runs out first")
  expect (tab.count(css(".best .server")), tab.count(css(".pick .server"))) == (7, 13)
}

test "the verdict follows the filters, and warns of a fleet that can't survive" {
  tab = open_with(small_workload())
  expect tab.count(css(".pick .outcome")) == 0
  tab.click("Survives losing a zone")
  expect tab.texts(css(".best h3 button")) == ["Dodo 4"]
  expect tab.texts(css(".best .outcome")) == ["Can't survive losing a zone"]
  tab.click("See the Dodo 4 packing")
  expect tab.texts(css(".inspector .total")) == ["$282"]
}

test "when one type wins both ways, the runner-up stands beside it" {
  tab = open_with(Workload([
    Service { id: 0, name: "Math", cpu: 63, memory: 1, copies: 1, minimum: 0 },
  ]))
  expect tab.texts(css(".verdict h2"))
    == ["Wren 64 makes the cheapest fleet. It's the cheapest per vCPU too."]
  expect tab.texts(css(".pick h3 button")) == ["Wren 64", "Dodo 64"]
}

test "the headline says so if the cheapest type per vCPU ties with the winner" {
  tab = open_with(Workload([service(0, 1, 12, 3)]))
  tab.type("Chip", "x86")
  tab.type("Monthly budget", "$258")
  expect headline(tab)
    == "Albatross 4 makes the cheapest fleet. Pelican 2 is the cheapest per vCPU, and its fleet costs the same."
  expect tab.texts(css(".ranking :is(.name, .cost, .extra, .machines)"))
    == ["Albatross 4", "$258", "cheapest", "1", "Pelican 2", "$258", "+0%", "3"]
}

test "the headline isn't sure while a type that passes the filters could be cheaper" {
  tab = open_with(encoding_workload())
  expect headline(tab)
    .starts_with("Wren 32 makes the cheapest fleet found. Wren 64 is the cheapest")
  expect tab.texts(css(".best .total")) == ["$3,000"]

  // Nine of Wren 16 would be $2,268.
  open_sheet(tab, "Wren 16")
  expect tab.has_text(css(".inspector .reason"), "at least 9 machines.")
  tab.click("Close")
  tab.type("Most machines", "6")
  expect headline(tab).starts_with("Wren 32 makes the cheapest fleet. Wren 64 is the cheapest")
}

test "the headline is sure just when no other listed type could cost less" (
  sketches: List<Sketch>,
  zones: ZoneCount,
  keeps_spares: Bool,
) {
  set_time_limit(5m)
  if sketches.is_empty() { return }
  workload = workload_in(zones, services_from(sketches, 6), keeps_spares: keeps_spares)
  tab = open_with(workload)
  tab.click("Survives losing a zone")
  ranked = rank(quotes_for(workload, machine_types), Filters { must_survive: false })
  in_doubt = ranked[1..].any(
    it => it.machine_type().monthly_price * (it.floor.machines + it.floor.spares) < ranked[0].cost()
  )
  ending = if in_doubt { " found. " } else { ". " }
  expect headline(tab).starts_with("{ranked[0].name()} makes the cheapest fleet{ending}")
}

test "the headline is the same for a list and its reverse, which shows in its own order" {
  order: List<Int> = each([0, 1, 2, 3, 4], [4, 3, 2, 1, 0])
  tab = open_with(workload_in(2, retyped(chat_services(), order)))
  expect headline(tab).starts_with("Swift 16 makes the cheapest fleet. ")
  expect tab.texts(css(".best .total")) == ["$2,232"] and tab.count(css(".best .server")) == 6
  expect tab.texts(css(".title")) == order.map(at => "service {at}")
}

// Wren 16 is over each of these limits as it was packed, but nine of it aren't ruled out.
test "a limit that hides a type doesn't rule out a cheaper fleet of it" {
  tab = open_with(encoding_workload())
  (filter, limit) = each(("Monthly budget", "3000"), ("Most machines", "9"))
  tab.type(filter, limit)
  expect not ranked_names(tab).has("Wren 16")
  expect headline(tab).starts_with("Wren 32 makes the cheapest fleet found. ")
  expect tab.texts(css(".best .eyebrow")) == ["Cheapest fleet found"]
  expect tab.texts(css(".ranking .extra"))[0] == "cheapest found"
}

test "a budget is only called out of reach if every fleet within it is ruled out" {
  tab = open_with(encoding_workload())
  (budget, advice) = each(
    ("2900", "No fleet that was found passes these filters, but one hasn't been ruled out."),
    ("1000", "No type passes these filters."),
  )
  tab.type("Monthly budget", budget)
  expect tab.texts(css(".catalog .empty p")) == [advice]
}

test "while the list is split, the empty catalog speaks of a one-type fleet" {
  tab = open_with(encoding_workload())
  move_to_pool(tab, "service 2", 2)
  tab.type("Monthly budget", "$2,900")
  expect tab.texts(css(".catalog .empty p"))
    == ["No one-type fleet that was found passes these filters, but one hasn't been ruled out."]
}

test "the winner's card and row are only sure if no smaller fleet of its own type could do" {
  // Only Albatross 64 can hold these. 2,300 GiB would fit in three, but 600 and 550 can't share
  // one.
  (memory, ending) = each((550, " found"), (400, ""))
  tab = open_with(Workload([service(0, 1, 600, 2), service(1, 1, Amount.units(100 * memory), 2)]))
  expect headline(tab).starts_with("Albatross 64 makes the cheapest fleet. ")
  expect tab.texts(css(".best .eyebrow")) == ["Cheapest fleet{ending}"]
  expect tab.texts(css(".ranking .extra")) == ["cheapest{ending}"]
}

test "memory isn't blamed for a fleet whose processors are full" {
  tab = open_with(Workload([service(0, 63, 1, 3), service(1, 0.5, 42, 3)]))
  open_sheet(tab, "Wren 64")
  expect tab.texts(css(".inspector .waste dt")) == ["0% stranded", "31% stranded"]
  expect tab.has_text(css(".inspector .reason"), "Processors run out first")
}

test "while the list is split, the headline and its card speak of a one-type fleet" {
  tab = open_with(encoder_and_cache())
  expect headline(tab).starts_with("Pelican 8 makes the cheapest one-type fleet found. ")
  expect tab.texts(css(".best :is(.eyebrow, .total)")) == ["Cheapest one-type fleet found", "$996"]
  expect tab.texts(css(".best .reason"))[0].ends_with(" No smaller fleet of this type survives.")
  move_to_pool(tab, "Encoder", 2)
  expect headline(tab).starts_with("Pelican 8 makes the cheapest fleet found. ")
  expect tab.texts(css(".best .eyebrow")) == ["Cheapest fleet found"]
}

test "a split changes no one-type price, and a winner that's sure stays so" {
  tab = open_with(small_workload())
  catalog = tab.texts(css(".ranking tbody tr, .token"))
  move_to_pool(tab, "Cache", 2)
  expect tab.texts(css(".ranking tbody tr, .token")) == catalog
  expect headline(tab).starts_with("Tern 4 makes the cheapest one-type fleet. ")
  expect tab.texts(css(".best .eyebrow")) == ["Cheapest one-type fleet"]
}

test "a card says that no smaller fleet of its own type survives, beside a smaller one of another" {
  tab = open_with(with_spares(encoder_and_cache()))
  expect tab.texts(css(".pick :is(h3 button, .sum)")) == [
    "Pelican 4",
    "a month for 9 machines at $168, 3 of them spare",
    "Wren 64",
    "a month for 6 machines at $996, 3 of them spare",
  ]
  expect tab.texts(css(".pick .reason")).map(it => it.cut_text("spares. ").1 else "")
    == List.filled(2, "No smaller fleet of this type survives.")
}
