// Rule 10: when the page calls a fleet the cheapest, and when only the cheapest "found". A split
// list adds "one-type" to those words.
import test_tabs { css }
import ./catalog { machine_types }
import ./filters { Filters }
import ./helpers { Sketch, service, services_from, workload_in }
import ./pages { headline, move_to_pool, open_sheet, open_with, ranked_names }
import ./quotes { quotes_for }
import ./samples { drawn_list, encoder_and_cache, encoding_workload, small_workload }
import ./shortlist { rank }
import ./workload { Amount, Workload, ZoneCount }

with test_tabs

test "the headline isn't sure while a type that passes the filters could be cheaper" {
  tab = open_with(encoding_workload())
  expect headline(tab)
    .starts_with("Wren 32 makes the cheapest fleet found. Wren 64 is the cheapest")
  expect tab.texts(css(".best .total")) == ["$3,000"]

  // Nine of Wren 16 would be $2,268.
  open_sheet(tab, "Wren 16")
  expect tab.has_text(css(".inspector .reason"), "at least 9 machines.")
  tab.click("Close")
  tab.type("Most machines", "6")
  expect headline(tab).starts_with("Wren 32 makes the cheapest fleet. Wren 64 is the cheapest")
}

// Wren 16 is over each of these limits as it was packed, but nine of it aren't ruled out.
test "a limit that hides a type doesn't rule out a cheaper fleet of it" {
  tab = open_with(encoding_workload())
  (filter, limit) = each(("Monthly budget", "3000"), ("Most machines", "9"))
  tab.type(filter, limit)
  expect not ranked_names(tab).has("Wren 16")
  expect headline(tab).starts_with("Wren 32 makes the cheapest fleet found. ")
  expect tab.texts(css(".best .eyebrow")) == ["Cheapest fleet found"]
  expect tab.texts(css(".ranking .extra"))[0] == "cheapest found"
}

test "the winner's card and row are only sure if no smaller fleet of its own type could do" {
  // Only Albatross 64 can hold these. 2,300 GiB would fit in three, but 600 and 550 can't share
  // one.
  (memory, ending) = each((550, " found"), (400, ""))
  tab = open_with(Workload([service(0, 1, 600, 2), service(1, 1, Amount.units(100 * memory), 2)]))
  expect headline(tab).starts_with("Albatross 64 makes the cheapest fleet. ")
  expect tab.texts(css(".best .eyebrow")) == ["Cheapest fleet{ending}"]
  expect tab.texts(css(".ranking .extra")) == ["cheapest{ending}"]
}

// Three Dodo 8 hold these for $552, but the search misses that.
test "a fleet that may not be the cheapest is the cheapest found, however the rows are sorted" {
  (keeps_spares, cost) = each((false, "$658"), (true, "$752"))
  services = [service(0, 1, 6, 10), service(1, 0.5, 0.5, 23)]
  tab = open_with(workload_in(3, services, keeps_spares: keeps_spares))
  words = ":is(.name, .cost, .extra)"
  expect tab.texts(css("tbody tr:first-child {words}")) == ["Dodo 4", cost, "cheapest found"]
  tab.click("Per vCPU")
  expect ranked_names(tab)[0] != "Dodo 4"
  expect tab.texts(css("tbody tr:has(.rank.first) {words}")) == ["Dodo 4", cost, "cheapest found"]
}

test "a budget is only called out of reach if every fleet within it is ruled out" {
  tab = open_with(encoding_workload())
  (budget, advice) = each(
    ("2900", "No fleet that was found passes these filters, but one hasn't been ruled out."),
    ("1000", "No type passes these filters."),
  )
  tab.type("Monthly budget", budget)
  expect tab.texts(css(".catalog .empty p")) == [advice]
}

test "while the list is split, the headline and its card speak of a one-type fleet" {
  tab = open_with(encoder_and_cache())
  expect headline(tab).starts_with("Pelican 8 makes the cheapest one-type fleet found. ")
  expect tab.texts(css(".best :is(.eyebrow, .total)")) == ["Cheapest one-type fleet found", "$996"]
  expect tab.texts(css(".best .reason"))[0].ends_with(" No smaller fleet of this type survives.")
  move_to_pool(tab, "Encoder", 2)
  expect headline(tab).starts_with("Pelican 8 makes the cheapest fleet found. ")
  expect tab.texts(css(".best .eyebrow")) == ["Cheapest fleet found"]
}

test "a split changes no one-type price, and a winner that's sure stays so" {
  tab = open_with(small_workload())
  catalog = tab.texts(css(".ranking tbody tr, .token"))
  move_to_pool(tab, "Cache", 2)
  expect tab.texts(css(".ranking tbody tr, .token")) == catalog
  expect headline(tab).starts_with("Tern 4 makes the cheapest one-type fleet. ")
  expect tab.texts(css(".best .eyebrow")) == ["Cheapest one-type fleet"]
}

test "while the list is split, the empty catalog speaks of a one-type fleet" {
  tab = open_with(encoding_workload())
  move_to_pool(tab, "service 2", 2)
  tab.type("Monthly budget", "$2,900")
  expect tab.texts(css(".catalog .empty p"))
    == ["No one-type fleet that was found passes these filters, but one hasn't been ruled out."]
}

test "the headline is sure just when no other listed type could cost less" (
  sketches: List<Sketch>,
  zones: ZoneCount,
  keeps_spares: Bool,
) {
  set_time_limit(5m)
  if sketches.is_empty() { return }
  workload = workload_in(zones, services_from(sketches, 6), keeps_spares: keeps_spares)
  tab = open_with(workload)
  tab.click("Survives losing a zone")
  ranked = rank(quotes_for(workload, machine_types), Filters { must_survive: false })
  in_doubt = ranked[1..].any(
    it => it.machine_type().monthly_price * (it.floor.machines + it.floor.spares) < ranked[0].cost()
  )
  ending = if in_doubt { " found. " } else { ". " }
  expect headline(tab).starts_with("{ranked[0].name()} makes the cheapest fleet{ending}")
}

test "a price is called the cheapest just when no fleet of any type could cost less" {
  set_time_limit(2m)
  workload = drawn_list(each(0..40))
  tab = open_with(workload)
  ranked = rank(quotes_for(workload, machine_types), Filters {})
  if ranked.any(it => it.machine_type().monthly_price * it.floor.size() < ranked[0].cost()) {
    expect tab.texts(css(".best .eyebrow")) == ["Cheapest fleet found"]
    expect tab.texts(css(".ranking .extra", showing: "cheapest")) == ["cheapest found"]
  } else {
    expect tab.texts(css(".best .eyebrow")) == ["Cheapest fleet"]
    expect tab.texts(css(".ranking .extra", showing: "cheapest")) == ["cheapest"]
  }
}
