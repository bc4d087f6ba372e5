// Rule 10: when the page says "No smaller fleet of this type", and what it says otherwise.
import test_tabs { css }
import ./catalog { machine_types }
import ./helpers { service, with_spares, workload_in }
import ./pages { open_sheet, open_with }
import ./quotes { quotes_for }
import ./samples { drawn_list, encoder_and_cache, three_small_copies }
import ./workload { Service, Workload }

with test_tabs

test "a card says that no smaller fleet of its own type survives, beside a smaller one of another" {
  tab = open_with(with_spares(encoder_and_cache()))
  expect tab.texts(css(".pick :is(h3 button, .sum)")) == [
    "Pelican 4",
    "a month for 9 machines at $168, 3 of them spare",
    "Wren 64",
    "a month for 6 machines at $996, 3 of them spare",
  ]
  expect tab.texts(css(".pick .reason")).map(it => it.cut_text("spares. ").1 else "")
    == List.filled(2, "No smaller fleet of this type survives.")
}

test "a fleet is only said to be spread if its type and its team both have zones for that" {
  (zones, name, minimum, ending) = each(
    (1, "Wren 4", 2, "holds them"),
    (3, "Dodo 4", 2, "holds them"),
    (3, "Puffin 4", 2, "is spread as well"),
    (2, "Wren 4", 2, "is spread as well"),
    (3, "Wren 4", 2, "survives"),
    (1, "Wren 4", 0, "survives"),
  )
  tab = open_with(workload_in(zones, three_small_copies(minimum: minimum).services))
  tab.click("Survives losing a zone")
  open_sheet(tab, name)
  expect tab.texts(css(".inspector .reason"))[0]
    .ends_with(" No smaller fleet of this type {ending}.")
}

test "a fleet that's above its floor doesn't claim to be the smallest" {
  // 35 GiB would fit in three lots of 15, but no two of these copies fit together.
  tab = open_with(Workload([
    Service { id: 5, name: "Odd", cpu: 1, memory: 8, copies: 2, minimum: 0 },
    Service { id: 2, name: "Even", cpu: 1, memory: 9.5, copies: 2, minimum: 0 },
  ]))
  open_sheet(tab, "Tern 4")
  expect tab.texts(css(".inspector .reason"))
    == ["Memory takes at least 3 machines. The smallest packing found has 4."]
}

test "the line on a fleet's size leaves spares out of what was found too" {
  // Only Albatross 64 can hold these, and no two fit together.
  tab = open_with(
    workload_in(3, [service(0, 1, 600, 2), service(1, 1, 550, 2)], keeps_spares: true)
  )
  expect tab.texts(css(".best :is(.eyebrow, .sum, .reason)")) == [
    "Cheapest fleet found",
    "a month for 5 machines at $4,068, 1 of them spare",
    "Memory takes at least 3 machines, not counting spares. The smallest packing found has 4, plus spares.",
  ]
}

test "a fleet isn't called the smallest while one in fewer zones could save a spare" {
  // A machine holds two copies, and a zone three. So it's three machines in three zones, or four in
  // two.
  tab = open_with(workload_in(3, [service(0, 1, 400, 6, minimum: 3)], keeps_spares: true))
  open_sheet(tab, "Albatross 64")
  expect tab.texts(css(".inspector :is(.sum, .reason)")) == [
    "a month for 6 machines at $4,068, 3 of them spare",
    "Memory runs out first, and takes at least 3 machines, not counting spares. The packing found has that many, but one in fewer zones, with fewer spares, isn't ruled out.",
  ]
}

test "a line rules out smaller fleets just when its own type has none, and speaks only of that type" {
  set_time_limit(2m)
  seed = each(0..20)
  var workload = drawn_list(seed)
  if seed % 2 == 1 { workload.save(Service { ..workload.services[0], pool: 2 }) }
  tab = open_with(workload)
  if seed % 4 >= 2 { tab.click("Survives losing a zone") }
  tab.click("Compare packings")
  quotes = quotes_for(workload, machine_types)
  lines = tab.texts(css(":is(.pick, .finalist) .reason"))
  for at, name in tab.texts(css(":is(.pick, .finalist) h3 button")) {
    quote = quotes.first_where(it => it.name() == name) else panic("a card's type has a price")
    promise = lines[at].cut_text("No smaller ").1
    expect (promise is not none) == (quote.size() == quote.floor.size())
    if promise is some(words) {
      expect words.starts_with("fleet of this type ")
        and words.ends_with("survives.") == quote.survives
    }
  }
}
