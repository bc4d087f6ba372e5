// Whatever the list, what the page is sure of has to be true as it's worded.
import random
import test_tabs { css }
import ./catalog { machine_types }
import ./filters { Filters }
import ./helpers { service, workload_in }
import ./pages { open_sheet, open_with }
import ./quotes { quotes_for }
import ./shortlist { rank }
import ./workload { Amount, Service, ServiceId, Workload }

with test_tabs

// Its copies have awkward sizes, so that many of its fleets are above their "at least" figures.
fn drawn_list(seed: Int) -> Workload {
  var rng = random.new(u64(seed)), services = List<Service>()
  for id in 0..2 + rng.below(3) {
    (cpu, memory) = (Amount.units(50 + 50 * rng.below(6)), Amount.units(50 + 150 * rng.below(7)))
    copies = 1 + rng.below(12)
    var avoids = List<ServiceId>()
    for earlier in 0..id {
      if rng.below(3) < seed % 3 { avoids.push(earlier) }
    }

    minimum = copies * rng.below(3) / 3
    services.push(
      service(id, cpu, memory, copies, minimum: minimum, is_spread: rng.chance(0.1), avoids: avoids)
    )
  }

  workload_in(3, services, keeps_spares: rng.chance(0.5))
}

test "a price is called the cheapest just when no fleet of any type could cost less" {
  set_time_limit(2m)
  workload = drawn_list(each(0..40))
  tab = open_with(workload)
  ranked = rank(quotes_for(workload, machine_types), Filters {})
  if ranked.any(it => it.machine_type().monthly_price * it.floor.size() < ranked[0].cost()) {
    expect tab.texts(css(".best .eyebrow")) == ["Cheapest fleet found"]
    expect tab.texts(css(".ranking .extra", showing: "cheapest")) == ["cheapest found"]
  } else {
    expect tab.texts(css(".best .eyebrow")) == ["Cheapest fleet"]
    expect tab.texts(css(".ranking .extra", showing: "cheapest")) == ["cheapest"]
  }
}

test "a limit sets a fleet's size, or runs out first, just when it takes all but the spares" {
  set_time_limit(2m)
  workload = drawn_list(each(0..20))
  tab = open_with(workload)
  ranked = rank(quotes_for(workload, machine_types), Filters {})
  limits = tab.texts(css(".ranking .limit"))
  for at, quote in ranked {
    (figure, limit) = (quote.floor.machines, quote.floor.limit.label)
    is_set = figure == quote.size() - quote.fleet.spares.size
    expect limits[at] == if is_set { "set by {limit}" } else { "at least {figure} for {limit}" }
  }

  for quote in ranked[..3] {
    open_sheet(tab, quote.name())
    is_set = quote.floor.machines == quote.size() - quote.fleet.spares.size
    opening = match (quote.floor.limit, is_set) {
      (:memory, true) => "Memory runs out first, and takes"
      (:memory, false) => "Memory takes"
      (:cpu, true) => "Processors run out first, and take"
      (:cpu, false) => "Processors take"
      (:size, _) => "So few of the largest copies fit together that they take"
      (:zones, _) => "Spreading copies across zones takes"
      (:apart, _) => "Keeping copies apart takes"
    }

    line = tab.texts(css(".inspector .reason"))[0]
    expect line.starts_with("{opening} at least {quote.floor.machines} machine")
    tab.click("Close")
  }
}

test "a line rules out smaller fleets just when its own type has none, and speaks only of that type" {
  set_time_limit(2m)
  seed = each(0..20)
  var workload = drawn_list(seed)
  if seed % 2 == 1 { workload.save(Service { ..workload.services[0], pool: 2 }) }
  tab = open_with(workload)
  if seed % 4 >= 2 { tab.click("Survives losing a zone") }
  tab.click("Compare packings")
  quotes = quotes_for(workload, machine_types)
  lines = tab.texts(css(":is(.pick, .finalist) .reason"))
  for at, name in tab.texts(css(":is(.pick, .finalist) h3 button")) {
    quote = quotes.first_where(it => it.name() == name) else panic("a card's type has a price")
    promise = lines[at].cut_text("No smaller ").1
    expect (promise is not none) == (quote.size() == quote.floor.size())
    if promise is some(words) {
      expect words.starts_with("fleet of this type ")
        and words.ends_with("survives.") == quote.survives
    }
  }
}
