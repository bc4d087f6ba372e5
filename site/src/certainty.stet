// What the page may say it's sure of. The search can miss the smallest fleet, so each answer here
// goes by the quotes' floors, and is proved against packings that were never found.
import ./bounds { survival_takes_at_least, takes_at_least }
import ./catalog { Usd }
import ./filters { Filters, is_filtered_out, is_within }
import ./fleet { Fleet, Machine, price_of, rented, size_of }
import ./outage { is_surviving_packing, survivors_can_survive }
import ./quotes { Quote }

// Whether the page may say that the floor's limit sets the fleet's size, or runs out first.
pub fn is_at_floor(quote: Quote) -> Bool {
  spec fleet = quote.fleet

  // Rule 11: it's never said of a fleet that could do with fewer machines, spares aside.
  claim if result { takes_at_least(fleet.job, fleet.machines.size) }
  claim if result { survival_takes_at_least(fleet.job, fleet.machines.size) }
  claim result == (quote.floor.machines >= fleet.machines.size)

  quote.fleet.machines.size == quote.floor.machines
}

// Whether the page may say that no smaller fleet will do.
pub fn is_surely_smallest(quote: Quote) -> Bool {
  spec fleet = quote.fleet
  claim if result { takes_at_least(fleet.job, fleet.machines.size) }
  claim if result { survival_takes_at_least(fleet.job, fleet.machines.size) }

  // Rule 10: that's true with spares counted, of any fleet and of any packing that survives.
  claim every other: Fleet {
    if result and identical(other.job, fleet.job) { size_of(fleet) <= size_of(other) }
  }

  claim every machines: List<Machine> {
    if result and is_surviving_packing(machines, fleet.job) {
      size_of(fleet) <= rented(machines, fleet.job)
    }
  }

  claim result or quote.floor.machines + quote.floor.spares < size_of(fleet)

  quote.size() == quote.floor.size()
}

// What the type would cost if it came down to its floor.
fn lowest_cost(quote: Quote) -> Usd { quote.machine_type().monthly_price * quote.floor.size() }

// Whether a fleet of this type might pass. The packing that was found may not be the smallest.
pub fn might_pass(quote: Quote, filters: Filters) -> Bool {
  spec job = quote.fleet.job
  claim result
    == ((quote.survives or not filters.must_survive)
      and is_within(filters, job.machine_type, quote.floor.machines + quote.floor.spares))

  // If not, no packing of it would, whether the search found it or not.
  claim every fleet: Fleet {
    if identical(fleet.job, job) { result or is_filtered_out(fleet, filters) }
  }

  claim every machines: List<Machine> {
    if is_surviving_packing(machines, job) {
      result or not is_within(filters, job.machine_type, rented(machines, job))
    }
  }

  prove every machines: List<Machine> {
    if is_surviving_packing(machines, job) { quote.survives }
  } by {
    survivors_can_survive(machines, job)
  }

  filters.admits_type(quote) and filters.admits_totals(quote.floor.size(), lowest_cost(quote))
}

// Whether `best` would still be the cheapest if each other type came down to its floor.
pub fn is_surely_cheapest(best: Quote, quotes: [Quote], filters: Filters) -> Bool {
  // The page is never sure while some fleet of another type, found or not, would pass the filters
  // and cost less.
  claim every other in quotes {
    every fleet: Fleet {
      if result
          and identical(fleet.job, other.fleet.job)
          and fleet.job.machine_type != best.fleet.job.machine_type
          and not is_filtered_out(fleet, filters) {
        price_of(fleet) >= price_of(best.fleet)
      }
    }
  }

  // Nor while any such packing survives, however it's spread.
  claim every other in quotes {
    every machines: List<Machine> {
      (machine_type, size) = (other.fleet.job.machine_type, rented(machines, other.fleet.job))
      if result
          and is_surviving_packing(machines, other.fleet.job)
          and machine_type != best.fleet.job.machine_type
          and is_within(filters, machine_type, size) {
        size * machine_type.monthly_price.units >= price_of(best.fleet)
      }
    }
  }

  // It's only unsure because of some type that might pass, and be cheaper.
  claim result or any other in quotes {
    (machine_type, fewest) =
      (other.fleet.job.machine_type, other.floor.machines + other.floor.spares)
    machine_type != best.fleet.job.machine_type
      and (other.survives or not filters.must_survive)
      and is_within(filters, machine_type, fewest)
      and fewest * machine_type.monthly_price.units < price_of(best.fleet)
  }

  quotes.all(
    other => other.machine_type() == best.machine_type()
      or not might_pass(other, filters)
      or lowest_cost(other) >= best.cost()
  )
}
