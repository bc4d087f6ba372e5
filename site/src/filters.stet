// The filters that narrow the catalog and the pairs, and what it takes to pass them.
import ./catalog { Chip, Family, MachineType, Usd }
import ./fleet { Fleet, size_of }
import ./outage { keeps_every_minimum }
import ./quotes { Quote }

pub type Budget = Usd where 0 <= it <= 100_000_000
pub type FleetSize = Int where 1 <= it <= 9999

// A filter that's none lets every type through.
pub data Filters {
  must_survive: Bool = true,
  family: Family? = none,
  chip: Chip? = none,
  most_machines: FleetSize? = none,
  budget: Budget? = none,
}

// Whether this many machines of the type meet every filter but the one on zones.
pub spec fn is_within(filters: Filters, machine_type: MachineType, machines: Int) -> Bool {
  not ((filters.family is some(family) and machine_type.family != family)
    or (filters.chip is some(chip) and machine_type.chip != chip)
    or (filters.most_machines is some(most) and machines > most)
    or (filters.budget is some(budget)
      and machines * machine_type.monthly_price.units > budget.units))
}

// The filters as rules about a fleet's machines, and not about what its quote says of them.
pub spec fn is_filtered_out(fleet: Fleet, filters: Filters) -> Bool {
  (filters.must_survive and not keeps_every_minimum(fleet))
    or not is_within(filters, fleet.job.machine_type, size_of(fleet))
}

// The filters on zones, family and chip. In a pair, each pool's type has to pass these.
pub fn Filters.admits_type(self, quote: Quote) -> Bool {
  (quote.survives or not @must_survive)
    and (@family is none or @family == quote.machine_type().family)
    and (@chip is none or @chip == quote.machine_type().chip)
}

// The most machines and the budget. In a pair, these are for both pools together.
pub fn Filters.admits_totals(self, machines: Int, cost: Usd) -> Bool {
  (@most_machines is not some(most) or machines <= most)
    and (@budget is not some(budget) or cost <= budget)
}

pub fn Filters.admits(self, quote: Quote) -> Bool {
  claim result == not is_filtered_out(quote.fleet, self)

  @admits_type(quote) and @admits_totals(quote.size(), quote.cost())
}
