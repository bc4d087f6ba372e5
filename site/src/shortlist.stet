// Prices every machine type for a workload, and narrows and ranks the results.
import ./bounds {
  bounds_bind_survivors, spares_at_least, survival_spares_at_least, survival_takes_at_least,
  takes_at_least,
}
import ./catalog { Chip, Family, MachineType, Usd }
import ./counting { loads_add_up }
import ./fleet {
  Fleet, Job, Machine, can_be_priced, fits_alone, has_no_empty_machine, load_of, rented, size_of,
}
import ./floor { Floor, floor_of }
import ./outage {
  can_all_survive, is_surviving_packing, keeps_every_minimum, survives, survives_just_if_it_can,
  survivors_can_survive,
}
import ./packer { order_changes_no_packing, pack }
import ./relisting { is_retyping }
import ./rival_groups { counts_every_group }
import ./workload { Resource, Service, Workload, ZoneCount, has_same_settings }

// A quote has no price of its own to get out of step: that's always counted from its fleet.
pub type Quote { pub readonly fleet: Fleet, pub readonly floor: Floor, pub readonly survives: Bool }
  claim has_no_empty_machine(@fleet)
  claim @survives == keeps_every_minimum(@fleet)
  // Whether a type survives never turns on how it was packed.
  claim @survives == can_all_survive(@fleet.job.workload.services, @fleet.job.zones())
  claim takes_at_least(@fleet.job, @floor.machines)
  claim survival_takes_at_least(@fleet.job, @floor.machines)
  claim spares_at_least(@fleet.job, @floor.spares)
  claim survival_spares_at_least(@fleet.job, @floor.spares)

pub fn Quote.machine_type(self) -> read MachineType { @fleet.job.machine_type }
pub fn Quote.name(self) -> Str { @fleet.job.machine_type.name }

pub fn Quote.size(self) -> Int {
  claim result == rented(@fleet.machines, @fleet.job)

  @fleet.size()
}

pub fn Quote.cost(self) -> Usd {
  claim result.units
    == rented(@fleet.machines, @fleet.job) * @fleet.job.machine_type.monthly_price.units

  @fleet.monthly_cost()
}

// Whether the page may say that its floor's limit sets the fleet's size, or runs out first.
pub fn Quote.is_at_floor(self) -> Bool {
  // It's never said of a fleet that could do with fewer machines, spares aside.
  claim if result { takes_at_least(@fleet.job, @fleet.machines.size) }
  claim if result { survival_takes_at_least(@fleet.job, @fleet.machines.size) }
  claim result == (@floor.machines >= @fleet.machines.size)

  @fleet.machines.size == @floor.machines
}

// Whether the page may say that no smaller fleet will do.
pub fn Quote.is_surely_smallest(self) -> Bool {
  claim if result { takes_at_least(@fleet.job, @fleet.machines.size) }
  claim if result { survival_takes_at_least(@fleet.job, @fleet.machines.size) }

  // Rule 10: that's true with spares counted, of any fleet and of any packing that survives.
  claim every other: Fleet {
    if result and identical(other.job, @fleet.job) { size_of(@fleet) <= size_of(other) }
  }

  claim every machines: List<Machine> {
    if result and is_surviving_packing(machines, @fleet.job) {
      size_of(@fleet) <= rented(machines, @fleet.job)
    }
  }

  claim result or @floor.machines + @floor.spares < size_of(@fleet)

  @size() == @floor.size()
}

// Where the capacity that's paid for goes, in hundredths. It leaves spares out.
pub data Usage { used: Int, reserved: Int, stranded: Int }

pub fn Usage.total(self) -> Int { @used + @reserved + @stranded }

pub fn Quote.usage(self, resource: Resource) -> Usage {
  spec services = @fleet.job.workload.services
  claim result.used == @fleet.machines.sum(machine => load_of(machine, services, resource))
  claim result.reserved == @fleet.machines.size * @fleet.job.workload.reserve(resource)
  claim if result.total() returns total {
    total == @fleet.machines.size * @fleet.job.machine_type.capacity(resource)
  }

  claim result.stranded == @fleet.machines.sum(
    machine => @fleet.job.room(resource) - load_of(machine, services, resource)
  )
  claim result.stranded >= 0

  proof loads_add_up(@fleet, resource)
  used = @fleet.job.workload.need(resource)
  reserved = @fleet.machines.size * @fleet.job.workload.reserve(resource)
  Usage { used, reserved, stranded: @fleet.machines.size * @fleet.job.room(resource) - used }
}

// Returns none if one of the services is too big for this type.
fn fleet_for(workload: Workload, machine_type: MachineType) -> Fleet? {
  claim (result is none) == not Job { workload, machine_type }.is_possible()
  claim if result is some(fleet) { identical(fleet.job, Job { workload, machine_type }) }
  claim if result is some(fleet) { has_no_empty_machine(fleet) }

  job = Job { workload, machine_type }
  if not job.is_possible() { return none }
  pack(job)
}

spec fn packed_size(workload: Workload, machine_type: MachineType) -> Int {
  if fleet_for(workload, machine_type) is some(fleet) { size_of(fleet) } else { 0 }
}

spec fn can_borrow(workload: Workload, own: MachineType, other: MachineType) -> Bool {
  (ours, theirs) = (min(workload.zones, own.zones), min(workload.zones, other.zones))
  can_be_priced(workload, other)
    and (ours == theirs or (ours > theirs and can_all_survive(workload.services, theirs)))
    and own.vcpus >= other.vcpus
    and own.gib >= other.gib
}

// Whether a fleet of `other` would do as it is for `own`. One in fewer zones has to survive, or it
// wouldn't be spread as well as it could be.
fn is_as_roomy(own: Job, other: Job) -> Bool {
  own.machine_type.vcpus >= other.machine_type.vcpus
    and own.machine_type.gib >= other.machine_type.gib
    and (own.zones() == other.zones()
      or (own.zones() > other.zones() and can_all_survive(other.workload.services, other.zones())))
}

// A packing fits any roomier type as it is, so a type gets the smallest of those that it can use.
fn quote_for(own: Fleet, found: [Fleet]) -> Quote {
  proved require every other in found { identical(other.job.workload, own.job.workload) }
  proved require own.job.is_possible() and has_no_empty_machine(own)
  proved require every other in found { has_no_empty_machine(other) }
  claim identical(result.fleet.job, own.job)
  claim counts_every_group(own.job, result.floor.machines)
  claim every other in found {
    if is_as_roomy(own.job, other.job) { size_of(result.fleet) <= size_of(other) }
  }

  claim size_of(result.fleet) == size_of(own) or any other in found {
    is_as_roomy(own.job, other.job) and size_of(result.fleet) == size_of(other)
  }

  var fleet = copy own
  for other in found {
    if is_as_roomy(own.job, other.job) and other.size() < fleet.size() {
      fleet = Fleet(copy own.job, other.machines)
    }
  }

  floor = floor_of(own.job)
  proof bounds_bind_survivors(own.job, floor.machines, floor.spares)
  proof survives_just_if_it_can(fleet)
  Quote { floor, survives: survives(fleet), fleet }
}

pub fn quotes_for(workload: Workload, machine_types: [MachineType]) -> List<Quote> {
  claim every quote in result { quote.fleet.job.workload == workload }

  // Whatever the services, the team gets its prices.
  claim never panics
  claim terminates

  // Each type that can hold a copy of every service has one quote, and there are no others.
  claim result.map(quote => quote.fleet.job.machine_type)
    == machine_types.filter(machine_type => can_be_priced(workload, machine_type))

  // In the same zones, a type that has at least as much of everything never takes more machines.
  claim every larger in result {
    every smaller in result {
      if larger.fleet.job.zones() == smaller.fleet.job.zones()
          and larger.fleet.job.machine_type.vcpus >= smaller.fleet.job.machine_type.vcpus
          and larger.fleet.job.machine_type.gib >= smaller.fleet.job.machine_type.gib {
        size_of(larger.fleet) <= size_of(smaller.fleet)
      }
    }
  }

  // Nor does it with more zones to use, if the other's fleet survives.
  claim every larger in result {
    every smaller in result {
      if keeps_every_minimum(smaller.fleet)
          and larger.fleet.job.zones() >= smaller.fleet.job.zones()
          and larger.fleet.job.machine_type.vcpus >= smaller.fleet.job.machine_type.vcpus
          and larger.fleet.job.machine_type.gib >= smaller.fleet.job.machine_type.gib {
        size_of(larger.fleet) <= size_of(smaller.fleet)
      }
    }
  }

  // A type's count is the least that the search found for it, or for a type that's no roomier.
  claim every quote in result {
    every other in machine_types {
      if can_borrow(workload, quote.fleet.job.machine_type, other) {
        size_of(quote.fleet) <= packed_size(workload, other)
      }
    }
  }

  claim every quote in result {
    any other in machine_types {
      can_borrow(workload, quote.fleet.job.machine_type, other)
        and size_of(quote.fleet) == packed_size(workload, other)
    }
  }

  found = machine_types.filter_map(machine_type => fleet_for(workload, machine_type))
  found.map(own => quote_for(own, found))
}

// Rule 5: the same services get the same machine counts and prices, however they're listed.
pub proof fn order_changes_no_price(
  listed: Workload,
  workload: Workload,
  moves: [Size],
  machine_types: [MachineType],
) {
  spec ours = quotes_for(listed, machine_types)
  spec theirs = quotes_for(workload, machine_types)

  require is_retyping(listed.services, workload.services, moves)
    and has_same_settings(listed, workload)

  claim ours.size == theirs.size and every at, quote in ours {
    quote.fleet.job.machine_type == theirs[at].fleet.job.machine_type
      and size_of(quote.fleet) == size_of(theirs[at].fleet)
      and price_of(quote.fleet) == price_of(theirs[at].fleet)
  }

  pigeonhole_in_range(moves, at => at, 0, moves.size)
  prove every zones: ZoneCount {
    can_all_survive(listed.services, zones) == can_all_survive(workload.services, zones)
  }

  prove every machine_type in machine_types {
    can_be_priced(listed, machine_type) == can_be_priced(workload, machine_type)
  }

  prove every machine_type in machine_types {
    if can_be_priced(workload, machine_type) {
      packed_size(listed, machine_type) == packed_size(workload, machine_type)
    }
  } by {
    order_changes_no_packing(
      Job { workload: listed, machine_type },
      Job { workload, machine_type },
      moves,
    )
  }
}

// The services that have a copy too big for one machine of this type.
pub fn oversized(workload: Workload, machine_type: MachineType) -> List<Service> {
  claim result == workload.services.filter(it => not fits_alone(it, workload, machine_type))

  job = Job { workload, machine_type }
  workload.services.filter(service => not job.can_hold(service))
}

pub type Budget = Usd where 0 <= it <= 100_000_000
pub type FleetSize = Int where 1 <= it <= 9999

// A filter that's none lets every type through.
pub data Filters {
  must_survive: Bool = true,
  family: Family? = none,
  chip: Chip? = none,
  most_machines: FleetSize? = none,
  budget: Budget? = none,
}

// What a fleet costs a month, in cents.
pub spec fn price_of(fleet: Fleet) -> Int {
  size_of(fleet) * fleet.job.machine_type.monthly_price.units
}

// Whether this many machines of the type meet every filter but the one on zones.
spec fn is_within(filters: Filters, machine_type: MachineType, machines: Int) -> Bool {
  not ((filters.family is some(family) and machine_type.family != family)
    or (filters.chip is some(chip) and machine_type.chip != chip)
    or (filters.most_machines is some(most) and machines > most)
    or (filters.budget is some(budget)
      and machines * machine_type.monthly_price.units > budget.units))
}

// The filters as rules about a fleet's machines, and not about what its quote says of them.
pub spec fn is_filtered_out(fleet: Fleet, filters: Filters) -> Bool {
  (filters.must_survive and not keeps_every_minimum(fleet))
    or not is_within(filters, fleet.job.machine_type, size_of(fleet))
}

// Whether the type would pass if it took this many machines.
fn Filters.admits_at(self, quote: Quote, machines: Int) -> Bool {
  (quote.survives or not @must_survive)
    and (@family is none or @family == quote.machine_type().family)
    and (@chip is none or @chip == quote.machine_type().chip)
    and (@most_machines is not some(most) or machines <= most)
    and (@budget is not some(budget) or quote.machine_type().monthly_price * machines <= budget)
}

pub fn Filters.admits(self, quote: Quote) -> Bool {
  claim result == not is_filtered_out(quote.fleet, self)

  @admits_at(quote, quote.size())
}

// Whether a fleet of this type might pass. The packing that was found may not be the smallest.
pub fn Filters.might_admit(self, quote: Quote) -> Bool {
  claim result
    == ((quote.survives or not @must_survive)
      and is_within(self, quote.fleet.job.machine_type, quote.floor.machines + quote.floor.spares))

  // If not, no packing of it would, whether the search found it or not.
  claim every fleet: Fleet {
    if identical(fleet.job, quote.fleet.job) { result or is_filtered_out(fleet, self) }
  }

  claim every machines: List<Machine> {
    if is_surviving_packing(machines, quote.fleet.job) {
      result or not is_within(self, quote.fleet.job.machine_type, rented(machines, quote.fleet.job))
    }
  }

  prove every machines: List<Machine> {
    if is_surviving_packing(machines, quote.fleet.job) { quote.survives }
  } by {
    survivors_can_survive(machines, quote.fleet.job)
  }

  @admits_at(quote, quote.floor.size())
}

// The cheaper fleet ranks first, and fewer machines win a tie.
spec fn may_rank_before(a: Fleet, b: Fleet) -> Bool {
  price_of(a) < price_of(b) or (price_of(a) == price_of(b) and size_of(a) <= size_of(b))
}

// The quotes that pass the filters, cheapest first.
pub fn rank(quotes: [Quote], filters: Filters) -> List<Quote> {
  claim is_permutation(result, quotes.filter(quote => not is_filtered_out(quote.fleet, filters)))
  claim every later in 0..result.size {
    every earlier in 0..later { may_rank_before(result[earlier].fleet, result[later].fleet) }
  }

  claim every quote in quotes {
    is_filtered_out(quote.fleet, filters)
      or (result.size > 0 and price_of(result[0].fleet) <= price_of(quote.fleet))
  }

  claim if filters.must_survive {
    every quote in result { keeps_every_minimum(quote.fleet) }
  }

  var ranked = quotes.filter(quote => filters.admits(quote))
  ranked.sort_by(quote => (quote.cost().units, quote.size()))
  ranked
}

// The finalists in the ranking's order, whatever the filters. Those that have no price go last.
pub fn line_up(finalists: [MachineType], quotes: [Quote]) -> List<MachineType> {
  theirs = quotes.filter(quote => finalists.has(quote.machine_type()))
  priced = rank(theirs, Filters { must_survive: false }).map(quote => quote.fleet.job.machine_type)
  priced + finalists.filter(it => not priced.has(it))
}

// Whether `best` would still be the cheapest if each other type came down to its floor.
pub fn is_surely_cheapest(best: Quote, quotes: [Quote], filters: Filters) -> Bool {
  // The page is never sure while some fleet of another type, found or not, would pass the filters
  // and cost less.
  claim every other in quotes {
    every fleet: Fleet {
      if result
          and identical(fleet.job, other.fleet.job)
          and fleet.job.machine_type != best.fleet.job.machine_type
          and not is_filtered_out(fleet, filters) {
        price_of(fleet) >= price_of(best.fleet)
      }
    }
  }

  // Nor while any such packing survives, however it's spread.
  claim every other in quotes {
    every machines: List<Machine> {
      (machine_type, size) = (other.fleet.job.machine_type, rented(machines, other.fleet.job))
      if result
          and is_surviving_packing(machines, other.fleet.job)
          and machine_type != best.fleet.job.machine_type
          and is_within(filters, machine_type, size) {
        size * machine_type.monthly_price.units >= price_of(best.fleet)
      }
    }
  }

  // It's only unsure because of some type that might pass, and be cheaper.
  claim result or any other in quotes {
    (machine_type, fewest) =
      (other.fleet.job.machine_type, other.floor.machines + other.floor.spares)
    machine_type != best.fleet.job.machine_type
      and (other.survives or not filters.must_survive)
      and is_within(filters, machine_type, fewest)
      and fewest * machine_type.monthly_price.units < price_of(best.fleet)
  }

  quotes.all(
    other => other.machine_type() == best.machine_type()
      or not filters.might_admit(other)
      or other.machine_type().monthly_price * other.floor.size() >= best.cost()
  )
}

// The type that a price list would suggest. Of several at one price, it's the best ranked.
pub fn cheapest_per_vcpu(ranked: [Quote]) -> Quote? {
  claim (result is none) == ranked.is_empty()
  claim if result is some(lure) {
    ranked.has(lure) and every other in ranked {
      lure.fleet.job.machine_type.price_per_vcpu() <= other.fleet.job.machine_type.price_per_vcpu()
    }
  }

  ranked.min_by(quote => quote.machine_type().price_per_vcpu().units)
}
