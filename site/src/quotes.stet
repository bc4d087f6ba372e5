// Prices every machine type for a workload.
import ./bounds {
  bounds_bind_survivors, spares_at_least, survival_spares_at_least, survival_takes_at_least,
  takes_at_least,
}
import ./catalog { MachineType, Usd }
import ./counting { loads_add_up }
import ./fleet {
  Fleet, Job, can_be_priced, fits_alone, has_no_empty_machine, load_of, price_of, rented, size_of,
}
import ./floor { Floor, floor_of }
import ./outage { can_all_survive, keeps_every_minimum, survives, survives_just_if_it_can }
import ./packer { order_changes_no_packing, pack }
import ./relisting { is_retyping }
import ./rival_groups { counts_every_group }
import ./workload { Resource, Service, Workload, ZoneCount, has_same_settings }

// A quote has no price of its own to get out of step: that's always counted from its fleet.
pub type Quote { pub readonly fleet: Fleet, pub readonly floor: Floor, pub readonly survives: Bool }
  claim has_no_empty_machine(@fleet)
  claim @survives == keeps_every_minimum(@fleet)
  // Whether a type survives never turns on how it was packed.
  claim @survives == can_all_survive(@fleet.job.workload.services, @fleet.job.zones())
  claim takes_at_least(@fleet.job, @floor.machines)
  claim survival_takes_at_least(@fleet.job, @floor.machines)
  claim spares_at_least(@fleet.job, @floor.spares)
  claim survival_spares_at_least(@fleet.job, @floor.spares)

pub fn Quote.machine_type(self) -> read MachineType { @fleet.job.machine_type }
pub fn Quote.name(self) -> Str { @fleet.job.machine_type.name }

pub fn Quote.size(self) -> Int {
  claim result == rented(@fleet.machines, @fleet.job)

  @fleet.size()
}

pub fn Quote.cost(self) -> Usd {
  claim result.units
    == rented(@fleet.machines, @fleet.job) * @fleet.job.machine_type.monthly_price.units

  @fleet.monthly_cost()
}

// Where the capacity that's paid for goes, in hundredths. It leaves spares out.
pub data Usage { used: Int, reserved: Int, stranded: Int }

pub fn Usage.total(self) -> Int { @used + @reserved + @stranded }

pub fn Quote.usage(self, resource: Resource) -> Usage {
  spec services = @fleet.job.workload.services
  claim result.used == @fleet.machines.sum(machine => load_of(machine, services, resource))
  claim result.reserved == @fleet.machines.size * @fleet.job.workload.reserve(resource)
  claim if result.total() returns total {
    total == @fleet.machines.size * @fleet.job.machine_type.capacity(resource)
  }

  claim result.stranded == @fleet.machines.sum(
    machine => @fleet.job.room(resource) - load_of(machine, services, resource)
  )
  claim result.stranded >= 0

  proof loads_add_up(@fleet, resource)
  used = @fleet.job.workload.need(resource)
  reserved = @fleet.machines.size * @fleet.job.workload.reserve(resource)
  Usage { used, reserved, stranded: @fleet.machines.size * @fleet.job.room(resource) - used }
}

// Returns none if one of the services is too big for this type.
fn pack_if_possible(workload: Workload, machine_type: MachineType) -> Fleet? {
  claim (result is none) == not Job { workload, machine_type }.is_possible()
  claim if result is some(fleet) { identical(fleet.job, Job { workload, machine_type }) }
  claim if result is some(fleet) { has_no_empty_machine(fleet) }

  job = Job { workload, machine_type }
  if not job.is_possible() { return none }
  pack(job)
}

spec fn packed_size(workload: Workload, machine_type: MachineType) -> Int {
  if pack_if_possible(workload, machine_type) is some(fleet) { size_of(fleet) } else { 0 }
}

spec fn can_borrow(workload: Workload, own: MachineType, other: MachineType) -> Bool {
  (ours, theirs) = (min(workload.zones, own.zones), min(workload.zones, other.zones))
  can_be_priced(workload, other)
    and (ours == theirs or (ours > theirs and can_all_survive(workload.services, theirs)))
    and own.vcpus >= other.vcpus
    and own.gib >= other.gib
}

// Whether a fleet of `other` would do as it is for `own`. One in fewer zones has to survive, or it
// wouldn't be spread as well as it could be.
fn is_as_roomy(own: Job, other: Job) -> Bool {
  own.machine_type.vcpus >= other.machine_type.vcpus
    and own.machine_type.gib >= other.machine_type.gib
    and (own.zones() == other.zones()
      or (own.zones() > other.zones() and can_all_survive(other.workload.services, other.zones())))
}

// A packing fits any roomier type as it is, so a type gets the smallest of those that it can use.
fn quote_for(own: Fleet, found: [Fleet]) -> Quote {
  proved require every other in found { identical(other.job.workload, own.job.workload) }
  proved require own.job.is_possible() and has_no_empty_machine(own)
  proved require every other in found { has_no_empty_machine(other) }
  claim identical(result.fleet.job, own.job)
  claim counts_every_group(own.job, result.floor.machines)
  claim every other in found {
    if is_as_roomy(own.job, other.job) { size_of(result.fleet) <= size_of(other) }
  }

  claim size_of(result.fleet) == size_of(own) or any other in found {
    is_as_roomy(own.job, other.job) and size_of(result.fleet) == size_of(other)
  }

  var fleet = copy own
  for other in found {
    if is_as_roomy(own.job, other.job) and other.size() < fleet.size() {
      fleet = Fleet(copy own.job, other.machines)
    }
  }

  floor = floor_of(own.job)
  proof bounds_bind_survivors(own.job, floor.machines, floor.spares)
  proof survives_just_if_it_can(fleet)
  Quote { floor, survives: survives(fleet), fleet }
}

pub fn quotes_for(workload: Workload, machine_types: [MachineType]) -> List<Quote> {
  claim every quote in result { quote.fleet.job.workload == workload }

  // Whatever the services, the team gets its prices.
  claim never panics
  claim terminates

  // Each type that can hold a copy of every service has one quote, and there are no others.
  claim result.map(quote => quote.fleet.job.machine_type)
    == machine_types.filter(machine_type => can_be_priced(workload, machine_type))

  // In the same zones, a type that has at least as much of everything never takes more machines.
  claim every larger in result {
    every smaller in result {
      if larger.fleet.job.zones() == smaller.fleet.job.zones()
          and larger.fleet.job.machine_type.vcpus >= smaller.fleet.job.machine_type.vcpus
          and larger.fleet.job.machine_type.gib >= smaller.fleet.job.machine_type.gib {
        size_of(larger.fleet) <= size_of(smaller.fleet)
      }
    }
  }

  // Nor does it with more zones to use, if the other's fleet survives.
  claim every larger in result {
    every smaller in result {
      if keeps_every_minimum(smaller.fleet)
          and larger.fleet.job.zones() >= smaller.fleet.job.zones()
          and larger.fleet.job.machine_type.vcpus >= smaller.fleet.job.machine_type.vcpus
          and larger.fleet.job.machine_type.gib >= smaller.fleet.job.machine_type.gib {
        size_of(larger.fleet) <= size_of(smaller.fleet)
      }
    }
  }

  // A type's count is the least that the search found for it, or for a type that's no roomier.
  claim every quote in result {
    every other in machine_types {
      if can_borrow(workload, quote.fleet.job.machine_type, other) {
        size_of(quote.fleet) <= packed_size(workload, other)
      }
    }
  }

  claim every quote in result {
    any other in machine_types {
      can_borrow(workload, quote.fleet.job.machine_type, other)
        and size_of(quote.fleet) == packed_size(workload, other)
    }
  }

  found = machine_types.filter_map(machine_type => pack_if_possible(workload, machine_type))
  found.map(own => quote_for(own, found))
}

// Rule 5: the same services get the same machine counts and prices, however they're listed.
pub proof fn order_changes_no_price(
  listed: Workload,
  workload: Workload,
  moves: [Size],
  machine_types: [MachineType],
) {
  spec ours = quotes_for(listed, machine_types)
  spec theirs = quotes_for(workload, machine_types)

  require is_retyping(listed.services, workload.services, moves)
    and has_same_settings(listed, workload)

  claim ours.size == theirs.size and every at, quote in ours {
    quote.fleet.job.machine_type == theirs[at].fleet.job.machine_type
      and size_of(quote.fleet) == size_of(theirs[at].fleet)
      and price_of(quote.fleet) == price_of(theirs[at].fleet)
  }

  pigeonhole_in_range(moves, at => at, 0, moves.size)
  prove every zones: ZoneCount {
    can_all_survive(listed.services, zones) == can_all_survive(workload.services, zones)
  }

  prove every machine_type in machine_types {
    can_be_priced(listed, machine_type) == can_be_priced(workload, machine_type)
  }

  prove every machine_type in machine_types {
    if can_be_priced(workload, machine_type) {
      packed_size(listed, machine_type) == packed_size(workload, machine_type)
    }
  } by {
    order_changes_no_packing(
      Job { workload: listed, machine_type },
      Job { workload, machine_type },
      moves,
    )
  }
}

// The services that have a copy too big for one machine of this type.
pub fn oversized(workload: Workload, machine_type: MachineType) -> List<Service> {
  claim result == workload.services.filter(it => not fits_alone(it, workload, machine_type))

  job = Job { workload, machine_type }
  workload.services.filter(service => not job.can_hold(service))
}
