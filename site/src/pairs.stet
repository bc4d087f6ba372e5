// Prices a split list with a type for each pool, and narrows and ranks those pairs.
import ./catalog { MachineType, Usd }
import ./filters { Filters }
import ./fleet { Fleet, price_of, size_of }
import ./outage { keeps_every_minimum }
import ./quotes { Quote, quotes_for }
import ./workload { Pool, Service, Workload, has_same_settings }

const most_listed = 5

// Like a quote, a pair has no price of its own. Each quote is in dozens of pairs, so they share it.
pub data Pair { first: Frozen<Quote>, second: Frozen<Quote> }

pub fn Pair.quote(self, pool: Pool) -> read Quote {
  if pool == 1 { @first.value } else { @second.value }
}

pub spec fn total_price(pair: Pair) -> Int {
  price_of(pair.first.fleet) + price_of(pair.second.fleet)
}

pub spec fn total_machines(pair: Pair) -> Int {
  size_of(pair.first.fleet) + size_of(pair.second.fleet)
}

pub fn Pair.cost(self) -> Usd {
  claim result.units == total_price(self)

  @first.value.cost() + @second.value.cost()
}

pub fn Pair.size(self) -> Int { @first.value.size() + @second.value.size() }

pub fn Pair.survives(self) -> Bool {
  claim result == (keeps_every_minimum(@first.fleet) and keeps_every_minimum(@second.fleet))

  @first.survives and @second.survives
}

// Whether the fleet is for just this pool's services, with the team's other settings.
spec fn is_for_pool(fleet: Fleet, workload: Workload, pool: Pool) -> Bool {
  fleet.job.workload.services == workload.services.filter(service => service.pool == pool)
    and has_same_settings(fleet.job.workload, workload)
}

// Every way to choose a type for each pool. A list that isn't split has none.
pub fn pairs_for(workload: Workload, machine_types: [MachineType]) -> List<Pair> {
  spec ones = quotes_for(workload.in_pool(1), machine_types)
  spec twos = quotes_for(workload.in_pool(2), machine_types)

  claim every pair in result {
    is_for_pool(pair.first.fleet, workload, 1) and is_for_pool(pair.second.fleet, workload, 2)
  }

  // Each pool is priced as a whole list is, and no choice of two types is left out or repeated.
  claim result.size == if workload.is_split() { ones.size * twos.size } else { 0 }
  claim every pair in result {
    workload.is_split() and ones.has(pair.first.value) and twos.has(pair.second.value)
  }

  claim if workload.is_split() {
    every one in ones {
      every two in twos {
        result.has(Pair { first: Frozen.of(one), second: Frozen.of(two) })
      }
    }
  }

  if not workload.is_split() { return [] }
  firsts = quotes_for(workload.in_pool(1), machine_types).map(quote => Frozen.of(quote))
  seconds = quotes_for(workload.in_pool(2), machine_types).map(quote => Frozen.of(quote))
  var pairs = List<Pair>()
  for at, first in firsts {
    invariant pairs.size == at * seconds.size
    invariant every earlier in 0..at {
      every second in seconds { pairs.has(Pair { first: firsts[earlier], second }) }
    }

    row = seconds.map(second => Pair { first, second })
    prove every place, second in seconds { row[place] == Pair { first, second } }
    pairs.append(row)
  }

  pairs
}

spec fn copies_on(fleet: Fleet, service: Service) -> Int {
  services = fleet.job.workload.services
  fleet.machines.sum(
    machine => machine.residents.count(at => at < services.size and services[at].id == service.id)
  )
}

// The harm that a split could do: a copy that's on neither fleet, on both, or in the wrong pool.
pub proof fn copies_stay_in_their_pool(
  fleet: Fleet,
  workload: Workload,
  pool: Pool,
  service: Service,
) {
  require is_for_pool(fleet, workload, pool) and workload.services.has(service)
  claim copies_on(fleet, service) == if service.pool == pool { service.copies } else { 0 }

  spec services = fleet.job.workload.services
  if services.find(service) is some(own) {
    prove every machine in fleet.machines {
      machine.residents.count(at => at < services.size and services[at].id == service.id)
        == machine.copies_of(own)
    }
  } else {
    prove every other in services { other.id != service.id }
  }
}

spec fn suits(fleet: Fleet, filters: Filters) -> Bool {
  (not filters.must_survive or keeps_every_minimum(fleet))
    and (filters.family is none or filters.family == fleet.job.machine_type.family)
    and (filters.chip is none or filters.chip == fleet.job.machine_type.chip)
}

pub spec fn meets(pair: Pair, filters: Filters) -> Bool {
  suits(pair.first.fleet, filters)
    and suits(pair.second.fleet, filters)
    and not (filters.most_machines is some(most) and total_machines(pair) > most)
    and not (filters.budget is some(budget) and total_price(pair) > budget.units)
}

fn passes(pair: Pair, filters: Filters) -> Bool {
  claim result == meets(pair, filters)

  filters.admits_type(pair.first.value)
    and filters.admits_type(pair.second.value)
    and filters.admits_totals(pair.size(), pair.cost())
}

// The cheaper pair ranks first, then the one with fewer machines, then the cheaper pool 1.
pub spec fn may_rank_before(a: Pair, b: Pair) -> Bool {
  if total_price(a) != total_price(b) { return total_price(a) < total_price(b) }
  if total_machines(a) != total_machines(b) { return total_machines(a) < total_machines(b) }
  price_of(a.first.fleet) <= price_of(b.first.fleet)
}

// The best few of the pairs that pass the filters, cheapest first.
pub fn best_pairs(pairs: [Pair], filters: Filters) -> List<Pair> {
  claim result.size == min(5, pairs.count(pair => meets(pair, filters)))
  claim every pair in result { pairs.has(pair) and meets(pair, filters) }
  claim every pair in result { result.count_of(pair) <= pairs.count_of(pair) }
  claim every later in 0..result.size {
    every earlier in 0..later { may_rank_before(result[earlier], result[later]) }
  }

  // A pair that passes is only left out for five that are as good.
  claim every other in pairs {
    if meets(other, filters) {
      result.has(other) or (result.size == 5 and may_rank_before(result[4], other))
    }
  }

  // Rule 7: no pair that passes is cheaper than the first.
  claim every other in pairs {
    if meets(other, filters) { result.size > 0 and may_rank_before(result[0], other) }
  }

  var ranked = pairs.filter(pair => passes(pair, filters))
  ranked.sort_by(pair => (pair.cost().units, pair.size(), pair.first.value.cost().units))
  ranked.truncate(most_listed)
  ranked
}
