// Looks for a split that lowers the price, by cutting the list in order of GiB per vCPU.
import ./catalog { MachineType, Usd }
import ./filters { Filters, is_filtered_out }
import ./fleet { price_of }
import ./pairs { Pair, best_pairs, meets, pairs_for, total_machines, total_price }
import ./quotes { Quote, quotes_for }
import ./shortlist { rank }
import ./workload { Service, Workload, is_regrouping }

pub type Suggestion = split(Workload) | cannot_beat(Usd) | nothing_passes

// Whether `a` has no more GiB per vCPU than `b`. Multiplying keeps that exact.
fn is_as_lean(a: Service, b: Service) -> Bool {
  a.need(:memory) * b.need(:cpu) <= b.need(:memory) * a.need(:cpu)
}

// Pool 1 gets this service and those that are as lean, and pool 2 gets the rest.
fn cut_after(workload: Workload, last: Service) -> Workload {
  claim is_regrouping(result, workload)
  claim every it in result.services {
    (it.pool == 1) == (it.memory.units * last.cpu.units <= last.memory.units * it.cpu.units)
  }

  workload.with_services(workload.services.map(it => Service {
    ..it,
    pool: if is_as_lean(it, last) { 1 } else { 2 },
  }))
}

// Services of one ratio give the same cut, which is only worth pricing once.
fn cuts_of(workload: Workload) -> List<Workload> {
  claim every last in workload.services { result.has(cut_after(workload, last)) }
  claim every cut in result {
    any last in workload.services { cut == cut_after(workload, last) }
  }

  var cuts = List<Workload>()
  for last in workload.services { cuts.push_unique(cut_after(workload, last)) }
  cuts
}

data PricedCut { workload: Workload, cost: Usd, machines: Int }

// Returns none if no pair passes, as when the cut leaves pool 2 empty.
fn priced(cut: Workload, machine_types: [MachineType], filters: Filters) -> PricedCut? {
  spec listed = best_pairs(pairs_for(cut, machine_types), filters)
  claim (result is none) == listed.is_empty()
  claim if result is some(it) {
    identical(it.workload, cut)
      and it.cost.units == total_price(listed[0])
      and it.machines == total_machines(listed[0])
  }

  pairs = best_pairs(pairs_for(cut, machine_types), filters)
  best = try pairs.first()
  PricedCut { workload: cut, cost: best.cost(), machines: best.size() }
}

// Whether some type or pair that passes the filters costs this many cents, or less.
spec fn is_offered_for(cents: Int, quotes: [Quote], pairs: [Pair], filters: Filters) -> Bool {
  (any quote in quotes {
    not is_filtered_out(quote.fleet, filters) and price_of(quote.fleet) <= cents
  }) or any pair in pairs { meets(pair, filters) and total_price(pair) <= cents }
}

// The lower of the first-ranked type's price and the first pair's.
fn best_price(workload: Workload, machine_types: [MachineType], filters: Filters) -> Usd? {
  spec quotes = quotes_for(workload, machine_types)
  spec pairs = pairs_for(workload, machine_types)
  claim every cents: Int {
    is_offered_for(cents, quotes, pairs, filters)
      == (result is some(price) and price.units <= cents)
  }

  ranked = rank(quotes_for(workload, machine_types), filters)
  alone = ranked.first()?.cost()
  paired = priced(workload, machine_types, filters)?.cost
  prove if alone is some(one) {
    quotes.has(ranked[0]) and is_offered_for(one.units, quotes, pairs, filters)
  }

  prove if paired is some(two) { is_offered_for(two.units, quotes, pairs, filters) }

  // Nothing that passes costs less than those two.
  prove every quote in quotes {
    is_filtered_out(quote.fleet, filters)
      or (alone is some(one) and one.units <= price_of(quote.fleet))
  }

  prove every pair in pairs {
    not meets(pair, filters) or (paired is some(two) and two.units <= total_price(pair))
  }

  if alone is some(one) and paired is some(two) { min(one, two) } else { alone else paired }
}

// The cheaper cut wins, then the one with fewer machines, then fewer services in pool 1.
spec fn is_as_good(a: PricedCut, b: PricedCut) -> Bool {
  if a.cost != b.cost { return a.cost < b.cost }
  if a.machines != b.machines { return a.machines < b.machines }
  a.workload.services.count(it => it.pool == 1) <= b.workload.services.count(it => it.pool == 1)
}

fn best_of(cuts: [PricedCut]) -> PricedCut? {
  claim (result is none) == cuts.is_empty()
  claim if result is some(best) {
    cuts.has(best) and every other in cuts { is_as_good(best, other) }
  }

  cuts.min_by(
    it => (it.cost.units, it.machines, it.workload.services.count(service => service.pool == 1))
  )
}

pub fn suggest(workload: Workload, machine_types: [MachineType], filters: Filters) -> Suggestion {
  spec quotes = quotes_for(workload, machine_types)
  spec pairs = pairs_for(workload, machine_types)
  spec before = best_price(workload, machine_types, filters)

  // Rule 8: only pools change, and nothing that passed before is as cheap as the new first pair.
  claim if result is :split(next) {
    is_regrouping(next, workload)
      and priced(next, machine_types, filters) is some(after)
      and not is_offered_for(after.cost.units, quotes, pairs, filters)
  }

  // What's suggested is a cut, and no other is better.
  claim if result is :split(next) {
    any last in workload.services { next == cut_after(workload, last) }
  }

  claim every last in workload.services {
    if priced(cut_after(workload, last), machine_types, filters) is some(other) {
      match result {
        :split(next) => priced(next, machine_types, filters) is some(it) and is_as_good(it, other)
        :cannot_beat(price) => price <= other.cost
        :nothing_passes => false
      }
    }
  }

  claim if result is :cannot_beat(price) { before == price }
  claim if result is :nothing_passes { before is none }

  cuts = cuts_of(workload).filter_map(cut => priced(cut, machine_types, filters))
  prove every cut in cuts { priced(cut.workload, machine_types, filters) == cut }
  prove every last in workload.services {
    if priced(cut_after(workload, last), machine_types, filters) is some(other) { cuts.has(other) }
  }

  match (best_of(cuts), best_price(workload, machine_types, filters)) {
    (some(cut), some(price)) if cut.cost < price => :split(cut.workload)
    (some(cut), none) => :split(cut.workload)
    (_, some(price)) => :cannot_beat(price)
    (none, none) => :nothing_passes
  }
}
