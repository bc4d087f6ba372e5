// Looks for a split that lowers the price, by cutting the list in order of GiB per vCPU.
import ./catalog { MachineType, Usd }
import ./pairs { best_pairs, pairs_for }
import ./shortlist { Filters, quotes_for, rank }
import ./workload { Service, Workload }

pub type Suggestion = split(Workload) | cannot_beat(Usd) | nothing_passes

// Whether `a` has no more GiB per vCPU than `b`. Multiplying keeps that exact.
fn is_as_lean(a: Service, b: Service) -> Bool {
  a.need(:memory) * b.need(:cpu) <= b.need(:memory) * a.need(:cpu)
}

// Pool 1 gets this service and those that are as lean, and pool 2 gets the rest.
fn cut_after(workload: Workload, last: Service) -> Workload {
  workload.with_services(workload.services.map(it => Service {
    ..it,
    pool: if is_as_lean(it, last) { 1 } else { 2 },
  }))
}

// Services of one ratio give the same cut, which is only worth pricing once.
fn cuts_of(workload: Workload) -> List<Workload> {
  var cuts = List<Workload>()
  for last in workload.services { cuts.push_unique(cut_after(workload, last)) }
  cuts
}

data PricedCut { workload: Workload, cost: Usd, machines: Int }

// Returns none if no pair passes, as when the cut leaves pool 2 empty.
fn priced(cut: Workload, machine_types: [MachineType], filters: Filters) -> PricedCut? {
  pairs = best_pairs(pairs_for(cut, machine_types), filters)
  best = try pairs.first()
  PricedCut { workload: cut, cost: best.cost(), machines: best.size() }
}

// The lower of the first-ranked type's price and the first pair's.
fn best_price(workload: Workload, machine_types: [MachineType], filters: Filters) -> Usd? {
  alone = rank(quotes_for(workload, machine_types), filters).first()?.cost()
  paired = priced(workload, machine_types, filters)?.cost
  if alone is some(one) and paired is some(two) { min(one, two) } else { alone else paired }
}

pub fn suggest(workload: Workload, machine_types: [MachineType], filters: Filters) -> Suggestion {
  cuts = cuts_of(workload).filter_map(cut => priced(cut, machine_types, filters))
  winner =
    copy cuts.min_by(it => (it.cost.units, it.machines, it.workload.in_pool(1).services.size))
  match (winner, best_price(workload, machine_types, filters)) {
    (some(cut), some(price)) if cut.cost < price => :split(cut.workload)
    (some(cut), none) => :split(cut.workload)
    (_, some(price)) => :cannot_beat(price)
    (none, none) => :nothing_passes
  }
}
