import ./catalog { Chip, Family, machine_types }
import ./filters { Budget, FleetSize }
import ./helpers { Sketch, job_for, retyped, service, services_from, workload_in }
import ./samples { encoder_and_cache, web_and_batch }
import ./shortlist { rank }
import ./workload { Service, ZoneCount }

fn describe(first: Quote, second: Quote) -> Text {
  "{first.size()} {first.name()}, {second.size()} {second.name()}: {first.cost() + second.cost()}"
}

fn listed(
  workload: Workload,
  filters: Filters,
  types: [MachineType] = machine_types,
) -> List<Text> {
  best_pairs(pairs_for(workload, types), filters)
    .map(pair => describe(pair.quote(1), pair.quote(2)))
}

test "the five cheapest pairs are listed, and a cheaper pool 1 settles a tie" {
  expect listed(encoder_and_cache(), Filters {}) == [
    "3 Wren 8, 3 Albatross 2: 777.00",
    "6 Wren 4, 3 Albatross 2: 789.00",
    "3 Wren 8, 3 Pelican 4: 888.00",
    "3 Wren 8, 6 Pelican 2: 900.00",
    "6 Wren 4, 3 Pelican 4: 900.00",
  ]
}

test "the budget and most machines apply to the totals, and a limit that's met exactly passes" {
  expect listed(encoder_and_cache(), Filters { budget: 777 }).size == 1
  expect listed(encoder_and_cache(), Filters { budget: 776.99 }) == []
  expect listed(encoder_and_cache(), Filters { most_machines: 6 })[1]
    == "3 Wren 8, 3 Pelican 4: 888.00"
  expect listed(encoder_and_cache(), Filters { most_machines: 5 }) == []
}

test "the zone filter judges each pool by its own services" {
  expect listed(web_and_batch(), Filters {})[0] == "3 Wren 2, 1 Dodo 8: 289.00"
  expect listed(web_and_batch(), Filters { must_survive: false })[0] == "1 Dodo 4, 1 Dodo 8: 278.00"
}

test "a pair may use one type twice, and fewer machines win a tie" {
  job = job_for([service(0, 1, 1, 2), service(1, 1, 1, 2, pool: 2)], 1, 4)
  double = MachineType { ..job.machine_type, name: "Double", vcpus: 2, monthly_price: 20 }
  expect listed(job.workload, Filters {}, types: [job.machine_type, double]) == [
    "1 Double, 1 Double: 40.00",
    "2 Test, 1 Double: 40.00",
    "1 Double, 2 Test: 40.00",
    "2 Test, 2 Test: 40.00",
  ]
}

test "there's no pair while a pool is empty, or has a service that no type can hold" {
  services: List<Service> = each(
    [],
    [service(0, 1, 1, 1), service(1, 1, 1, 1)],
    [service(0, 1, 1, 1, pool: 2), service(1, 1, 1, 1, pool: 2)],
    [service(0, 1, 1, 1), service(1, 1024, 1, 1, pool: 2)],
  )
  expect listed(Workload(services), Filters {}) == []
}

// What someone would see who typed in just one pool's services, with no limits on the totals.
fn ranked_alone(workload: Workload, pool: Pool, filters: Filters) -> List<Quote> {
  var order = List<Int>()
  for at, it in workload.services {
    if it.pool == pool { order.push(at) }
  }

  services = retyped(workload.services, order).map(it => Service { ..it, pool: 1 })
  quotes = quotes_for(
    workload_in(workload.zones, services, keeps_spares: workload.keeps_spares),
    machine_types,
  )
  ranked = rank(quotes, Filters { ..filters, most_machines: none, budget: none })
  if services.is_empty() { [] } else { ranked }
}

type Limit = Int where 1 <= it <= 12

test "the pairs are those that come of pricing each half by hand, in any order" (
  sketches: List<(Sketch, Pool)>,
  zones: ZoneCount,
  keeps_spares: Bool,
  must_survive: Bool,
  family: Family?,
  chip: Chip?,
  limits: (Limit?, Limit?),
) {
  set_time_limit(3m)
  var services = services_from(sketches.map(it => it.0), 6)
  for at, edit it in services { it.pool = sketches[at].1 }
  most_machines = FleetSize.of(limits.0 else 0)
  budget = Budget.of(Usd.units(10_000 * (limits.1 else -1)))
  filters = Filters { must_survive, family, chip, most_machines, budget }
  workload = workload_in(zones, services, keeps_spares: keeps_spares)
  seconds = ranked_alone(workload, 2, filters)
  var by_hand = List<(Int, Int, Int)>()
  for first in ranked_alone(workload, 1, filters) {
    for second in seconds {
      (cost, machines) = (first.cost() + second.cost(), first.size() + second.size())
      if most_machines is some(most) and machines > most { continue }
      if budget is some(most) and cost > most { continue }
      by_hand.push((cost.units, machines, first.cost().units))
    }
  }

  by_hand.sort()
  reversed = retyped(services, List.filled_by(services.size, at => at).reversed())
  for either in [workload, workload_in(zones, reversed, keeps_spares: keeps_spares)] {
    expect best_pairs(pairs_for(either, machine_types), filters)
        .map(pair => (pair.cost().units, pair.size(), pair.quote(1).cost().units))
      == by_hand[..min(5, by_hand.size)]
  }
}
