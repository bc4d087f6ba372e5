import random
import ./catalog { machine_types }
import ./certainty { is_surely_smallest }
import ./examples { Example }
import ./floor { Floor }
import ./helpers { Sketch, job_for, service, services_from, with_spares, workload_in }
import ./quotes { Usage, quotes_for }
import ./samples { encoding_workload, six_large_copies }
import ./workload { ZoneCount }

fn quotes() -> List<Quote> { quotes_for(six_large_copies(), machine_types) }

fn top(filters: Filters, count: Int) -> List<Text> {
  ranked = rank(quotes(), filters)
  ranked[..min(count, ranked.size)].map(quote => "{quote.size()} {quote.name()} {quote.cost()}")
}

test "the cheapest fleet comes first" {
  expect top(Filters {}, 4)
    == ["3 Tern 4 354.00", "6 Tern 2 366.00", "3 Heron 4 396.00", "6 Heron 2 408.00"]
}

test "types in too few zones show only without the zone filter" {
  expect top(Filters { must_survive: false }, 3)
    == ["2 Puffin 4 260.00", "3 Dodo 4 282.00", "6 Dodo 2 294.00"]
}

test "each filter narrows the list, and a limit that's met exactly passes" {
  expect top(Filters { family: :memory }, 1) == ["3 Pelican 4 504.00"]
  expect top(Filters { chip: :x86 }, 1) == ["3 Heron 4 396.00"]
  expect top(Filters { most_machines: 3 }, 2) == ["3 Tern 4 354.00", "3 Heron 4 396.00"]
  expect top(Filters { budget: 366 }, 9) == ["3 Tern 4 354.00", "6 Tern 2 366.00"]
  expect top(Filters { most_machines: 2 }, 9) == []
}

test "the cheapest type per vCPU needn't make a cheap fleet" {
  lure = cheapest_per_vcpu(rank(quotes(), Filters {})) else panic("some types pass")
  expect lure.name() == "Wren 64" and lure.cost() == 2988
}

test "of two fleets that cost the same, the one with fewer machines comes first" {
  job = job_for([service(0, 1, 1, 2)], 1, 4)
  double = MachineType { ..job.machine_type, name: "Double", vcpus: 2, monthly_price: 20 }
  ranked = rank(quotes_for(job.workload, [job.machine_type, double]), Filters {})
  expect ranked.map(quote => quote.size()) == [1, 2]
}

test "a type wins when its machines have to be filled in two different ways" {
  best = rank(quotes_for(encoding_workload(), machine_types), Filters {})[0]
  expect best.name() == "Wren 32" and best.size() == 6 and best.cost() == 3000
}

test "the messaging team's three cheapest fleets" {
  ranked = rank(quotes_for(Example.messaging.workload(), machine_types), Filters {})
  expect ranked[..3].map(quote => "{quote.size()} {quote.name()} {quote.cost()}")
    == ["7 Pelican 8 2324.00", "14 Pelican 4 2352.00", "11 Tern 8 2552.00"]
}

// The tray holds only four, but more make ties likelier.
test "finalists keep the ranking's order under any filters, and those with no price go last" (
  sketches: List<Sketch>,
  zones: ZoneCount,
  filters: Filters,
  seed: u32,
) {
  set_time_limit(2m)
  var rng = random.new(seed), finalists = List<MachineType>()
  for machine_type in machine_types {
    if rng.chance(0.7) { finalists.push(machine_type) }
  }

  priced = quotes_for(workload_in(zones, services_from(sketches, 2)), machine_types)
  lineup = line_up(finalists, priced)
  for chosen in [filters, Filters {}, Filters { must_survive: false }] {
    ranked = rank(priced, chosen).map(quote => copy quote.machine_type())
    expect lineup.filter(it => ranked.has(it)) == ranked.filter(it => finalists.has(it))
  }

  unpriced = finalists.filter(it => not priced.any(quote => quote.name() == it.name))
  expect lineup.size == finalists.size and lineup[lineup.size - unpriced.size..] == unpriced
}

test "spares count in a fleet's price and size, and not in what it strands" {
  ranked = rank(quotes_for(with_spares(Example.messaging.workload()), machine_types), Filters {})
  expect ranked[..4].map(quote => "{quote.size()} {quote.name()} {quote.cost()}")
    == ["17 Pelican 4 2856.00", "14 Tern 8 3248.00", "28 Tern 4 3304.00", "10 Pelican 8 3320.00"]
  expect ranked[0].usage(:cpu) == Usage { used: 4800, reserved: 350, stranded: 450 }
  expect ranked[0].floor == Floor { machines: 14, limit: :cpu, spares: 3 }
  expect is_surely_smallest(ranked[0])
}
