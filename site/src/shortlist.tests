import codec
import random
import sha256
import ./catalog { machine_types }
import ./examples { Example }
import ./helpers {
  Sketch, chat_services, encoding_workload, job_for, retyped, service, services_from, with_spares,
  workload_in,
}
import ./workload { Amount, ServiceId, ZoneCount }

// Six copies of 1 vCPU and 7 GiB, of which a zone may hold two. Each machine keeps 0.25 and 1.
fn quotes() -> List<Quote> {
  quotes_for(Workload([service(0, 1, 7, 6, minimum: 4)]), machine_types)
}

fn top(filters: Filters, count: Int) -> List<Text> {
  ranked = rank(quotes(), filters)
  ranked[..min(count, ranked.size)].map(quote => "{quote.size()} {quote.name()} {quote.cost()}")
}

fn quote_named(quotes: [Quote], name: Str) -> Quote {
  quotes.first_where(quote => quote.name() == name) else panic("the type has a price")
}

fn prices(workload: Workload) -> List<Text> {
  quotes_for(workload, machine_types).map(quote => "{quote.size()} {quote.name()} {quote.cost()}")
}

test "the cheapest fleet comes first" {
  expect top(Filters {}, 4)
    == ["3 Tern 4 354.00", "6 Tern 2 366.00", "3 Heron 4 396.00", "6 Heron 2 408.00"]
}

test "types in too few zones show only without the zone filter" {
  expect top(Filters { must_survive: false }, 3)
    == ["2 Puffin 4 260.00", "3 Dodo 4 282.00", "6 Dodo 2 294.00"]
}

test "each filter narrows the list, and a limit that's met exactly passes" {
  expect top(Filters { family: :memory }, 1) == ["3 Pelican 4 504.00"]
  expect top(Filters { chip: :x86 }, 1) == ["3 Heron 4 396.00"]
  expect top(Filters { most_machines: 3 }, 2) == ["3 Tern 4 354.00", "3 Heron 4 396.00"]
  expect top(Filters { budget: 366 }, 9) == ["3 Tern 4 354.00", "6 Tern 2 366.00"]
  expect top(Filters { most_machines: 2 }, 9) == []
}

test "the cheapest type per vCPU needn't make a cheap fleet" {
  lure = cheapest_per_vcpu(rank(quotes(), Filters {})) else panic("some types pass")
  expect lure.name() == "Wren 64" and lure.cost() == 2988
}

test "capacity is used, reserved or stranded" {
  best = rank(quotes(), Filters {})[0]
  expect best.usage(:cpu) == Usage { used: 600, reserved: 75, stranded: 525 }
  expect best.usage(:memory) == Usage { used: 4200, reserved: 300, stranded: 300 }
}

test "a type that can't hold one copy gets no quote" {
  missing = machine_types.filter(it => not quotes().any(quote => quote.name() == it.name))
  expect missing.map(it => it.name) == ["Wren 2", "Wren 4", "Swift 2"]
}

test "of two fleets that cost the same, the one with fewer machines comes first" {
  job = job_for([service(0, 1, 1, 2)], 1, 4)
  double = MachineType { ..job.machine_type, name: "Double", vcpus: 2, monthly_price: 20 }
  ranked = rank(quotes_for(job.workload, [job.machine_type, double]), Filters {})
  expect ranked.map(quote => quote.size()) == [1, 2]
}

test "a type with more vCPUs and the same memory takes no more machines" {
  workload = workload_in(3, [
    service(0, 0.5, 12, 5, minimum: 3),
    service(1, 2, 3, 18, minimum: 11),
    service(2, 0.1, 4, 6, minimum: 4, is_spread: true),
    service(3, 0.1, 6, 8, minimum: 3),
  ])
  priced = quotes_for(workload, machine_types)
  (heron, swift) = (quote_named(priced, "Heron 8"), quote_named(priced, "Swift 16"))
  expect (heron.size(), swift.size()) == (6, 6)
  expect swift.cost() == 2232
}

test "five services get the same prices in every order" {
  set_time_limit(2m)
  services = chat_services()
  expected = prices(workload_in(2, services))
  expect expected.has("6 Swift 16 2232.00")
  for number in 0..120 {
    var order = List<Int>(), rest = number
    for next in 0..5 {
      order.insert(rest % (next + 1), next)
      rest /= next + 1
    }

    expect prices(workload_in(2, retyped(services, order))) == expected
  }
}

// There are few sizes to draw from, so that services often differ only in what they avoid.
test "any services get the same prices in any order" (
  seed: u32,
  zones: ZoneCount,
  keeps_spares: Bool,
) {
  set_time_limit(2m)
  var rng = random.new(seed), services = List<Service>()
  for id in 0..4 + rng.below(9) {
    (cpu, memory) = (Amount.units(50 + 150 * rng.below(2)), Amount.units(100 + 500 * rng.below(2)))
    copies = 6 + 12 * rng.below(2)
    var avoids = List<ServiceId>()
    for earlier in 0..id {
      if rng.chance(0.1) { avoids.push(earlier) }
    }

    services.push(
      service(
        id,
        cpu,
        memory,
        copies,
        minimum: copies / 2,
        is_spread: rng.chance(0.1),
        avoids: avoids,
      )
    )
  }

  var order = List.filled_by(services.size, at => at)
  rng.shuffle(edit order)
  expect prices(workload_in(zones, retyped(services, order), keeps_spares: keeps_spares))
    == prices(workload_in(zones, services, keeps_spares: keeps_spares))
}

// By hand, each zone has 20 machines with one copy of each small service, and 6 with none.
test "small copies that stay apart share their machines with large ones" {
  (large, name, most_cost) = each((8, "Tern 8", 18_096), (18, "Tern 16", 35_880))
  services = List.filled_by(large + 2, id => if id < large {
    service(id, 1, 4, 60, minimum: 40)
  } else {
    service(id, 0.5, 1, 60, minimum: 40, is_spread: true)
  })

  priced = quotes_for(workload_in(3, services), machine_types)
  expect quote_named(priced, name).size() <= 78
  expect rank(priced, Filters {})[0].cost().units <= most_cost * 100
}

test "a type wins when its machines have to be filled in two different ways" {
  best = rank(quotes_for(encoding_workload(), machine_types), Filters {})[0]
  expect best.name() == "Wren 32" and best.size() == 6 and best.cost() == 3000
}

test "the messaging team's three cheapest fleets" {
  ranked = rank(quotes_for(Example.messaging.workload(), machine_types), Filters {})
  expect ranked[..3].map(quote => "{quote.size()} {quote.name()} {quote.cost()}")
    == ["7 Pelican 8 2324.00", "14 Pelican 4 2352.00", "11 Tern 8 2552.00"]
}

test "the winner is sure if another type could at best match it, whatever its own floor" {
  // These take three machines of the first type, whose floor is two, and one of the second.
  job = job_for([service(0, 3, 1, 1), service(1, 4, 1, 1), service(2, 3, 1, 1)], 5, 64)
  large = MachineType { ..job.machine_type, name: "Large", vcpus: 10, monthly_price: 20 }
  dearer = MachineType { ..large, monthly_price: 20.01 }
  dearest = MachineType { ..large, monthly_price: 31 }
  verdicts = [large, dearer, dearest].map(other => {
    ranked = rank(quotes_for(job.workload, [job.machine_type, other]), Filters {})
    "{ranked[0].name()} {is_surely_cheapest(ranked[0], ranked, Filters {})}"
  })

  expect verdicts == ["Large true", "Large false", "Test true"]
}

test "each type is quoted once, in the catalog's order" {
  expect quotes().map(quote => quote.fleet.job.machine_type)
    == machine_types.filter(it => it.gib >= 8)
}

test "a type that's sold in one more zone takes no more machines than its twin" {
  workload = workload_in(4, [
    service(0, 0.5, 6, 24, minimum: 16),
    service(1, 2.5, 4, 12, minimum: 8),
    service(2, 3, 2, 6, minimum: 4),
    service(3, 1, 6, 24, minimum: 16),
  ])
  priced = quotes_for(workload, machine_types)
  (tern, heron) = (quote_named(priced, "Tern 8"), quote_named(priced, "Heron 8"))
  expect (tern.size(), heron.size()) == (12, 12) and heron.survives
}

// The tray holds only four, but more make ties likelier.
test "finalists keep the ranking's order under any filters, and those with no price go last" (
  sketches: List<Sketch>,
  zones: ZoneCount,
  filters: Filters,
  seed: u32,
) {
  set_time_limit(2m)
  var rng = random.new(seed), finalists = List<MachineType>()
  for machine_type in machine_types {
    if rng.chance(0.7) { finalists.push(machine_type) }
  }

  priced = quotes_for(workload_in(zones, services_from(sketches, 2)), machine_types)
  lineup = line_up(finalists, priced)
  for chosen in [filters, Filters {}, Filters { must_survive: false }] {
    ranked = rank(priced, chosen).map(quote => copy quote.machine_type())
    expect lineup.filter(it => ranked.has(it)) == ranked.filter(it => finalists.has(it))
  }

  unpriced = finalists.filter(it => not priced.any(quote => quote.name() == it.name))
  expect lineup.size == finalists.size and lineup[lineup.size - unpriced.size..] == unpriced
}

// A digest of each type's price, and of which copies are on which machine in which zone.
fn fingerprint(workload: Workload) -> Text {
  var written = ""
  for quote in quotes_for(workload, machine_types) {
    written.add("\n{quote.size()} {quote.name()} {quote.cost()}")
    for machine in quote.fleet.machines {
      written.add(" {machine.zone}:{machine.residents.map(it => "{it}").join(",")}")
    }
  }

  codec.hex(sha256.sha256(written)[..4])
}

// There's a digest for each of one to four zones. The rules allow many packings, so only this
// notices a change to the search that moves a copy or a price. Record new ones only if that was
// meant.
test "no price or packing changes by accident, on four recorded lists without spares" {
  set_time_limit(2m)
  (services, recorded) = each(
    (Example.messaging.workload().services, "74baad61 fe4e4b3c 9a7d4ecb 1e693588"),
    (Example.video.workload().services, "fac0a16c d79e0a51 b543be8b df971855"),
    (chat_services(), "b2446975 3e15b165 cc45995f b8640a6d"),
    (List.filled_by(3, id => service(id, 1.5, 3, 7 + id)), "f3b341f6 c59d87fa 4c3316ca 86f3e5e4"),
  )
  zone_counts: List<ZoneCount> = [1, 2, 3, 4]
  expect zone_counts.map(zones => fingerprint(workload_in(zones, services))).join(" ") == recorded
}

test "spares count in a fleet's price and size, and not in what it strands" {
  ranked = rank(quotes_for(with_spares(Example.messaging.workload()), machine_types), Filters {})
  expect ranked[..4].map(quote => "{quote.size()} {quote.name()} {quote.cost()}")
    == ["17 Pelican 4 2856.00", "14 Tern 8 3248.00", "28 Tern 4 3304.00", "10 Pelican 8 3320.00"]
  expect ranked[0].usage(:cpu) == Usage { used: 4800, reserved: 350, stranded: 450 }
  expect ranked[0].floor == Floor { machines: 14, limit: :cpu, spares: 3 }
  expect ranked[0].is_surely_smallest()
}

test "a type is ruled out by a limit that its spares alone would break" {
  best =
    quote_named(quotes_for(with_spares(Example.messaging.workload()), machine_types), "Pelican 4")
  expect Filters { budget: 2856, most_machines: 17 }.might_admit(best)
  expect not Filters { budget: 2855 }.might_admit(best)
  expect not Filters { most_machines: 16 }.might_admit(best)
}

test "each zone that runs a copy has one spare, which is paid for" (
  sketches: List<Sketch>,
  zones: ZoneCount,
) {
  set_time_limit(2m)
  workload = workload_in(zones, services_from(sketches, 4), keeps_spares: true)
  for quote in quotes_for(workload, machine_types) {
    in_use = Set.of(quote.fleet.machines.map(machine => Int(machine.zone)))
    expect quote.fleet.spares.size == in_use.size and Set.of(quote.fleet.spares) == in_use
    expect quote.cost()
      == quote.machine_type().monthly_price * (quote.fleet.machines.size + in_use.size)
  }
}

test "no fleet costs more than adding spares by hand to the one that's found without them" (
  sketches: List<Sketch>,
  zones: ZoneCount,
) {
  set_time_limit(2m)
  workload = workload_in(zones, services_from(sketches, 6))
  spared = quotes_for(with_spares(workload), machine_types)
  for at, plain in quotes_for(workload, machine_types) {
    in_use = Set.of(plain.fleet.machines.map(machine => machine.zone))
    expect spared[at].name() == plain.name() and spared[at].survives == plain.survives
    expect spared[at].size() <= plain.size() + in_use.size
  }
}
