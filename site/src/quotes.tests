import codec
import random
import sha256
import ./catalog { machine_types }
import ./examples { Example }
import ./filters { Filters }
import ./helpers { Sketch, quote_named, retyped, service, services_from, with_spares, workload_in }
import ./samples { chat_services, six_large_copies }
import ./shortlist { rank }
import ./workload { Amount, ServiceId }

fn prices(workload: Workload) -> List<Text> {
  quotes_for(workload, machine_types).map(quote => "{quote.size()} {quote.name()} {quote.cost()}")
}

test "capacity is used, reserved or stranded" {
  best = quote_named(quotes_for(six_large_copies(), machine_types), "Tern 4")
  expect best.usage(:cpu) == Usage { used: 600, reserved: 75, stranded: 525 }
  expect best.usage(:memory) == Usage { used: 4200, reserved: 300, stranded: 300 }
}

test "a type that can't hold one copy gets no quote" {
  quotes = quotes_for(six_large_copies(), machine_types)
  missing = machine_types.filter(it => not quotes.any(quote => quote.name() == it.name))
  expect missing.map(it => it.name) == ["Wren 2", "Wren 4", "Swift 2"]
}

test "each type is quoted once, in the catalog's order" {
  expect quotes_for(six_large_copies(), machine_types).map(quote => quote.fleet.job.machine_type)
    == machine_types.filter(it => it.gib >= 8)
}

test "a type with more vCPUs and the same memory takes no more machines" {
  workload = workload_in(3, [
    service(0, 0.5, 12, 5, minimum: 3),
    service(1, 2, 3, 18, minimum: 11),
    service(2, 0.1, 4, 6, minimum: 4, is_spread: true),
    service(3, 0.1, 6, 8, minimum: 3),
  ])
  priced = quotes_for(workload, machine_types)
  (heron, swift) = (quote_named(priced, "Heron 8"), quote_named(priced, "Swift 16"))
  expect (heron.size(), swift.size()) == (6, 6)
  expect swift.cost() == 2232
}

test "a type that's sold in one more zone takes no more machines than its twin" {
  workload = workload_in(4, [
    service(0, 0.5, 6, 24, minimum: 16),
    service(1, 2.5, 4, 12, minimum: 8),
    service(2, 3, 2, 6, minimum: 4),
    service(3, 1, 6, 24, minimum: 16),
  ])
  priced = quotes_for(workload, machine_types)
  (tern, heron) = (quote_named(priced, "Tern 8"), quote_named(priced, "Heron 8"))
  expect (tern.size(), heron.size()) == (12, 12) and heron.survives
}

test "five services get the same prices in every order" {
  set_time_limit(2m)
  services = chat_services()
  expected = prices(workload_in(2, services))
  expect expected.has("6 Swift 16 2232.00")
  for number in 0..120 {
    var order = List<Int>(), rest = number
    for next in 0..5 {
      order.insert(rest % (next + 1), next)
      rest /= next + 1
    }

    expect prices(workload_in(2, retyped(services, order))) == expected
  }
}

// There are few sizes to draw from, so that services often differ only in what they avoid.
test "any services get the same prices in any order" (
  seed: u32,
  zones: ZoneCount,
  keeps_spares: Bool,
) {
  set_time_limit(2m)
  var rng = random.new(seed), services = List<Service>()
  for id in 0..4 + rng.below(9) {
    (cpu, memory) = (Amount.units(50 + 150 * rng.below(2)), Amount.units(100 + 500 * rng.below(2)))
    copies = 6 + 12 * rng.below(2)
    var avoids = List<ServiceId>()
    for earlier in 0..id {
      if rng.chance(0.1) { avoids.push(earlier) }
    }

    services.push(
      service(
        id,
        cpu,
        memory,
        copies,
        minimum: copies / 2,
        is_spread: rng.chance(0.1),
        avoids: avoids,
      )
    )
  }

  var order = List.filled_by(services.size, at => at)
  rng.shuffle(edit order)
  expect prices(workload_in(zones, retyped(services, order), keeps_spares: keeps_spares))
    == prices(workload_in(zones, services, keeps_spares: keeps_spares))
}

// By hand, each zone has 20 machines with one copy of each small service, and 6 with none.
test "small copies that stay apart share their machines with large ones" {
  (large, name, most_cost) = each((8, "Tern 8", 18_096), (18, "Tern 16", 35_880))
  services = List.filled_by(large + 2, id => if id < large {
    service(id, 1, 4, 60, minimum: 40)
  } else {
    service(id, 0.5, 1, 60, minimum: 40, is_spread: true)
  })

  priced = quotes_for(workload_in(3, services), machine_types)
  expect quote_named(priced, name).size() <= 78
  expect rank(priced, Filters {})[0].cost().units <= most_cost * 100
}

// A digest of each type's price, and of which copies are on which machine in which zone.
fn fingerprint(workload: Workload) -> Text {
  var written = ""
  for quote in quotes_for(workload, machine_types) {
    written.add("\n{quote.size()} {quote.name()} {quote.cost()}")
    for machine in quote.fleet.machines {
      written.add(" {machine.zone}:{machine.residents.map(it => "{it}").join(",")}")
    }
  }

  codec.hex(sha256.sha256(written)[..4])
}

// There's a digest for each of one to four zones. The rules allow many packings, so only this
// notices a change to the search that moves a copy or a price. Record new ones only if that was
// meant.
test "no price or packing changes by accident, on four recorded lists without spares" {
  set_time_limit(2m)
  (services, recorded) = each(
    (Example.messaging.workload().services, "74baad61 fe4e4b3c 9a7d4ecb 1e693588"),
    (Example.video.workload().services, "fac0a16c d79e0a51 b543be8b df971855"),
    (chat_services(), "b2446975 3e15b165 cc45995f b8640a6d"),
    (List.filled_by(3, id => service(id, 1.5, 3, 7 + id)), "f3b341f6 c59d87fa 4c3316ca 86f3e5e4"),
  )
  zone_counts: List<ZoneCount> = [1, 2, 3, 4]
  expect zone_counts.map(zones => fingerprint(workload_in(zones, services))).join(" ") == recorded
}

test "each zone that runs a copy has one spare, which is paid for" (
  sketches: List<Sketch>,
  zones: ZoneCount,
) {
  set_time_limit(2m)
  workload = workload_in(zones, services_from(sketches, 4), keeps_spares: true)
  for quote in quotes_for(workload, machine_types) {
    in_use = Set.of(quote.fleet.machines.map(machine => Int(machine.zone)))
    expect quote.fleet.spares.size == in_use.size and Set.of(quote.fleet.spares) == in_use
    expect quote.cost()
      == quote.machine_type().monthly_price * (quote.fleet.machines.size + in_use.size)
  }
}

test "no fleet costs more than adding spares by hand to the one that's found without them" (
  sketches: List<Sketch>,
  zones: ZoneCount,
) {
  set_time_limit(2m)
  workload = workload_in(zones, services_from(sketches, 6))
  spared = quotes_for(with_spares(workload), machine_types)
  for at, plain in quotes_for(workload, machine_types) {
    in_use = Set.of(plain.fleet.machines.map(machine => machine.zone))
    expect spared[at].name() == plain.name() and spared[at].survives == plain.survives
    expect spared[at].size() <= plain.size() + in_use.size
  }
}
