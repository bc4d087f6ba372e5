import ./catalog { Chip, machine_types }
import ./examples { Example }
import ./filters { FleetSize }
import ./helpers { Sketch, job_for, retyped, service, services_from, workload_in }
import ./samples { encoder_and_cache }
import ./workload { Pool, ZoneCount }

fn first_pool(suggestion: Suggestion) -> List<Text> {
  :split(workload) = suggestion else return []
  workload.in_pool(1).services.map(it => it.name).sorted()
}

test "the examples are cut where their pair is cheapest, in whichever order they're listed" {
  video = Example.video.workload()
  for workload in [video, Workload(retyped(video.services, [4, 3, 2, 1, 0]))] {
    expect first_pool(suggest(workload, machine_types, Filters {})) == ["Encoder", "Packager"]
  }

  expect first_pool(suggest(Example.messaging.workload(), machine_types, Filters {}))
    == ["Thumbnails"]
}

test "ratios are compared exactly, and equal ones are never parted" {
  // The first two differ by less than a billionth, and the last two not at all.
  workload = Workload([
    service(0, 1023.99, 1024, 1),
    service(1, 1023.98, 1023.99, 1),
    service(2, 0.1, 0.3, 1),
    service(3, 0.7, 2.1, 1),
  ])
  expect cuts_of(workload).map(cut => cut.services.map(it => Int(it.pool)))
    == [[1, 2, 2, 2], [1, 1, 2, 2], [1, 1, 1, 1]]
}

test "a split that's no cheaper than one type, or than the current pair, isn't suggested" {
  dearer = Workload([service(0, 1, 1, 3, minimum: 2), service(1, 0.5, 2, 3, minimum: 2)])
  uncut = Workload([service(0, 1, 2, 3, minimum: 2), service(1, 2, 4, 3, minimum: 2)])
  tied = Workload([service(0, 1, 1, 1), service(1, 1.5, 1, 1, avoids: [0])])
  expect [dearer, uncut, tied, encoder_and_cache()].map(
    it => suggest(it, machine_types, Filters {})
  ) == [:cannot_beat(150), :cannot_beat(288), :cannot_beat(70), :cannot_beat(777)]
}

test "a split is suggested if it gives a price where there was none" {
  var workload = encoder_and_cache()
  workload.use_one_pool()
  expect suggest(workload, machine_types, Filters { budget: 777 }) == :split(encoder_and_cache())
  expect suggest(workload, machine_types, Filters { budget: 776 }) == :nothing_passes
}

test "of cuts that cost the same, fewer machines win, and then fewer services in pool 1" {
  // Service 1 rides free with either of the others.
  job = job_for([service(0, 7, 1, 1), service(1, 1, 1, 1), service(2, 1, 7, 1)], 8, 2)
  types = [job.machine_type, MachineType { ..job.machine_type, name: "Tall", vcpus: 2, gib: 8 }]
  expect first_pool(suggest(job.workload, types, Filters {})) == ["service 0"]

  // Here it takes a second small machine in pool 2, or a wide one at twice the price in pool 1.
  tight = job_for([service(0, 8, 1, 1), service(1, 2, 2, 1), service(2, 1, 8, 1)], 8, 1)
  wide = MachineType { ..tight.machine_type, name: "Wide", vcpus: 10, gib: 3, monthly_price: 20 }
  expect first_pool(suggest(tight.workload, [tight.machine_type, types[1], wide], Filters {}))
    == ["service 0", "service 1"]
}

// A slow model of `suggest`, which sorts the ratios, prices each cut between two that differ, and
// takes the best. These small ratios divide exactly once they're scaled.
fn by_hand(workload: Workload, filters: Filters) -> Suggestion {
  ratios = workload.services.map(it => it.memory.units * 6000 / it.cpu.units)
  order = ratios.sorted()
  var found = List<(Int, Int, Int, Workload)>()
  for count in 1..max(1, order.size) {
    if order[count - 1] == order[count] { continue }
    var services = copy workload.services
    for at, edit it in services {
      it.pool = if ratios[at] < order[count] { 1 } else { 2 }
    }

    cut = workload_in(workload.zones, services, keeps_spares: workload.keeps_spares)
    for pair in best_pairs(pairs_for(cut, machine_types), filters) {
      found.push((pair.cost().units, pair.size(), count, cut))
    }
  }

  found.sort_by(it => (it.0, it.1, it.2))
  prices = rank(quotes_for(workload, machine_types), filters).map(it => it.cost().units)
    + best_pairs(pairs_for(workload, machine_types), filters).map(it => it.cost().units)
  if found.first() is some(best) and prices.all(it => it > best.0) { return :split(best.3) }
  :cannot_beat(Usd.units(prices.min() else return :nothing_passes))
}

type Limit = Int where 1 <= it <= 12

test "the suggestion is the one that trying each cut by hand gives, in any order" (
  first: Sketch,
  others: List<(Sketch, Pool)>,
  zones: ZoneCount,
  keeps_spares: Bool,
  must_survive: Bool,
  chip: Chip?,
  most: Limit?,
) {
  set_time_limit(3m)
  var services = services_from([first] + others.map(it => it.0), 5)
  for at in 1..services.size { services[at].pool = others[at - 1].1 }
  filters = Filters { must_survive, chip, most_machines: FleetSize.of(most else 0) }
  workload = workload_in(zones, services, keeps_spares: keeps_spares)
  suggestion = suggest(workload, machine_types, filters)
  expect suggestion == by_hand(workload, filters)
  reversed = retyped(services, List.filled_by(services.size, at => at).reversed())
  expect first_pool(
    suggest(workload_in(zones, reversed, keeps_spares: keeps_spares), machine_types, filters)
  ) == first_pool(suggestion)
}
