import random
import ./helpers { job_for, service, with_spares }
import ./workload { Service, ServiceId }

test "the resource that runs out first sets the floor" {
  expect floor_of(job_for([service(0, 1, 3, 6)], 4, 8)) == Floor { machines: 3, limit: :memory }
  expect floor_of(job_for([service(0, 1, 1, 9)], 4, 8)) == Floor { machines: 3, limit: :cpu }
}

test "copies that take just over half a machine need one each" {
  expect floor_of(job_for([service(0, 1, 5, 8)], 4, 8)) == Floor { machines: 8, limit: :size }
}

test "a service that may lose only a third needs three machines, however big they are" {
  job = job_for([service(0, 1, 1, 6, minimum: 4)], 64, 64)
  expect floor_of(job) == Floor { machines: 3, limit: :zones }
}

test "services that stay apart add up" {
  spread = service(0, 1, 1, 4, is_spread: true)
  expect floor_of(job_for([spread], 64, 64)) == Floor { machines: 4, limit: :apart }
  rival = service(1, 1, 1, 2, minimum: 1, avoids: [0])
  expect floor_of(job_for([spread, rival], 64, 64)) == Floor { machines: 6, limit: :apart }
}

// Each service's copies are spread, and so small that only keeping apart matters.
test "the floor is that of the rivals who take the most machines, as trying every group shows" (
  seed: u32,
) {
  var rng = random.new(seed), services = List<Service>()
  (count, chance) = (1 + rng.below(10), rng.float())
  for id in 0..count {
    var avoids = List<ServiceId>()
    for other in 0..count {
      if rng.chance(chance) { avoids.push(other) }
    }

    services.push(service(id, 0.01, 0.01, 2 + rng.below(9), is_spread: true, avoids: avoids))
  }

  var most = 0
  for chosen in 0..(1 << count) {
    group = services.filter(it => (chosen >> it.id) & 1 == 1)
    if group.all(a => group.all(b => a.id == b.id or a.avoids.has(b.id) or b.avoids.has(a.id))) {
      most = max(most, group.sum(it => it.copies))
    }
  }

  expect floor_of(job_for(services, 64, 64)) == Floor { machines: most, limit: :apart }
}

// Each service may share with just one other, so there are 1,024 groups of ten to choose from.
test "the right group is found in a full list that has many" {
  services = List.filled_by(20, id => {
    avoids = List.filled_by(id, other => ServiceId(other)).filter(other => other != id - 10)
    service(id, 0.01, 0.01, if id % 3 == 0 { 60 } else { 50 }, is_spread: true, avoids: avoids)
  })

  expect floor_of(job_for(services, 64, 64)) == Floor { machines: 7 * 60 + 3 * 50, limit: :apart }
}

test "room that no copy is small enough to use doesn't count" {
  expect floor_of(job_for([service(0, 2, 1, 4), service(1, 4, 1, 3)], 5, 64))
    == Floor { machines: 5, limit: :cpu }
}

test "a spare is counted for each zone that the copies can't do without" {
  (minimum, spares) = each((0, 1), (3, 2), (4, 3), (6, 3))
  var job = job_for([service(0, 1, 5, 6, minimum: minimum), service(1, 1, 1, 1)], 4, 8, zones: 4)
  job.workload = with_spares(job.workload)
  expect floor_of(job) == Floor { machines: 6, limit: :size, spares }
}
