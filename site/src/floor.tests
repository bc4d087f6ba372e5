import ./helpers { job_for, service, with_spares }

test "the resource that runs out first sets the floor" {
  expect floor_of(job_for([service(0, 1, 3, 6)], 4, 8)) == Floor { machines: 3, limit: :memory }
  expect floor_of(job_for([service(0, 1, 1, 9)], 4, 8)) == Floor { machines: 3, limit: :cpu }
}

test "copies that take just over half a machine need one each" {
  expect floor_of(job_for([service(0, 1, 5, 8)], 4, 8)) == Floor { machines: 8, limit: :size }
}

test "a service that may lose only a third needs three machines, however big they are" {
  job = job_for([service(0, 1, 1, 6, minimum: 4)], 64, 64)
  expect floor_of(job) == Floor { machines: 3, limit: :zones }
}

test "services that stay apart add up" {
  spread = service(0, 1, 1, 4, is_spread: true)
  expect floor_of(job_for([spread], 64, 64)) == Floor { machines: 4, limit: :apart }
  rival = service(1, 1, 1, 2, minimum: 1, avoids: [0])
  expect floor_of(job_for([spread, rival], 64, 64)) == Floor { machines: 6, limit: :apart }
}

test "room that no copy is small enough to use doesn't count" {
  expect floor_of(job_for([service(0, 2, 1, 4), service(1, 4, 1, 3)], 5, 64))
    == Floor { machines: 5, limit: :cpu }
}

test "a spare is counted for each zone that the copies can't do without" {
  (minimum, spares) = each((0, 1), (3, 2), (4, 3), (6, 3))
  var job = job_for([service(0, 1, 5, 6, minimum: minimum), service(1, 1, 1, 1)], 4, 8, zones: 4)
  job.workload = with_spares(job.workload)
  expect floor_of(job) == Floor { machines: 6, limit: :size, spares }
}
