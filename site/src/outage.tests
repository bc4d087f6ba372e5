import ./helpers { Sketch, job_for, service, services_from }
import ./packer { pack }

test "five copies in three zones keep three, but not four" {
  expect survives(pack(job_for([service(0, 1, 1, 5, minimum: 3)], 8, 8)))
  fleet = pack(job_for([service(0, 1, 1, 5, minimum: 4)], 8, 8))
  expect not survives(fleet)
  expect [0, 1, 2].map(lost => copies_left(fleet, 0, lost)).sorted() == [3, 3, 4]
  expect [0, 1, 2].map(lost => casualties(fleet, lost).size).sorted() == [0, 1, 1]
}

test "a type that's sold in one zone survives only if nothing has a minimum" {
  minimum = each(0, 1)
  var job = job_for([service(0, 1, 1, 9, minimum: minimum)], 8, 8)
  job.machine_type.zones = 1
  expect survives(pack(job)) == (minimum == 0)
}

test "a fleet survives just when every service can" (sketches: List<Sketch>, zones: ZoneCount) {
  services = services_from(sketches, 5)
  fleet = pack(job_for(services, 6, 16, zones))
  expect survives(fleet) == services.all(it => can_survive(it, zones))
}

test "the advice on copies is the least that works" {
  expect [1, 2, 3, 4].map(zones => copies_to_survive(5, zones)) == [none, 10, 8, 7]
}

test "a fleet uses the team's zones or its type's, whichever are fewer" {
  (team, sold, used) = each((2, 4, 2), (4, 3, 3), (3, 3, 3))
  var job = job_for([service(0, 1, 1, 12, minimum: 12)], 64, 64, zones: team)
  job.machine_type.zones = sold
  expect pack(job).machines.map(machine => Int(machine.zone)).sorted()
    == List.filled_by(used, zone => zone)
}
