import ./helpers { job_for, service }

test "a machine can be filled to the brim in either resource, and no further" {
  var draft = Draft(job_for([service(0, 2, 0.5, 9), service(1, 0.01, 4, 9)], 4, 8))
  expect draft.start_machine(0, 0) and draft.add_copy(0)
  expect not draft.add_copy(1)
  expect draft.start_machine(1, 0) and draft.add_copy(1)
  expect not draft.add_copy(0)
}

test "the system's share isn't given to copies" {
  var job = job_for([service(0, 2, 1, 2), service(1, 1, 8, 1)], 4, 8)
  (job.workload.reserved_cpu, job.workload.reserved_memory) = (0.01, 0.01)
  var draft = Draft(job)
  expect not draft.start_machine(1, 0)
  expect draft.start_machine(0, 0) and not draft.add_copy(0)
}

test "copies that must stay apart are refused, whichever comes first" {
  first = each(0, 1)
  services = [service(0, 1, 1, 2, is_spread: true, avoids: [1]), service(1, 1, 1, 2)]
  var draft = Draft(job_for(services, 64, 64))
  expect draft.start_machine(first, 0)
  expect not draft.add_copy(0)
  expect draft.add_copy(1) == (first == 1)
}

test "a zone takes no more copies than the service can afford to lose" {
  var draft = Draft(job_for([service(0, 1, 1, 5, minimum: 3)], 64, 64))
  expect draft.start_machine(0, 2) and draft.add_copy(0)
  expect not draft.add_copy(0) and not draft.start_machine(0, 2)
  expect draft.start_machine(0, 1)
}

test "a copy can't be placed twice" {
  var draft = Draft(job_for([service(0, 1, 1, 2)], 1, 1))
  expect draft.start_machine(0, 1) and not draft.is_complete()
  expect draft.start_machine(0, 2)
  expect draft.is_complete() and not draft.start_machine(0, 0)
  expect draft.machines.map(machine => machine.zone) == [1, 2]
  expect draft.finish().monthly_cost() == 20
}
