import ./helpers { job_for, service }
import ./placing { place_copies }

fn with_one_bin(job: Job, zone: Size = 0) -> Layout {
  var layout = Layout(job)
  _ = layout.open_bin(zone)
  layout
}

// Adds a copy to the newest bin, or returns false if a rule forbids that.
fn try_to_add(edit layout: Layout, kind: Size) -> Bool {
  at = layout.bins.size - 1
  if not layout.can_add(at, kind) { return false }
  layout.add(at, kind, 1)
  true
}

test "a machine can be filled to the brim in either resource, and no further" {
  var layout = with_one_bin(job_for([service(0, 2, 0.5, 9), service(1, 0.01, 4, 9)], 4, 8))
  expect try_to_add(edit layout, 0) and try_to_add(edit layout, 0)
  expect not try_to_add(edit layout, 1)
  _ = layout.open_bin(0)
  expect try_to_add(edit layout, 1) and try_to_add(edit layout, 1)
  expect not try_to_add(edit layout, 0)
}

test "the system's share isn't given to copies" {
  var job = job_for([service(0, 2, 1, 2)], 4, 8)
  (job.workload.reserved_cpu, job.workload.reserved_memory) = (0.01, 0.01)
  expect not job.can_hold(service(1, 1, 8, 1))
  var layout = with_one_bin(job)
  expect try_to_add(edit layout, 0) and not try_to_add(edit layout, 0)
}

test "copies that must stay apart are refused, whichever comes first" {
  first = each(0, 1)
  services = [service(0, 1, 1, 2, is_spread: true, avoids: [1]), service(1, 1, 1, 2)]
  var layout = with_one_bin(job_for(services, 64, 64))
  expect try_to_add(edit layout, first)
  expect not try_to_add(edit layout, 0)
  expect try_to_add(edit layout, 1) == (first == 1)
}

test "a zone takes no more copies than the service can afford to lose" {
  var layout = with_one_bin(job_for([service(0, 1, 1, 5, minimum: 3)], 64, 64), zone: 2)
  expect try_to_add(edit layout, 0) and try_to_add(edit layout, 0)
  expect not try_to_add(edit layout, 0)
  _ = layout.open_bin(2)
  expect not try_to_add(edit layout, 0)
  _ = layout.open_bin(1)
  expect try_to_add(edit layout, 0)
}

test "a copy can't be placed twice" {
  job = job_for([service(0, 1, 1, 2)], 1, 1)
  var layout = with_one_bin(job, zone: 1)
  expect try_to_add(edit layout, 0) and not layout.is_complete()
  _ = layout.open_bin(2)
  expect try_to_add(edit layout, 0) and layout.is_complete()
  fleet = place_copies(layout, job, [0])
  expect fleet.machines.map(machine => machine.zone) == [1, 2] and fleet.monthly_cost() == 20
  _ = layout.open_bin(0)
  expect not try_to_add(edit layout, 0)
}

test "the last of a full list has a bit of its own" {
  last = max_services - 1
  services = List.filled_by(
    max_services,
    id => service(id, 1, 1, 1, avoids: if id == 0 { [last] } else { [] }),
  )
  var layout = with_one_bin(job_for(services, 64, 64))
  expect try_to_add(edit layout, last)
  expect List.filled_by(last, kind => layout.can_add(0, kind))
    == List.filled_by(last, kind => kind > 0)
}

test "a bin that's put back, or given up, leaves no trace" {
  job = job_for([service(0, 1, 2, 6, minimum: 3, avoids: [1]), service(1, 2, 1, 2)], 4, 8)
  var layout = with_one_bin(job, zone: 1)
  expect try_to_add(edit layout, 0) and try_to_add(edit layout, 0)
  before = copy layout
  layout.add(0, 0, -2)
  expect try_to_add(edit layout, 1)
  layout.restore(0, before.bins[0])
  expect layout == before
  layout.drop_bin(0)
  expect layout == Layout(job)
}
