import ./helpers { job_for, service }

fn with_one_bin(job: Job, zone: Size = 0) -> Layout {
  var layout = Layout(job)
  _ = layout.open_bin(zone)
  layout
}

// Adds a copy to the newest bin, or returns false if a rule forbids that.
fn try_to_add(edit layout: Layout, kind: Size) -> Bool {
  at = layout.bins.size - 1
  if not layout.can_add(at, kind) { return false }
  layout.add(at, kind, 1)
  true
}

test "the last of a full list has a bit of its own" {
  last = max_services - 1
  services = List.filled_by(
    max_services,
    id => service(id, 1, 1, 1, avoids: if id == 0 { [last] } else { [] }),
  )
  var layout = with_one_bin(job_for(services, 64, 64))
  expect try_to_add(edit layout, last)
  expect List.filled_by(last, kind => layout.can_add(0, kind))
    == List.filled_by(last, kind => kind > 0)
}

test "a bin that's put back, or given up, leaves no trace" {
  job = job_for([service(0, 1, 2, 6, minimum: 3, avoids: [1]), service(1, 2, 1, 2)], 4, 8)
  var layout = with_one_bin(job, zone: 1)
  expect try_to_add(edit layout, 0) and try_to_add(edit layout, 0)
  before = copy layout
  layout.add(0, 0, -2)
  expect try_to_add(edit layout, 1)
  layout.restore(0, before.bins[0])
  expect layout == before
  layout.drop_bin(0)
  expect layout == Layout(job)
}
