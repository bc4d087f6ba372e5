import ./catalog { machine_types }
import ./examples { Example }
import ./helpers { Sketch, job_for, service, services_from }
import ./workload { Service, Workload, ZoneCount }

// These check the rules again from the spec's words, and share no code with the packer.
fn is_legal(job: Job, residents: [Size]) -> Bool {
  copies = residents.map(at => job.workload.services[at])
  for i, a in copies {
    for b in copies[..i] {
      is_barred = if a.id == b.id { a.is_spread } else { a.avoids.has(b.id) or b.avoids.has(a.id) }
      if is_barred { return false }
    }
  }

  cpu = job.workload.reserved_cpu.units + copies.sum(it => it.cpu.units)
  memory = job.workload.reserved_memory.units + copies.sum(it => it.memory.units)
  cpu <= job.machine_type.vcpus * 100 and memory <= job.machine_type.gib * 100
}

fn every_copy(job: Job) -> List<Size> {
  var copies = List<Size>()
  for at, service in job.workload.services { copies.grow_by(service.copies, at) }
  copies
}

fn is_good(fleet: Fleet) -> Bool {
  fleet.machines.flat_map(machine => machine.residents).sorted() == every_copy(fleet.job)
    and fleet.machines.all(it => not it.residents.is_empty() and is_legal(fleet.job, it.residents))
}

// Tries every way to put the copies on at most `budget` machines.
fn can_fit(job: Job, copies: [Size], machines: List<Machine>, budget: Int) -> Bool {
  next = copies.first() else return true
  wanted = job.workload.services[next]
  limit = max(wanted.copies - wanted.minimum, wanted.copies.ceil_div(job.zones()))
  for zone in 0..job.zones() {
    if machines.filter(it => it.zone == zone).sum(it => it.copies_of(next)) == limit { continue }
    var choices = copy machines
    if machines.size < budget { choices.push(Machine { zone, residents: [] }) }
    for at, machine in choices {
      if machine.zone != zone { continue }
      var tried = if at < machines.size { copy machines } else { copy choices }
      tried[at].residents.push(next)
      if is_legal(job, tried[at].residents) and can_fit(job, copies[1..], tried, budget) {
        return true
      }
    }
  }

  false
}

test "any workload is packed by the rules" (sketches: List<Sketch>, zones: ZoneCount) {
  job = job_for(services_from(sketches, 6), 6, 16, zones)
  fleet = pack(job)
  expect is_good(fleet)
  expect fleet.machines.size >= floor_of(job).machines
}

test "up to seven copies get as few machines as trying every way does" (
  sketches: List<Sketch>,
  zones: ZoneCount,
) {
  var services = List<Service>()
  for candidate in services_from(sketches, 4) {
    if services.sum(it => it.copies) + candidate.copies <= 7 { services.push(candidate) }
  }

  if services.is_empty() { return }
  job = job_for(services, 4, 10, zones)
  expect not can_fit(job, every_copy(job), [], pack(job).machines.size - 1)
}

test "trying every way finds a packing that's known to be there" {
  job = job_for([service(0, 3, 1, 2, minimum: 1), service(1, 1, 7, 2)], 4, 8)
  expect can_fit(job, every_copy(job), [], 2) and not can_fit(job, every_copy(job), [], 1)
}

test "a hungry copy is paired with a frugal one" {
  fleet = pack(job_for([service(0, 3, 1, 6), service(1, 1, 7, 6)], 4, 8))
  expect fleet.machines.size == 6
  expect fleet.machines.all(machine => machine.residents.sorted() == [0, 1])
}

test "a machine is started in the zone that can take all that's left" {
  services = [service(0, 2, 3.5, 4, minimum: 2), service(1, 0.5, 2.25, 2, is_spread: true)]
  expect pack(job_for(services, 4, 10, zones: 2)).machines.size == 3
}

test "no services need no machines" { expect pack(job_for([], 4, 8)).machines.is_empty() }

test "the examples are packed by the rules on every type that can hold them" {
  set_time_limit(2m)
  workload = each(Example.messaging, Example.video).workload()
  for machine_type in machine_types {
    job = Job { workload: copy workload, machine_type }
    if job.is_possible() { expect is_good(pack(job)) }
  }
}

test "the largest workload is packed by the rules" {
  set_time_limit(2m)
  services = List.filled_by(20, id => service(id, 0.75, 2.5, 60, minimum: 40, is_spread: id < 3))
  expect is_good(pack(job_for(services, 16, 64)))
}
