import random { Rng }
import ./catalog { machine_types }
import ./examples { Example }
import ./fleet { Machine }
import ./helpers { Sketch, job_for, service, services_from, with_spares }
import ./workload { Amount, Service, ServiceId, ZoneCount }

// These check the rules again from the spec's words, and share no code with the packer.
fn is_legal(job: Job, residents: [Size]) -> Bool {
  copies = residents.map(at => job.workload.services[at])
  for i, a in copies {
    for b in copies[..i] {
      is_barred = if a.id == b.id { a.is_spread } else { a.avoids.has(b.id) or b.avoids.has(a.id) }
      if is_barred { return false }
    }
  }

  cpu = job.workload.reserved_cpu.units + copies.sum(it => it.cpu.units)
  memory = job.workload.reserved_memory.units + copies.sum(it => it.memory.units)
  cpu <= job.machine_type.vcpus * 100 and memory <= job.machine_type.gib * 100
}

fn every_copy(job: Job) -> List<Size> {
  var copies = List<Size>()
  for at, service in job.workload.services { copies.grow_by(service.copies, at) }
  copies
}

fn is_good(fleet: Fleet) -> Bool {
  fleet.machines.flat_map(machine => machine.residents).sorted() == every_copy(fleet.job)
    and fleet.machines.all(it => not it.residents.is_empty() and is_legal(fleet.job, it.residents))
}

// Tries every way to put the copies on at most `budget` machines, counting their spares.
fn can_fit(job: Job, copies: [Size], machines: List<Machine>, budget: Int) -> Bool {
  spares = if job.workload.keeps_spares { Set.of(machines.map(it => it.zone)).size } else { 0 }
  if machines.size + spares > budget { return false }
  next = copies.first() else return true
  wanted = job.workload.services[next]
  limit = max(wanted.copies - wanted.minimum, wanted.copies.ceil_div(job.zones()))
  for zone in 0..job.zones() {
    if machines.filter(it => it.zone == zone).sum(it => it.copies_of(next)) == limit { continue }
    var choices = copy machines
    if machines.size < budget { choices.push(Machine { zone, residents: [] }) }
    for at, machine in choices {
      if machine.zone != zone { continue }
      var tried = if at < machines.size { copy machines } else { copy choices }
      tried[at].residents.push(next)
      if is_legal(job, tried[at].residents) and can_fit(job, copies[1..], tried, budget) {
        return true
      }
    }
  }

  false
}

test "any workload is packed by the rules" (
  sketches: List<Sketch>,
  zones: ZoneCount,
  keeps_spares: Bool,
) {
  var job = job_for(services_from(sketches, 6), 6, 16, zones)
  job.workload.keeps_spares = keeps_spares
  fleet = pack(job)
  expect is_good(fleet)
  expect fleet.machines.size >= floor_of(job).machines
  expect fleet.spares.size >= floor_of(job).spares
}

test "up to seven copies get as few machines as trying every way does" (
  sketches: List<Sketch>,
  zones: ZoneCount,
) {
  var services = List<Service>()
  for candidate in services_from(sketches, 4) {
    if services.sum(it => it.copies) + candidate.copies <= 7 { services.push(candidate) }
  }

  if services.is_empty() { return }
  var job = job_for(services, 4, 10, zones)
  for keeps_spares in [false, true] {
    job.workload.keeps_spares = keeps_spares
    expect not can_fit(job, every_copy(job), [], pack(job).size() - 1)
  }
}

test "trying every way finds a packing that's known to be there" {
  job = job_for([service(0, 3, 1, 2, minimum: 1), service(1, 1, 7, 2)], 4, 8)
  expect can_fit(job, every_copy(job), [], 2) and not can_fit(job, every_copy(job), [], 1)
  spared = Job { ..job, workload: with_spares(job.workload) }
  expect can_fit(spared, every_copy(job), [], 4) and not can_fit(spared, every_copy(job), [], 3)
}

// By hand, a zone's first machines each take one copy of every small service, and as many large
// copies as then fit. The large copies that are left fill machines of their own.
test "many large services, and a few small ones that are spread, pack as well as by hand" {
  set_time_limit(2m)
  (large, small, vcpus) = (each(5, 11, 17), each(1, 3), each(8, 16))
  (zones, share) = each((2, 25), (3, 11), (3, 20), (4, 15))
  (cpu, copies) = (each(100, 150), zones * share)
  services = List.filled_by(large + small, id => if id < large {
    service(id, Amount.units(cpu), 3, copies, minimum: copies - share)
  } else {
    service(id, 0.5, 1, copies, minimum: copies - share, is_spread: true)
  })

  left = max(0, large - (vcpus * 100 - small * 50) / cpu) * share
  by_hand = zones * (share + left.ceil_div(vcpus * 100 / cpu))
  fleet = pack(job_for(services, vcpus, 4 * vcpus, zones))
  expect is_good(fleet) and fleet.machines.size <= by_hand
}

// Fills a few machines at random, and repeats them in every zone. Returns a job that has just
// those copies, and the number of machines that they're known to fit.
fn packed_by_hand(edit rng: Rng) -> (Job, Int) {
  zones = 2 + rng.below(2)
  var services = List<Service>()
  for id in 0..6 + rng.below(7) {
    (cpu, memory) = (Amount.units(50 + 50 * rng.below(8)), Amount.units(100 + 100 * rng.below(8)))
    avoids: List<ServiceId> = if id > 0 and rng.chance(0.25) { [rng.below(id)] } else { [] }
    services.push(service(id, cpu, memory, 1, is_spread: rng.chance(0.2), avoids: avoids))
  }

  job = job_for(services, 16, 32, zones)
  var in_zone = List<Size>(), machines = 0
  for _ in 0..3 {
    var residents = List<Size>()
    for _ in 0..50 {
      residents.push(rng.below(services.size))
      if not is_legal(job, residents) { _ = residents.pop() }
    }

    for _ in 0..1 + rng.below(3) {
      more = in_zone + residents
      if more.any(at => more.count(it => it == at) * zones > 60) { break }
      (in_zone, machines) = (more, machines + zones)
    }
  }

  wanted = services.filter_map(it => {
    share = in_zone.count(at => at == it.id)
    if share == 0 { return none }
    Service { ..it, copies: share * zones, minimum: share * (zones - 1) }
  })

  (job_for(wanted, 16, 32, zones), machines)
}

// The search can't always match a packing that has no room to spare, so this counts its misses.
test "49 in 50 lists that are known to fit some machines get no more than those" {
  set_time_limit(2m)
  var rng = random.new(1), misses = 0
  for _ in 0..1000 {
    (job, by_hand) = packed_by_hand(edit rng)
    fleet = pack(job)
    expect is_good(fleet)
    if fleet.machines.size > by_hand { misses += 1 }
  }

  expect misses <= 20
}

test "a hungry copy is paired with a frugal one" {
  fleet = pack(job_for([service(0, 3, 1, 6), service(1, 1, 7, 6)], 4, 8))
  expect fleet.machines.size == 6
  expect fleet.machines.all(machine => machine.residents.sorted() == [0, 1])
}

test "a machine is started in the zone that can take all that's left" {
  services = [service(0, 2, 3.5, 4, minimum: 2), service(1, 0.5, 2.25, 2, is_spread: true)]
  expect pack(job_for(services, 4, 10, zones: 2)).machines.size == 3
}

test "a machine can move to a zone that the first packing left empty" {
  services = [
    service(0, 1.5, 2.25, 2, minimum: 1),
    service(1, 1, 1, 2, minimum: 1),
    service(2, 2, 1, 2, minimum: 1),
  ]
  expect pack(job_for(services, 4, 10)).machines.size == 3
}

// The proofs cover any values. This shows that the built code copes with their extremes too.
test "the smallest and the largest needs are packed by the rules" {
  set_time_limit(2m)
  (cpu, memory) = each((1, 1), (6400, 102_400), (1, 102_400))
  services = List.filled_by(20, id => {
    service(id, Amount.units(cpu), Amount.units(memory), 60, minimum: 3 * id, is_spread: id == 19)
  })

  expect is_good(pack(job_for(services, 64, 1024, zones: each(1, 4))))
}

test "with spares, copies are spread over no more zones than pays" {
  // Each copy fills a machine, and a zone may hold as many as can be lost.
  (minimum, spares) = each((0, 1), (6, 2), (8, 3), (9, 4))
  var job = job_for([service(0, 1, 1, 12, minimum: minimum)], 1, 1, zones: 4)
  job.workload.keeps_spares = true
  fleet = pack(job)
  expect (fleet.machines.size, fleet.spares.size) == (12, spares)
}

test "no services need no machines" { expect pack(job_for([], 4, 8)).machines.is_empty() }

test "the examples are packed by the rules on every type that can hold them" {
  set_time_limit(2m)
  workload = each(Example.messaging, Example.video).workload()
  for machine_type in machine_types {
    job = Job { workload: copy workload, machine_type }
    if job.is_possible() { expect is_good(pack(job)) }
  }
}

test "the largest workload is packed by the rules" {
  set_time_limit(2m)
  services = List.filled_by(20, id => service(id, 0.75, 2.5, 60, minimum: 40, is_spread: id < 3))
  expect is_good(pack(job_for(services, 16, 64)))
}
