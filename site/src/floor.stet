// Arithmetic that says how few machines a fleet could possibly have, and why.
import ./bits { bit, has_bit, rival_bits }
import ./counting { loads_come_in_grains }
import ./fleet { Fleet, Job, Machine, is_sound, places_each_copy_once, spares_for, zone_limit }
import ./holding {
  holders, holders_among, rivals_need_their_own, size_needs_holders, spread_needs_holders,
  zones_need_holders, zones_need_spares,
}
import ./outage { is_surviving_packing, survivors_keep_zone_limits }
import ./workload {
  Resource, max_copies, max_services, most_needed, must_stay_apart, services_are_few,
}

pub table Limit | label: Str {
  memory        | "memory"
  cpu           | "processors"
  size          | "large copies"
  zones         | "zones"
  apart         | "keeping apart"
}

// `machines` and its `limit` leave spares out.
pub data Floor { machines: Int, limit: Limit, spares: Int = 0 }

// The fewest machines that could be rented, spares and all.
pub fn Floor.size(self) -> Int { @machines + @spares }

// No fleet for this job has fewer than `count` machines, before its spares.
pub spec fn takes_at_least(job: Job, count: Int) -> Bool {
  every fleet: Fleet {
    if identical(fleet.job, job) { count <= fleet.machines.size }
  }
}

// No packing that survives losing a zone has fewer than `count` machines, however it's spread.
pub spec fn survival_takes_at_least(job: Job, count: Int) -> Bool {
  every machines: List<Machine> {
    if is_surviving_packing(machines, job) { count <= machines.size }
  }
}

// No fleet for this job has fewer than `count` spares.
pub spec fn spares_at_least(job: Job, count: Int) -> Bool {
  every fleet: Fleet {
    if identical(fleet.job, job) { count <= fleet.spares.size }
  }
}

// Nor has any packing that survives losing a zone.
pub spec fn survival_spares_at_least(job: Job, count: Int) -> Bool {
  every machines: List<Machine> {
    if is_surviving_packing(machines, job) { count <= spares_for(machines, job) }
  }
}

pub proof fn floor_binds_survivors(job: Job, floor: Floor) {
  require takes_at_least(job, floor.machines) and spares_at_least(job, floor.spares)
  claim survival_takes_at_least(job, floor.machines) and survival_spares_at_least(job, floor.spares)

  prove every machines: List<Machine> {
    if is_surviving_packing(machines, job) {
      floor.machines <= machines.size and floor.spares <= spares_for(machines, job)
    }
  } by {
    // Such a packing is a Fleet too.
    survivors_keep_zone_limits(machines, job)
    prove floor.machines <= Fleet(job, machines).machines.size
  }
}

// In one zone there's nothing to spread, so a floor holds of every packing that keeps rules 1
// and 2.
pub proof fn floor_binds_all_in_one_zone(job: Job, floor: Floor, machines: List<Machine>) {
  require job.zones() == 1
  require takes_at_least(job, floor.machines) and spares_at_least(job, floor.spares)
  require (every machine in machines { is_sound(machine, job) })
    and places_each_copy_once(machines, job)
  claim floor.machines <= machines.size and floor.spares <= spares_for(machines, job)

  // Such a packing is a Fleet too.
  prove floor.machines <= Fleet(job, machines).machines.size
}

// No fleet for this job has fewer than `count` machines with a copy of the service.
spec fn is_held_by_at_least(job: Job, at: Int, count: Int) -> Bool {
  every fleet: Fleet {
    if identical(fleet.job, job) { count <= holders(fleet.machines, at) }
  }
}

// The machines that it takes to hold `total`, if each holds `share`.
fn machines_for(total: Int, share: Int) -> Int {
  proved require 0 < share <= most_needed and 0 <= total <= most_needed
  claim 0 <= result <= total
  claim every count: Int {
    if total <= share * count { result <= count }
  }

  (total + share - 1) / share
}

// Needs tend to be round numbers. These are the usual ones, in hundredths and largest first.
const grains: List<Int> = [800, 400, 200, 100, 50, 25, 10]

// An amount that every copy's need is a multiple of.
fn grain_of(job: Job, resource: Resource) -> Int {
  claim result > 0
  claim every service in job.workload.services { service.need(resource) % result == 0 }

  for grain in grains {
    if job.workload.services.all(service => service.need(resource) % grain == 0) { return grain }
  }

  1
}

// Copies that come in halves of a vCPU can use only 3.5 of a machine's 3.75.
fn floor_by_total(job: Job, resource: Resource) -> Int {
  proved require job.is_possible() and not job.workload.services.is_empty()
  claim takes_at_least(job, result)
  claim job.workload.need(resource) <= result * job.room(resource)
  claim never panics

  grain = grain_of(job, resource)
  count = machines_for(job.workload.need(resource), job.room(resource) / grain * grain)
  prove every fleet: Fleet {
    if identical(fleet.job, job) { count <= fleet.machines.size }
  } by {
    loads_come_in_grains(fleet, resource, grain)
  }

  count
}

fn floor_by_size(job: Job, at: Size, resource: Resource) -> Int {
  proved require job.is_possible() and at < job.workload.services.size
  claim is_held_by_at_least(job, at, result)

  service = job.workload.services[at]
  count = machines_for(service.copies, job.room(resource) / service.need(resource))
  prove every fleet: Fleet {
    if identical(fleet.job, job) { count <= holders(fleet.machines, at) }
  } by {
    size_needs_holders(fleet, at, resource)
  }

  count
}

fn floor_by_zones(job: Job, at: Size) -> Int {
  proved require job.is_possible() and at < job.workload.services.size
  claim is_held_by_at_least(job, at, result)
  claim if job.workload.keeps_spares { spares_at_least(job, result) }

  service = job.workload.services[at]
  count = machines_for(service.copies, zone_limit(service, job.zones()))
  prove every fleet: Fleet {
    if identical(fleet.job, job) { count <= holders(fleet.machines, at) }
  } by {
    zones_need_holders(fleet, at)
  }

  prove every fleet: Fleet {
    if identical(fleet.job, job) and job.workload.keeps_spares { count <= fleet.spares.size }
  } by {
    zones_need_spares(fleet, at)
  }

  count
}

fn floor_by_spread(job: Job, at: Size) -> Int {
  proved require job.is_possible() and at < job.workload.services.size
  claim is_held_by_at_least(job, at, result)

  service = job.workload.services[at]
  if not service.is_spread { return 0 }
  prove every fleet: Fleet {
    if identical(fleet.job, job) { service.copies <= holders(fleet.machines, at) }
  } by {
    spread_needs_holders(fleet, at)
  }

  service.copies
}

fn floor_alone(job: Job, at: Size) -> Int {
  proved require job.is_possible() and at < job.workload.services.size
  claim is_held_by_at_least(job, at, result) and 0 <= result <= max_copies

  by_size = max(floor_by_size(job, at, :cpu), floor_by_size(job, at, :memory))
  max(by_size, max(floor_by_zones(job, at), floor_by_spread(job, at)))
}

// Whether the services at these positions all stay apart from each other.
spec fn is_rival_group(job: Job, group: Set<Int>) -> Bool {
  every a, service in job.workload.services {
    every b, other in job.workload.services {
      a == b or not group.has(a) or not group.has(b) or must_stay_apart(service, other)
    }
  }
}

// The machines that the group's services each take alone, for those that come before `end`.
spec fn machines_of(job: Job, group: Set<Int>, end: Int) -> Int {
  require job.is_possible() and 0 <= end <= job.workload.services.size

  range_list(0, end).sum(at => if group.has(at) { floor_alone(job, at) } else { 0 })
}

// Whether `count` has room for the machines of each service, in every such group.
pub spec fn counts_every_group(job: Job, count: Int) -> Bool {
  require job.is_possible()

  every group: Set<Int> {
    if is_rival_group(job, group) { machines_of(job, group, job.workload.services.size) <= count }
  }
}

// Groups of rivals, from the services before some position. A key has the later services that could
// still join a group, and its value is the most machines that such a group takes. There are few
// groups near the start of the list and few keys near its end, so it has about 1,000 entries at
// most.
type Groups = Map<u32, Int>

// Every fleet has that many machines, besides those of the services that could still join.
spec fn is_never_too_high(groups: Groups, job: Job, end: Int) -> Bool {
  every open, machines in groups {
    0 <= machines <= end * max_copies and every fleet: Fleet {
      if identical(fleet.job, job) {
        machines + holders_among(fleet.machines, open) <= fleet.machines.size
      }
    }
  }
}

// Some entry takes as many machines as the group does so far, and the rest of it could still join.
spec fn leads_to(groups: Groups, group: Set<Int>, job: Job, end: Int) -> Bool {
  require job.is_possible() and 0 <= end <= job.workload.services.size

  any open, machines in groups {
    machines_of(job, group, end) <= machines
      and every at in end..job.workload.services.size { not group.has(at) or has_bit(open, at) }
  }
}

spec fn has_at_least(groups: Groups, open: u32, machines: Int) -> Bool {
  groups.get(open) is some(most) and machines <= most
}

fn keep_most(edit groups: Groups, open: u32, machines: Int) {
  if groups.get(open) is not some(most) or most < machines { groups[open] = machines }
}

// Each group goes on without this service, and with it too if it could join.
fn with_next(groups: Groups, job: Job, at: Size) -> Groups {
  proved require job.is_possible() and at < job.workload.services.size <= max_services
  proved require is_never_too_high(groups, job, at)
  claim is_never_too_high(result, job, at + 1) and (groups.is_empty() or not result.is_empty())
  claim every group: Set<Int> {
    if is_rival_group(job, group) and leads_to(groups, group, job, at) {
      leads_to(result, group, job, at + 1)
    }
  }

  claim never panics

  (own, rivals) = (floor_alone(job, at), rival_bits(job.workload.services, at))
  var next = Groups()
  for open, machines in groups {
    invariant is_never_too_high(next, job, at + 1)
    invariant every it, count in groups {
      _rest.has(it)
        or (has_at_least(next, it & ~bit(at), count)
          and (not has_bit(it, at) or has_at_least(next, it & ~bit(at) & rivals, count + own)))
    }

    later = open & ~bit(at)
    prove every fleet: Fleet {
      holders_among(fleet.machines, later) <= holders_among(fleet.machines, open)
    }

    keep_most(edit next, later, machines)
    if (open & bit(at)) == 0 { continue }
    prove every fleet: Fleet {
      if identical(fleet.job, job) {
        own + holders_among(fleet.machines, later & rivals) <= holders_among(fleet.machines, open)
      }
    } by {
      rivals_need_their_own(fleet, at, open, later & rivals)
    }

    keep_most(edit next, later & rivals, machines + own)
  }

  next
}

// Services that all stay apart from each other each need machines of their own.
fn floor_by_rivals(job: Job) -> Int {
  proved require job.is_possible()
  claim takes_at_least(job, result) and counts_every_group(job, result)
  claim never panics

  proof services_are_few(job.workload)
  var groups = Groups()
  groups[u32.max_value()] = 0
  for at in 0..job.workload.services.size {
    invariant is_never_too_high(groups, job, at) and not groups.is_empty()
    invariant every group: Set<Int> {
      if is_rival_group(job, group) { leads_to(groups, group, job, at) }
    }

    groups = with_next(groups, job, at)
  }

  groups.values().max() else never
}

// Whether `other` couldn't do with fewer machines either, and fills more of them than `blamed`.
spec fn is_misblamed(job: Job, machines: Int, blamed: Resource, other: Resource) -> Bool {
  job.workload.need(other) > (machines - 1) * job.room(other)
    and job.workload.need(other) * job.room(blamed) > job.workload.need(blamed) * job.room(other)
}

spec fn is_fairly_blamed(job: Job, floor: Floor) -> Bool {
  not (floor.limit == :memory and is_misblamed(job, floor.machines, :memory, :cpu))
    and not (floor.limit == :cpu and is_misblamed(job, floor.machines, :cpu, :memory))
}

// The resource that takes more machines, or if they take as many, the one that fills more of them.
fn floor_by_totals(job: Job) -> Floor {
  proved require job.is_possible() and not job.workload.services.is_empty()
  claim takes_at_least(job, result.machines) and is_fairly_blamed(job, result)
  claim never panics

  (cpu, memory) = (floor_by_total(job, :cpu), floor_by_total(job, :memory))
  is_cpu_fuller =
    job.workload.need(:cpu) * job.room(:memory) > job.workload.need(:memory) * job.room(:cpu)
  if cpu > memory or (cpu == memory and is_cpu_fuller) {
    return Floor { machines: cpu, limit: :cpu }
  }

  Floor { machines: memory, limit: :memory }
}

pub fn floor_of(job: Job) -> Floor {
  require job.is_possible()
  claim takes_at_least(job, result.machines) and is_fairly_blamed(job, result)
  claim spares_at_least(job, result.spares)
  claim counts_every_group(job, result.machines)
  claim never panics

  if job.workload.services.is_empty() { return Floor { machines: 0, limit: :memory } }
  var size = 0, zones = 0
  for at in 0..job.workload.services.size {
    size = max(size, max(floor_by_size(job, at, :cpu), floor_by_size(job, at, :memory)))
    zones = max(zones, floor_by_zones(job, at))
  }

  apart = floor_by_rivals(job)

  // When two limits ask for as many machines, the earlier one gets the blame.
  var tightest = floor_by_totals(job)
  if size > tightest.machines { tightest = Floor { machines: size, limit: :size } }
  if zones > tightest.machines { tightest = Floor { machines: zones, limit: :zones } }
  if apart > tightest.machines { tightest = Floor { machines: apart, limit: :apart } }

  // The copies have to run in this many zones, and each of those takes a spare.
  if job.workload.keeps_spares { tightest.spares = zones }
  tightest
}
