// How many machines each limit takes by itself: a resource's total, large copies, the zones, and a
// service's own copies staying apart. rival_groups.stet has the figure for rivals.
import ./bounds { is_held_by_at_least, spares_at_least, takes_at_least }
import ./counting { loads_come_in_grains }
import ./fleet { Fleet, Job, zone_limit }
import ./holding {
  holders, size_needs_holders, spread_needs_holders, zones_need_holders, zones_need_spares,
}
import ./workload { Resource, max_copies, most_needed }

// How many shares it takes to hold `total`.
fn divide_up(total: Int, share: Int) -> Int {
  proved require 0 < share <= most_needed and 0 <= total <= most_needed
  claim 0 <= result <= total
  claim every count: Int {
    if total <= share * count { result <= count }
  }

  (total + share - 1) / share
}

// Needs tend to be round numbers. These are the usual ones, in hundredths and largest first.
const grains: List<Int> = [800, 400, 200, 100, 50, 25, 10]

// An amount that every copy's need is a multiple of.
fn grain_of(job: Job, resource: Resource) -> Int {
  claim result > 0
  claim every service in job.workload.services { service.need(resource) % result == 0 }

  for grain in grains {
    if job.workload.services.all(service => service.need(resource) % grain == 0) { return grain }
  }

  1
}

// The machines that it takes to hold all that the copies need of one resource. Copies that come in
// halves of a vCPU can use only 3.5 of a machine's 3.75.
pub fn machines_by_total(job: Job, resource: Resource) -> Int {
  proved require job.is_possible() and not job.workload.services.is_empty()
  claim takes_at_least(job, result)
  claim job.workload.need(resource) <= result * job.room(resource)
  claim never panics

  grain = grain_of(job, resource)
  count = divide_up(job.workload.need(resource), job.room(resource) / grain * grain)
  prove every fleet: Fleet {
    if identical(fleet.job, job) { count <= fleet.machines.size }
  } by {
    loads_come_in_grains(fleet, resource, grain)
  }

  count
}

// The machines that one service takes, given how few of its copies fit on one.
fn holders_by_size(job: Job, at: Size, resource: Resource) -> Int {
  proved require job.is_possible() and at < job.workload.services.size
  claim is_held_by_at_least(job, at, result)

  service = job.workload.services[at]
  count = divide_up(service.copies, job.room(resource) / service.need(resource))
  prove every fleet: Fleet {
    if identical(fleet.job, job) { count <= holders(fleet.machines, at) }
  } by {
    size_needs_holders(fleet, at, resource)
  }

  count
}

// The zones that one service has to run in. Each takes a machine, and with the switch on, a spare.
fn zones_needed(job: Job, at: Size) -> Int {
  proved require job.is_possible() and at < job.workload.services.size
  claim is_held_by_at_least(job, at, result)
  claim if job.workload.keeps_spares { spares_at_least(job, result) }

  service = job.workload.services[at]
  count = divide_up(service.copies, zone_limit(service, job.zones()))
  prove every fleet: Fleet {
    if identical(fleet.job, job) { count <= holders(fleet.machines, at) }
  } by {
    zones_need_holders(fleet, at)
  }

  prove every fleet: Fleet {
    if identical(fleet.job, job) and job.workload.keeps_spares { count <= fleet.spares.size }
  } by {
    zones_need_spares(fleet, at)
  }

  count
}

// The machines that one service takes, if its own copies never share one.
fn holders_by_spread(job: Job, at: Size) -> Int {
  proved require job.is_possible() and at < job.workload.services.size
  claim is_held_by_at_least(job, at, result)

  service = job.workload.services[at]
  if not service.is_spread { return 0 }
  prove every fleet: Fleet {
    if identical(fleet.job, job) { service.copies <= holders(fleet.machines, at) }
  } by {
    spread_needs_holders(fleet, at)
  }

  service.copies
}

// The machines that one service takes, whatever the others need.
pub fn machines_alone(job: Job, at: Size) -> Int {
  proved require job.is_possible() and at < job.workload.services.size
  claim is_held_by_at_least(job, at, result) and 0 <= result <= max_copies

  by_size = max(holders_by_size(job, at, :cpu), holders_by_size(job, at, :memory))
  max(by_size, max(zones_needed(job, at), holders_by_spread(job, at)))
}

// The machines that the largest copies take.
pub fn machines_by_size(job: Job) -> Int {
  proved require job.is_possible()
  claim takes_at_least(job, result)
  claim never panics

  var most = 0
  for at in 0..job.workload.services.size {
    most = max(most, max(holders_by_size(job, at, :cpu), holders_by_size(job, at, :memory)))
  }

  most
}

// The most widely spread service takes a machine in each zone that it has to run in.
pub fn machines_by_zones(job: Job) -> Int {
  proved require job.is_possible()
  claim takes_at_least(job, result)
  claim if job.workload.keeps_spares { spares_at_least(job, result) }
  claim never panics

  var most = 0
  for at in 0..job.workload.services.size { most = max(most, zones_needed(job, at)) }
  most
}

// With the switch on, each of those zones takes a spare too.
pub fn fewest_spares(job: Job) -> Int {
  proved require job.is_possible()
  claim spares_at_least(job, result)
  claim never panics

  if job.workload.keeps_spares { machines_by_zones(job) } else { 0 }
}
