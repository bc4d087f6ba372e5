// Services that all stay apart from each other each need machines of their own, so their figures
// add up. This searches for the group that takes the most, going through the list a service at a
// time, and misses none.
import ./bits { bit, has_bit, rival_bits }
import ./bounds { takes_at_least }
import ./fleet { Fleet, Job }
import ./holding { holders_among, rivals_need_their_own }
import ./limits { machines_alone }
import ./workload { max_services, max_copies, must_stay_apart, services_are_few }

// Whether the services at these positions all stay apart from each other.
spec fn is_rival_group(job: Job, group: Set<Int>) -> Bool {
  every a, service in job.workload.services {
    every b, other in job.workload.services {
      a == b or not group.has(a) or not group.has(b) or must_stay_apart(service, other)
    }
  }
}

// The machines that the group's services each take alone, for those that come before `end`.
spec fn group_total(job: Job, group: Set<Int>, end: Int) -> Int {
  require job.is_possible() and 0 <= end <= job.workload.services.size

  range_list(0, end).sum(at => if group.has(at) { machines_alone(job, at) } else { 0 })
}

// Whether `count` has room for the machines of each service, in every such group.
pub spec fn counts_every_group(job: Job, count: Int) -> Bool {
  require job.is_possible()

  every group: Set<Int> {
    if is_rival_group(job, group) { group_total(job, group, job.workload.services.size) <= count }
  }
}

// Groups of rivals, from the services before some position. A key has the later services that could
// still join a group, and its value is the most machines that such a group takes. There are few
// groups near the start of the list and few keys near its end, so it has about 1,000 entries at
// most.
type Groups = Map<u32, Int>

// Every fleet has that many machines, besides those of the services that could still join.
spec fn is_never_too_high(groups: Groups, job: Job, end: Int) -> Bool {
  every open, machines in groups {
    0 <= machines <= end * max_copies and every fleet: Fleet {
      if identical(fleet.job, job) {
        machines + holders_among(fleet.machines, open) <= fleet.machines.size
      }
    }
  }
}

// Some entry takes as many machines as the group does so far, and the rest of it could still join.
spec fn leads_to(groups: Groups, group: Set<Int>, job: Job, end: Int) -> Bool {
  require job.is_possible() and 0 <= end <= job.workload.services.size

  any open, machines in groups {
    group_total(job, group, end) <= machines
      and every at in end..job.workload.services.size { not group.has(at) or has_bit(open, at) }
  }
}

spec fn has_at_least(groups: Groups, open: u32, machines: Int) -> Bool {
  groups.get(open) is some(most) and machines <= most
}

fn keep_most(edit groups: Groups, open: u32, machines: Int) {
  if groups.get(open) is not some(most) or most < machines { groups[open] = machines }
}

// Each group goes on without this service, and with it too if it could join.
fn with_next(groups: Groups, job: Job, at: Size) -> Groups {
  proved require job.is_possible() and at < job.workload.services.size <= max_services
  proved require is_never_too_high(groups, job, at)
  claim is_never_too_high(result, job, at + 1) and (groups.is_empty() or not result.is_empty())
  claim every group: Set<Int> {
    if is_rival_group(job, group) and leads_to(groups, group, job, at) {
      leads_to(result, group, job, at + 1)
    }
  }

  claim never panics

  (own, rivals) = (machines_alone(job, at), rival_bits(job.workload.services, at))
  var next = Groups()
  for open, machines in groups {
    invariant is_never_too_high(next, job, at + 1)
    invariant every it, count in groups {
      _rest.has(it)
        or (has_at_least(next, it & ~bit(at), count)
          and (not has_bit(it, at) or has_at_least(next, it & ~bit(at) & rivals, count + own)))
    }

    later = open & ~bit(at)
    prove every fleet: Fleet {
      holders_among(fleet.machines, later) <= holders_among(fleet.machines, open)
    }

    keep_most(edit next, later, machines)
    if (open & bit(at)) == 0 { continue }
    prove every fleet: Fleet {
      if identical(fleet.job, job) {
        own + holders_among(fleet.machines, later & rivals) <= holders_among(fleet.machines, open)
      }
    } by {
      rivals_need_their_own(fleet, at, open, later & rivals)
    }

    keep_most(edit next, later & rivals, machines + own)
  }

  next
}

// The most machines that any group takes. One service is a group too, so this is never below what a
// service takes alone, even for its size or its zones.
pub fn machines_by_rivals(job: Job) -> Int {
  proved require job.is_possible()
  claim takes_at_least(job, result) and counts_every_group(job, result)
  claim never panics

  proof services_are_few(job.workload)
  var groups = Groups()
  groups[u32.max_value()] = 0
  for at in 0..job.workload.services.size {
    invariant is_never_too_high(groups, job, at) and not groups.is_empty()
    invariant every group: Set<Int> {
      if is_rival_group(job, group) { leads_to(groups, group, job, at) }
    }

    groups = with_next(groups, job, at)
  }

  groups.values().max() else never
}
