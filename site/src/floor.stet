// A job's floor is the "at least" figure that the page shows: the most machines that any one limit
// takes, and which limit that is.
import ./bounds { spares_at_least, takes_at_least }
import ./fleet { Job }
import ./limits { fewest_spares, machines_by_size, machines_by_total, machines_by_zones }
import ./rival_groups { counts_every_group, machines_by_rivals }
import ./workload { Resource }

pub table Limit | label: Str {
  memory        | "memory"
  cpu           | "processors"
  size          | "large copies"
  zones         | "zones"
  apart         | "keeping apart"
}

// `machines` and its `limit` leave spares out.
pub data Floor { machines: Int, limit: Limit, spares: Int = 0 }

// The fewest machines that could be rented, spares and all.
pub fn Floor.size(self) -> Int { @machines + @spares }

// Whether `other` couldn't do with fewer machines either, and fills more of them than `blamed`.
spec fn is_misblamed(job: Job, machines: Int, blamed: Resource, other: Resource) -> Bool {
  job.workload.need(other) > (machines - 1) * job.room(other)
    and job.workload.need(other) * job.room(blamed) > job.workload.need(blamed) * job.room(other)
}

spec fn is_fairly_blamed(job: Job, floor: Floor) -> Bool {
  not (floor.limit == :memory and is_misblamed(job, floor.machines, :memory, :cpu))
    and not (floor.limit == :cpu and is_misblamed(job, floor.machines, :cpu, :memory))
}

// The resource that takes more machines, or if they take as many, the one that fills more of them.
fn floor_by_resources(job: Job) -> Floor {
  proved require job.is_possible() and not job.workload.services.is_empty()
  claim takes_at_least(job, result.machines) and is_fairly_blamed(job, result)
  claim never panics

  (cpu, memory) = (machines_by_total(job, :cpu), machines_by_total(job, :memory))
  is_cpu_fuller =
    job.workload.need(:cpu) * job.room(:memory) > job.workload.need(:memory) * job.room(:cpu)
  if cpu > memory or (cpu == memory and is_cpu_fuller) {
    return Floor { machines: cpu, limit: :cpu }
  }

  Floor { machines: memory, limit: :memory }
}

// A limit that takes only as many machines as an earlier one leaves the blame with that.
fn Floor.raise_to(edit self, machines: Int, limit: Limit) {
  if machines > @machines { (@machines, @limit) = (machines, limit) }
}

pub fn floor_of(job: Job) -> Floor {
  require job.is_possible()
  claim takes_at_least(job, result.machines) and is_fairly_blamed(job, result)
  claim spares_at_least(job, result.spares)
  claim counts_every_group(job, result.machines)
  claim never panics

  if job.workload.services.is_empty() { return Floor { machines: 0, limit: :memory } }
  var floor = floor_by_resources(job)
  floor.raise_to(machines_by_size(job), :size)
  floor.raise_to(machines_by_zones(job), :zones)

  // The rivals' figure includes the two above, so it has to come last. Keeping apart is then only
  // named for machines that neither large copies nor the zones account for.
  floor.raise_to(machines_by_rivals(job), :apart)
  Floor { ..floor, spares: fewest_spares(job) }
}
