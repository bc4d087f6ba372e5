// What it means to say that a job takes at least so many machines or spares. None of this is built
// into the page.
import ./fleet { Fleet, Job, Machine, is_sound, places_each_copy_once, spares_for }
import ./holding { holders }
import ./outage { is_surviving_packing, survivors_keep_zone_limits }

// No fleet for this job has fewer than `count` machines, before its spares.
pub spec fn takes_at_least(job: Job, count: Int) -> Bool {
  every fleet: Fleet {
    if identical(fleet.job, job) { count <= fleet.machines.size }
  }
}

// No packing that survives losing a zone has fewer than `count` machines, however it's spread.
pub spec fn survival_takes_at_least(job: Job, count: Int) -> Bool {
  every machines: List<Machine> {
    if is_surviving_packing(machines, job) { count <= machines.size }
  }
}

// No fleet for this job has fewer than `count` spares.
pub spec fn spares_at_least(job: Job, count: Int) -> Bool {
  every fleet: Fleet {
    if identical(fleet.job, job) { count <= fleet.spares.size }
  }
}

// Nor has any packing that survives losing a zone.
pub spec fn survival_spares_at_least(job: Job, count: Int) -> Bool {
  every machines: List<Machine> {
    if is_surviving_packing(machines, job) { count <= spares_for(machines, job) }
  }
}

// No fleet for this job has fewer than `count` machines with a copy of the service.
pub spec fn is_held_by_at_least(job: Job, at: Int, count: Int) -> Bool {
  every fleet: Fleet {
    if identical(fleet.job, job) { count <= holders(fleet.machines, at) }
  }
}

// What's true of every Fleet is true of every packing that survives, whether or not it was found.
pub proof fn bounds_bind_survivors(job: Job, count: Int, spares: Int) {
  require takes_at_least(job, count) and spares_at_least(job, spares)
  claim survival_takes_at_least(job, count) and survival_spares_at_least(job, spares)

  prove every machines: List<Machine> {
    if is_surviving_packing(machines, job) {
      count <= machines.size and spares <= spares_for(machines, job)
    }
  } by {
    // Such a packing is a Fleet too.
    survivors_keep_zone_limits(machines, job)
    prove count <= Fleet(job, machines).machines.size
  }
}

// In one zone there's nothing to spread, so the bounds hold of every packing that keeps rules 1
// and 2.
pub proof fn bounds_bind_all_in_one_zone(
  job: Job,
  count: Int,
  spares: Int,
  machines: List<Machine>,
) {
  require job.zones() == 1
  require takes_at_least(job, count) and spares_at_least(job, spares)
  require (every machine in machines { is_sound(machine, job) })
    and places_each_copy_once(machines, job)
  claim count <= machines.size and spares <= spares_for(machines, job)

  // Such a packing is a Fleet too.
  prove count <= Fleet(job, machines).machines.size
}
