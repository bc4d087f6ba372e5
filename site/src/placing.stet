// Turns the search's finished layout into a fleet. The search knows the services in another order,
// and `order` has the position in the team's list of each of its kinds.
import ./fleet { Fleet, Job, Machine, copies_in_zone, copies_placed, is_sound, need_at, zone_limit }
import ./layout { Bin, Layout, binned, binned_in_zone, count_in, keeps_rules, need_of }
import ./relisting { is_relisting }

spec fn holds_same(machine: Machine, bin: Bin, order: [Size]) -> Bool {
  machine.zone == bin.zone
    and every kind, at in order { machine.copies_of(at) == count_in(bin, kind) }
}

fn machine_of(bin: Bin, order: [Size], listed: ProofOnly<Job>, job: ProofOnly<Job>) -> Machine {
  proved require is_relisting(listed, job, order) and keeps_rules(bin, listed)
  claim holds_same(result, bin, order) and result.residents.size == bin.size()
  claim is_sound(result, job)
  claim never panics

  spec services = job.workload.services
  var residents = List<Size>()
  for kind, count in bin.counts {
    invariant residents.size == bin.counts[..kind].sum()
    invariant every other, at in order {
      residents.count(it => it == at) == if other < kind { count_in(bin, other) } else { 0 }
    }

    invariant every resident in residents {
      any other in 0..kind { order[other] == resident }
    }

    invariant residents.sum(it => need_at(services, it, :cpu))
      == need_of(bin.counts[..kind], listed.workload.services, :cpu)
    invariant residents.sum(it => need_at(services, it, :memory))
      == need_of(bin.counts[..kind], listed.workload.services, :memory)

    residents.grow_by(count, order[kind])
  }

  Machine { zone: bin.zone, residents }
}

pub fn place_copies(layout: Layout, job: Job, order: [Size]) -> Fleet {
  proved require is_relisting(layout.job, job, order) and layout.waiting() == 0
  claim identical(result.job, job) and result.machines.size == layout.bins.size
  claim every at, machine in result.machines { machine.residents.size == layout.bins[at].size() }
  claim every at, machine in result.machines { machine.zone == layout.bins[at].zone }
  claim never panics

  var machines = List<Machine>()
  for at, bin in layout.bins {
    invariant every place, machine in machines {
      is_sound(machine, job)
        and machine.residents.size == layout.bins[place].size()
        and machine.zone == layout.bins[place].zone
    }

    invariant every kind, service in order {
      copies_placed(machines, service) == binned(layout.bins[..at], kind)
    }

    invariant every kind, service in order {
      every zone in 0..job.zones() {
        copies_in_zone(machines, service, zone) == binned_in_zone(layout.bins[..at], kind, zone)
      }
    }

    machines.push(machine_of(bin, order, proof_only(layout.job), proof_only(job)))
  }

  prove every kind, at in order {
    every zone in 0..job.zones() {
      copies_in_zone(machines, at, zone) <= zone_limit(job.workload.services[at], job.zones())
    }
  } by {
    prove zone_limit(job.workload.services[at], job.zones())
      == zone_limit(layout.job.workload.services[kind], job.zones())
  }

  proof pigeonhole_in_range(order, at => at, 0, order.size)
  Fleet(job, machines)
}
