// Lemmas about how many machines have to hold a copy of a service, for the proof of the floor.
import ./bits { has_bit }
import ./fleet { Fleet, Machine, copies_in_zone, copies_placed, need_at, runs_a_copy, zone_limit }
import ./workload { Resource, Service, must_stay_apart }

pub spec fn holders(machines: [Machine], service: Int) -> Int {
  machines.count(machine => machine.copies_of(service) > 0)
}

proof fn holders_hold_all(machines: [Machine], service: Int, most: Int) {
  require every machine in machines { machine.copies_of(service) <= most }
  claim copies_placed(machines, service) <= most * holders(machines, service)
}

proof fn copies_are_part_of_load(
  residents: [Size],
  services: [Service],
  at: Int,
  resource: Resource,
) {
  claim residents.count(resident => resident == at) * need_at(services, at, resource)
    <= residents.sum(resident => need_at(services, resident, resource))
}

pub proof fn size_needs_holders(fleet: Fleet, at: Int, resource: Resource) {
  spec services = fleet.job.workload.services

  require 0 <= at < services.size

  spec fitting = fleet.job.room(resource) / services[at].need(resource)
  claim services[at].copies <= fitting * holders(fleet.machines, at)

  prove every machine in fleet.machines { machine.copies_of(at) <= fitting } by {
    copies_are_part_of_load(machine.residents, services, at, resource)
  }

  holders_hold_all(fleet.machines, at, fitting)
}

proof fn copies_are_part_of_zone(machines: [Machine], service: Int) {
  claim every machine in machines {
    machine.copies_of(service) <= copies_in_zone(machines, service, machine.zone)
  }
}

pub proof fn zones_need_holders(fleet: Fleet, at: Int) {
  spec services = fleet.job.workload.services

  require 0 <= at < services.size

  spec limit = zone_limit(services[at], fleet.job.zones())
  claim services[at].copies <= limit * holders(fleet.machines, at)

  copies_are_part_of_zone(fleet.machines, at)
  holders_hold_all(fleet.machines, at, limit)
}

proof fn zones_in_use_hold_all(machines: [Machine], service: Int, zones: Int, most: Int) {
  require zones >= 0 and every zone in 0..zones { copies_in_zone(machines, service, zone) <= most }
  claim machines.sum(it => if it.zone < zones { it.copies_of(service) } else { 0 })
    <= most * range_list(0, zones).count(zone => runs_a_copy(machines, zone))

  if zones > 0 { zones_in_use_hold_all(machines, service, zones - 1, most) }
}

pub proof fn zones_need_spares(fleet: Fleet, at: Int) {
  spec services = fleet.job.workload.services

  require 0 <= at < services.size and fleet.job.workload.keeps_spares

  spec limit = zone_limit(services[at], fleet.job.zones())
  claim services[at].copies <= limit * fleet.spares.size

  zones_in_use_hold_all(fleet.machines, at, fleet.job.workload.zones, limit)
}

proof fn appears_once(residents: [Size], at: Int) {
  require every later in 0..residents.size {
    every earlier in 0..later { residents[earlier] != at or residents[later] != at }
  }

  claim residents.count(resident => resident == at) <= 1
}

pub proof fn spread_needs_holders(fleet: Fleet, at: Int) {
  spec services = fleet.job.workload.services

  require 0 <= at < services.size and services[at].is_spread

  claim services[at].copies <= holders(fleet.machines, at)

  prove every machine in fleet.machines { machine.copies_of(at) <= 1 } by {
    appears_once(machine.residents, at)
  }
}

// The machines that hold any of these services.
pub spec fn holders_among(machines: [Machine], among: u32) -> Int {
  machines.count(machine => any resident in machine.residents { has_bit(among, resident) })
}

pub proof fn rivals_need_their_own(fleet: Fleet, at: Int, among: u32, rivals: u32) {
  spec services = fleet.job.workload.services

  require 0 <= at < services.size and has_bit(among, at)
  require every other, service in services {
    if has_bit(rivals, other) {
      has_bit(among, other) and other != at and must_stay_apart(services[at], service)
    }
  }

  claim holders(fleet.machines, at) + holders_among(fleet.machines, rivals)
    <= holders_among(fleet.machines, among)

  prove every machine in fleet.machines {
    machine.copies_of(at) == 0
      or every resident in machine.residents { not has_bit(rivals, resident) }
  }
}
