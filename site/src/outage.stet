// What's left of a fleet when a zone is lost.
import ./fleet {
  Fleet, Job, Machine, copies_in_zone, copies_outside_zone, is_sound, keeps_zone_limits,
  places_each_copy_once,
}
import ./workload { Minimum, Service, ZoneCount }

pub fn copies_left(fleet: Fleet, service: Int, lost: Int) -> Int {
  claim result == copies_outside_zone(fleet.machines, service, lost)

  fleet.machines.sum(machine => if machine.zone == lost { 0 } else { machine.copies_of(service) })
}

// The services that would be below their minimum without this zone.
pub fn casualties(fleet: Fleet, lost: Int) -> List<Service> {
  claim result.is_empty() == every at, service in fleet.job.workload.services {
    copies_outside_zone(fleet.machines, at, lost) >= service.minimum
  }

  claim every at, service in fleet.job.workload.services {
    result.has(service) == (copies_outside_zone(fleet.machines, at, lost) < service.minimum)
  }

  var short = List<Service>()
  for at, service in fleet.job.workload.services {
    if copies_left(fleet, at, lost) < service.minimum { short.push(service) }
  }

  short
}

// Losing any one zone leaves every service its minimum.
pub spec fn keeps_every_minimum(fleet: Fleet) -> Bool {
  every lost in 0..fleet.job.zones() {
    every at, service in fleet.job.workload.services {
      copies_outside_zone(fleet.machines, at, lost) >= service.minimum
    }
  }
}

// This counts the copies on the fleet's machines, and doesn't take the packer's word for it.
pub fn survives(fleet: Fleet) -> Bool {
  claim result == keeps_every_minimum(fleet)

  for lost in 0..fleet.job.zones() {
    if not casualties(fleet, lost).is_empty() { return false }
  }

  true
}

// The copies that are left when they're spread evenly, and a fullest zone goes.
pub fn highest_minimum(service: Service, zones: ZoneCount) -> Int {
  service.copies - (service.copies + zones - 1) / zones
}

pub fn can_survive(service: Service, zones: ZoneCount) -> Bool {
  // The zones have to hold every copy, and each only as many as can be spared.
  claim result == (service.copies <= zones * (service.copies - service.minimum))

  highest_minimum(service, zones) >= service.minimum
}

pub fn can_all_survive(services: [Service], zones: ZoneCount) -> Bool {
  claim result == every service in services { can_survive(service, zones) }

  services.all(service => can_survive(service, zones))
}

// The fewest copies that would keep this minimum, or none if no number would.
pub fn copies_to_survive(minimum: Minimum, zones: ZoneCount) -> Int? {
  claim every service: Service {
    if service.minimum == minimum {
      can_survive(service, zones) == (result is some(enough) and service.copies >= enough)
    }
  }

  if minimum == 0 { return 1 }
  if zones == 1 { return none }
  minimum + (minimum + zones - 2) / (zones - 1)
}

// No type fails the zone filter because of how it was packed.
pub proof fn survives_just_if_it_can(fleet: Fleet) {
  claim keeps_every_minimum(fleet)
    == can_all_survive(fleet.job.workload.services, fleet.job.zones())

  if keeps_every_minimum(fleet) { survivors_can_survive(fleet.machines, fleet.job) }
}

// Any way to place the copies that keeps rules 1 to 3. Unlike a Fleet, it knows of no zone limit.
pub spec fn is_surviving_packing(machines: [Machine], job: Job) -> Bool {
  (every machine in machines { is_sound(machine, job) })
    and places_each_copy_once(machines, job)
    and every lost in 0..job.zones() {
      every at, service in job.workload.services {
        copies_outside_zone(machines, at, lost) >= service.minimum
      }
    }
}

// The zone limits rule out no packing that survives, so what holds of every Fleet holds of those.
pub proof fn survivors_keep_zone_limits(machines: [Machine], job: Job) {
  require is_surviving_packing(machines, job)
  claim keeps_zone_limits(machines, job)
}

// A service that survives in some packing would survive an even spread, and so in any Fleet.
pub proof fn survivors_can_survive(machines: [Machine], job: Job) {
  require is_surviving_packing(machines, job)
  claim every service in job.workload.services { can_survive(service, job.zones()) }

  prove every at, service in job.workload.services { can_survive(service, job.zones()) } by {
    zones_hold_at_most(machines, at, job.zones(), service.copies - service.minimum)
  }
}

proof fn zones_hold_at_most(machines: [Machine], service: Int, zones: Int, most: Int) {
  require zones >= 0 and every zone in 0..zones { copies_in_zone(machines, service, zone) <= most }
  claim machines.sum(it => if it.zone < zones { it.copies_of(service) } else { 0 }) <= zones * most

  if zones > 0 { zones_hold_at_most(machines, service, zones - 1, most) }
}

// The harm that the zone filter is there to prevent: a service that's needed, all in one zone.
pub proof fn is_never_in_one_zone(fleet: Fleet, at: Int, zone: Int) {
  spec services = fleet.job.workload.services

  require keeps_every_minimum(fleet) and 0 <= zone < fleet.job.zones()
  require 0 <= at < services.size and services[at].minimum > 0

  claim any machine in fleet.machines { machine.zone != zone and machine.copies_of(at) > 0 }

  prove copies_outside_zone(fleet.machines, at, zone) > 0
}
