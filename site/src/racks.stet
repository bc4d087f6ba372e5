// Puts a fleet's machines in order for drawing. The claims here carry a Fleet's rules over to the
// racks, which are what the page draws.
import ./fleet { Fleet, Job, Machine, copies_in_zone, copies_placed, is_sound }
import ./workload { Service }

// A fleet that's larger than this has its identical machines drawn once, with a count.
const most_drawn_singly = 30

// It stands for `count` machines like this one.
pub data Rack { machine: Machine, count: Int }

spec fn machines_drawn(racks: [Rack]) -> Int { racks.sum(rack => rack.count) }

spec fn copies_drawn(racks: [Rack], service: Int) -> Int {
  racks.sum(rack => rack.count * rack.machine.copies_of(service))
}

// Whether two machines are in the same zone, and have the same copies in some order.
spec fn is_like(a: Machine, b: Machine) -> Bool {
  a.zone == b.zone and is_permutation(a.residents, b.residents)
}

spec fn drawn_like(racks: [Rack], like: Machine) -> Int {
  racks.sum(rack => if is_like(rack.machine, like) { rack.count } else { 0 })
}

// The same machine, with each service's copies side by side.
fn tidied(machine: Machine) -> Machine {
  claim is_like(result, machine)
  claim every service: Int { result.copies_of(service) == machine.copies_of(service) }
  claim every like: Machine { is_like(result, like) == is_like(machine, like) }
  claim every job: Job {
    if is_sound(machine, job) { is_sound(result, job) }
  }

  Machine { zone: machine.zone, residents: machine.residents.sorted() }
}

// One rack for each machine, or with `is_merged`, for each run of identical ones.
fn racked(machines: [Machine], is_merged: Bool) -> List<Rack> {
  claim every like: Machine {
    drawn_like(result, like) == machines.count(it => is_like(it, like))
  }

  claim every rack in result { rack.count >= 1 and machines.has(rack.machine) }
  claim machines_drawn(result) == machines.size
  claim every service: Int {
    copies_drawn(result, service) == copies_placed(machines, service)
  }

  var racks = List<Rack>()
  for machine in machines {
    if is_merged and racks.last()?.machine == machine {
      racks[racks.size - 1].count += 1
    } else {
      racks.push(Rack { machine, count: 1 })
    }
  }

  racks
}

pub fn racks_in(fleet: Fleet, zone: Int) -> List<Rack> {
  // Each of the zone's machines is drawn as often as the fleet has it, and no other is drawn.
  claim every like: Machine {
    drawn_like(result, like) == fleet.machines.count(it => it.zone == zone and is_like(it, like))
  }

  // None that's drawn is overfilled, or has copies that must stay apart.
  claim every rack in result {
    rack.count >= 1 and rack.machine.zone == zone and is_sound(rack.machine, fleet.job)
  }

  // No machine or copy is left out, or drawn twice.
  claim machines_drawn(result) == fleet.machines.count(machine => machine.zone == zone)
  claim every service: Int {
    copies_drawn(result, service) == copies_in_zone(fleet.machines, service, zone)
  }

  var machines = fleet.machines.filter(machine => machine.zone == zone).map(tidied)
  machines.sort_by(machine => machine.residents)
  racked(machines, fleet.machines.size > most_drawn_singly)
}

proof fn zones_add_up(machines: [Machine], service: Int, zones: Int) {
  require zones >= 0
  claim range_list(0, zones).sum(zone => copies_in_zone(machines, service, zone))
    == machines.sum(machine => if machine.zone < zones { machine.copies_of(service) } else { 0 })
  claim range_list(0, zones).sum(zone => machines.count(it => it.zone == zone))
    == machines.count(it => it.zone < zones)

  if zones > 0 { zones_add_up(machines, service, zones - 1) }
}

// The page draws each of the team's zones. Together they show the machines and the spares that are
// billed, and each copy once.
pub proof fn zones_show_whole_fleet(fleet: Fleet) {
  spec zones = range_list(0, fleet.job.workload.zones)
  claim zones.sum(zone => fleet.machines.count(it => it.zone == zone)) == fleet.machines.size
  claim zones.count(zone => fleet.spares.has(zone)) == fleet.spares.size
  claim every at, service in fleet.job.workload.services {
    zones.sum(zone => copies_in_zone(fleet.machines, at, zone)) == service.copies
  }

  zones_add_up(fleet.machines, 0, fleet.job.workload.zones)
  prove every at in 0..fleet.job.workload.services.size {
    zones.sum(zone => copies_in_zone(fleet.machines, at, zone)) == copies_placed(fleet.machines, at)
  } by {
    zones_add_up(fleet.machines, at, fleet.job.workload.zones)
  }
}

spec fn mention(name: [u8], copies: Int) -> [u8] {
  if copies == 1 { name } else { name + "\u{a0}×\u{a0}" + signed_decimal(copies) }
}

// Of the first `count` services, each that's on the machine is named once, with its copies there.
spec fn mentions(machine: Machine, services: [Service], count: Int) -> [[u8]] {
  require 0 <= count <= services.size

  if count == 0 { return [] }
  copies = machine.residents.count(resident => resident == count - 1)
  earlier = mentions(machine, services, count - 1)
  if copies == 0 { earlier } else { earlier + [mention(services[count - 1].name, copies)] }
}

// Says what's on a machine, as in "Web × 2" and "Cache". A line can't break at a count's spaces.
pub fn contents(machine: Machine, services: [Service]) -> List<Text> {
  claim result.map(part => part.bytes) == mentions(machine, services, services.size)

  var parts = List<Text>()
  for at, service in services {
    copies = machine.copies_of(at)
    if copies == 1 { parts.push(service.name) }
    if copies > 1 { parts.push("{service.name}\u{a0}×\u{a0}{copies}") }
  }

  parts
}
