// Puts a fleet's machines in order for drawing.
import ./fleet { Fleet, Machine }
import ./workload { Service }

// A fleet that's larger than this has its identical machines drawn once, with a count.
const most_drawn_singly = 30

pub data Rack { machine: Machine, count: Int }

pub fn racks_in(fleet: Fleet, zone: Int) -> List<Rack> {
  var machines = fleet.machines.filter(machine => machine.zone == zone)
  for edit machine in machines { machine.residents.sort() }
  machines.sort_by(machine => machine.residents)

  var racks = List<Rack>()
  is_large = fleet.machines.size > most_drawn_singly
  for machine in take machines {
    if is_large and racks.last()?.machine == machine {
      racks[racks.size - 1].count += 1
    } else {
      racks.push(Rack { machine, count: 1 })
    }
  }

  racks
}

// Says what's on a machine, as in "Web × 2, Cache".
pub fn contents(machine: Machine, services: [Service]) -> Text {
  var parts = List<Text>()
  for at, service in services {
    copies = machine.copies_of(at)
    if copies == 1 { parts.push(service.name) }
    if copies > 1 { parts.push("{service.name} × {copies}") }
  }

  parts.join(", ")
}
