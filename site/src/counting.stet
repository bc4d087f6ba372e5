// Lemmas about counting the copies on a list of machines. None of this is built into the page.
import ./fleet { Fleet, Machine, copies_placed, load_of, need_at }
import ./workload { Resource, Service }

// What the first `count` services need, if each has the copies that are in `residents`.
spec fn need_of_first(
  count: Int,
  residents: [Size],
  services: [Service],
  resource: Resource,
) -> Int {
  residents.sum(resident => if resident < count {
    need_at(services, resident, resource)
  } else {
    0
  })
}

proof fn need_of_one_more(count: Int, residents: [Size], services: [Service], resource: Resource) {
  require 0 <= count < services.size
  claim need_of_first(count + 1, residents, services, resource)
    == need_of_first(count, residents, services, resource)
      + residents.count(resident => resident == count) * need_at(services, count, resource)
}

proof fn loads_of_one_more(
  count: Int,
  machines: [Machine],
  services: [Service],
  resource: Resource,
) {
  require 0 <= count < services.size
  claim machines.sum(it => need_of_first(count + 1, it.residents, services, resource))
    == machines.sum(it => need_of_first(count, it.residents, services, resource))
      + copies_placed(machines, count) * need_at(services, count, resource)

  if machines.size > 0 {
    loads_of_one_more(count, machines[..machines.size - 1], services, resource)
    need_of_one_more(count, machines[machines.size - 1].residents, services, resource)
  }
}

proof fn loads_of_first(count: Int, fleet: Fleet, resource: Resource) {
  spec services = fleet.job.workload.services

  require 0 <= count <= services.size

  claim fleet.machines.sum(it => need_of_first(count, it.residents, services, resource))
    == services[..count].sum(service => Int(service.copies) * service.need(resource))

  if count > 0 {
    loads_of_first(count - 1, fleet, resource)
    loads_of_one_more(count - 1, fleet.machines, services, resource)
  }
}

// Adding up machine by machine gives what adding up service by service does, and that fits.
pub proof fn loads_add_up(fleet: Fleet, resource: Resource) {
  spec services = fleet.job.workload.services
  claim fleet.machines.sum(it => load_of(it, services, resource))
    == fleet.job.workload.need(resource)
  claim fleet.job.workload.need(resource) <= fleet.machines.size * fleet.job.room(resource)

  loads_of_first(services.size, fleet, resource)
  prove every machine in fleet.machines {
    load_of(machine, services, resource)
      == need_of_first(services.size, machine.residents, services, resource)
  }
}

proof fn load_in_grains(residents: [Size], services: [Service], resource: Resource, grain: Int) {
  require grain > 0 and every service in services { service.need(resource) % grain == 0 }
  claim residents.sum(resident => need_at(services, resident, resource))
    == grain * residents.sum(resident => need_at(services, resident, resource) / grain)
}

// If every need is a multiple of `grain`, no machine can use the last part of a grain.
pub proof fn loads_come_in_grains(fleet: Fleet, resource: Resource, grain: Int) {
  spec services = fleet.job.workload.services
  spec usable = fleet.job.room(resource) / grain * grain

  require grain > 0 and every service in services { service.need(resource) % grain == 0 }

  claim fleet.job.workload.need(resource) <= fleet.machines.size * usable

  loads_add_up(fleet, resource)
  prove every machine in fleet.machines { load_of(machine, services, resource) <= usable } by {
    load_in_grains(machine.residents, services, resource, grain)
  }
}
