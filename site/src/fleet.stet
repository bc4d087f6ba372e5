// A fleet is a workload packed onto machines of one type. The claims on `Fleet` are the rules of
// the page: no code can make one that breaks them.
import ./catalog { MachineType, Usd }
import ./workload { Resource, Service, Workload, ZoneCount, must_stay_apart }

// A workload, and the type of machine that it's to be packed onto.
pub data Job { workload: Workload, machine_type: MachineType }

// The fleet can use the team's zones, as far as the type is sold in them.
pub fn Job.zones(self) -> ZoneCount {
  claim every zone: Size {
    (zone < result) == (zone < @workload.zones and zone < @machine_type.zones)
  }

  min(@workload.zones, @machine_type.zones)
}

// What one machine has left for copies once its system has its share, in hundredths.
pub fn Job.room(self, resource: Resource) -> Int {
  claim if resource == :cpu {
    result + @workload.reserved_cpu.units == @machine_type.vcpus * 100
  }

  claim if resource == :memory {
    result + @workload.reserved_memory.units == @machine_type.gib * 100
  }

  @machine_type.capacity(resource) - @workload.reserve(resource)
}

// Whether one copy of the service fits on an empty machine.
pub fn Job.can_hold(self, service: Service) -> Bool {
  claim result == fits_alone(service, @workload, @machine_type)

  service.need(:cpu) <= @room(:cpu) and service.need(:memory) <= @room(:memory)
}

pub fn Job.is_possible(self) -> Bool {
  claim result == can_be_priced(@workload, @machine_type)

  @workload.services.all(service => @can_hold(service))
}

// The most copies that one zone may hold. That's as many as the service can afford to lose, unless
// there are too few zones for that, and then it's an even share.
pub fn zone_limit(service: Service, zones: ZoneCount) -> Int {
  // A zone may hold a count if the service can afford to lose it, or if some zone has to hold it.
  claim every count: Int {
    (count <= result)
      == (service.copies - count >= service.minimum or (count - 1) * zones < service.copies)
  }

  max(service.copies - service.minimum, (service.copies + zones - 1) / zones)
}

// `residents` has an entry for each copy on the machine: its service's position in the workload.
pub data Machine { zone: Size, residents: List<Size> }

pub fn Machine.copies_of(self, service: Int) -> Int {
  claim result == @residents.filter(resident => resident == service).size
  claim (result > 0) == any resident in @residents { resident == service }

  @residents.count(resident => resident == service)
}

// What the machine's copies need together, in hundredths.
pub fn Machine.load(self, services: [Service], resource: Resource) -> Int {
  claim result == load_of(self, services, resource)

  @residents.sum(resident => services[resident].need(resource))
}

// The rules below are stated with these, which are never built, and can't overflow or panic.
pub spec fn fits_alone(service: Service, workload: Workload, machine_type: MachineType) -> Bool {
  service.cpu.units + workload.reserved_cpu.units <= machine_type.vcpus * 100
    and service.memory.units + workload.reserved_memory.units <= machine_type.gib * 100
}

pub spec fn can_be_priced(workload: Workload, machine_type: MachineType) -> Bool {
  every service in workload.services { fits_alone(service, workload, machine_type) }
}

pub spec fn need_at(services: [Service], at: Int, resource: Resource) -> Int {
  if 0 <= at < services.size { services[at].need(resource) } else { 0 }
}

pub spec fn load_of(machine: Machine, services: [Service], resource: Resource) -> Int {
  machine.residents.sum(resident => need_at(services, resident, resource))
}

pub spec fn copies_placed(machines: [Machine], service: Int) -> Int {
  machines.sum(machine => machine.copies_of(service))
}

pub spec fn copies_in_zone(machines: [Machine], service: Int, zone: Int) -> Int {
  machines.sum(machine => if machine.zone == zone { machine.copies_of(service) } else { 0 })
}

pub spec fn copies_outside_zone(machines: [Machine], service: Int, zone: Int) -> Int {
  machines.sum(machine => if machine.zone == zone { 0 } else { machine.copies_of(service) })
}

// The rules for one machine. It's in a zone that can be used, it isn't overfilled, and no two of
// its copies have to stay apart.
pub spec fn is_sound(machine: Machine, job: Job) -> Bool {
  services = job.workload.services
  residents = machine.residents
  machine.zone < job.zones()
    and (every resident in residents { resident < services.size })
    and load_of(machine, services, :cpu) + job.workload.reserved_cpu.units
      <= job.machine_type.vcpus * 100
    and load_of(machine, services, :memory) + job.workload.reserved_memory.units
      <= job.machine_type.gib * 100
    and every later in 0..residents.size {
      every earlier in 0..later {
        not must_stay_apart(services[residents[earlier]], services[residents[later]])
      }
    }
}

pub spec fn places_each_copy_once(machines: [Machine], job: Job) -> Bool {
  every at, service in job.workload.services { copies_placed(machines, at) == service.copies }
}

pub spec fn keeps_zone_limits(machines: [Machine], job: Job) -> Bool {
  every at, service in job.workload.services {
    every zone in 0..job.zones() {
      copies_in_zone(machines, at, zone) <= zone_limit(service, job.zones())
    }
  }
}

pub spec fn runs_a_copy(machines: [Machine], zone: Int) -> Bool {
  any machine in machines { machine.zone == zone and machine.residents.size > 0 }
}

// How many spares go with these machines.
pub spec fn spares_for(machines: [Machine], job: Job) -> Int {
  if not job.workload.keeps_spares { return 0 }
  range_list(0, job.workload.zones).count(zone => runs_a_copy(machines, zone))
}

// How many machines are paid for, with their spares.
pub spec fn rented(machines: [Machine], job: Job) -> Int {
  machines.size + spares_for(machines, job)
}

// `spares` has the zone of each spare. Those aren't in `machines`, so they can't hold a copy.
pub type Fleet {
  pub readonly job: Job,
  pub readonly machines: List<Machine>,
  pub readonly spares: List<Int>,
}
  claim every machine in @machines { is_sound(machine, @job) }
  claim places_each_copy_once(@machines, @job)
  claim keeps_zone_limits(@machines, @job)
  // Rule 9: just one spare in each zone that runs a copy, and none elsewhere or with the switch
  // off.
  claim every zone: Int {
    @spares.count_of(zone) == Int(@job.workload.keeps_spares and runs_a_copy(@machines, zone))
  }
  claim @spares.size == spares_for(@machines, @job)

pub fn Fleet.new(take job: Job, take machines: List<Machine>) -> Fleet {
  proved require every machine in machines { is_sound(machine, job) }
  proved require places_each_copy_once(machines, job) and keeps_zone_limits(machines, job)
  claim identical(result.job, old job) and identical(result.machines, old machines)

  var spares = List<Int>()
  if job.workload.keeps_spares {
    for zone in 0..job.workload.zones {
      if machines.any(it => it.zone == zone and not it.residents.is_empty()) { spares.push(zone) }
    }
  }

  Fleet { job, machines, spares }
}

// Spares aside, nobody pays for a machine that holds nothing.
pub spec fn has_no_empty_machine(fleet: Fleet) -> Bool {
  every machine in fleet.machines { machine.residents.size > 0 }
}

pub spec fn size_of(fleet: Fleet) -> Int { fleet.machines.size + fleet.spares.size }

// What a fleet costs a month, in cents.
pub spec fn price_of(fleet: Fleet) -> Int {
  size_of(fleet) * fleet.job.machine_type.monthly_price.units
}

// Its number of machines, spares and all.
pub fn Fleet.size(self) -> Int { @machines.size + @spares.size }

pub fn Fleet.monthly_cost(self) -> Usd { @job.machine_type.monthly_price * @size() }
