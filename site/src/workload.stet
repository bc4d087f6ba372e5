// What a team wants to run: its services, and where it will run them.
import json { Json }

pub const max_services = 20
pub const max_copies = 60

pub table Resource | unit: Str {
  cpu              | "vCPU"
  memory           | "GiB"
}

// A number of vCPUs or of GiB. The packing rules count these in whole hundredths.
pub type Amount = Decimal(2)
pub type Need = Amount where 0.01 <= it <= 1024, "Enter a number from 0.01 to 1024."
pub type Reserve = Amount where 0 <= it <= 16, "Enter a number from 0 to 16."

// An id is also the service's color, so a new service takes the lowest one that's free.
pub type ServiceId = Int where 0 <= it < max_services
pub type Name = Text where 1 <= it.size <= 120
pub type Copies = Int where 1 <= it <= max_copies, "Enter a whole number from 1 to 60."
pub type Minimum = Int where 0 <= it <= max_copies, "Enter a whole number from 0 to 60."
pub type ZoneCount = Int where 1 <= it <= 4
pub type Pool = Int where 1 <= it <= 2

pub data Service {
  key id: ServiceId,
  name: Name,
  cpu: Need,
  memory: Need,
  copies: Copies,
  // This many copies have to be left after a zone is lost.
  minimum: Minimum,
  // If this is set, no two of its own copies may share a machine.
  is_spread: Bool = false,
  // It may not share a machine with these. Only one service of a pair has to name the other.
  avoids: List<ServiceId> = [],
  // While the list is split, each pool has machines of its own.
  pool: Pool = 1,
} where minimum <= copies

pub Service is Json

// What one copy needs, in hundredths.
pub fn Service.need(self, resource: Resource) -> Int {
  claim if resource == :cpu { Amount.units(result) == @cpu }
  claim if resource == :memory { Amount.units(result) == @memory }

  match resource {
    :cpu => @cpu.units
    :memory => @memory.units
  }
}

// Whether a copy of one service is barred from sharing a machine with a copy of the other.
pub fn must_stay_apart(a: Service, b: Service) -> Bool {
  claim if a.id == b.id { result == (a.is_spread or b.is_spread) }
  claim if a.id != b.id { result == (a.avoids.has(b.id) or b.avoids.has(a.id)) }

  if a.id == b.id { return a.is_spread or b.is_spread }
  a.avoids.has(b.id) or b.avoids.has(a.id)
}

pub type Workload {
  pub readonly services: List<Service> = [],
  pub zones: ZoneCount = 3,
  // If this is set, a fleet rents one more machine in each zone where it runs a copy.
  pub keeps_spares: Bool = false,
  // Every machine keeps this much for its own system.
  pub reserved_cpu: Reserve = 0.25,
  pub reserved_memory: Reserve = 1,
}
  // allow(slow-guard): There are only 20 ids, so a longer list fails by its 21st service.
  claim every later in 0..@services.size {
    every earlier in 0..later { @services[earlier].id != @services[later].id }
  }

pub Workload is Json

// Reads the text of a link or a saved list.
pub fn read_workload(text: Str) -> Workload? {
  spec written = json.try_decode<Workload>(text)

  // No rival is named twice, so however long the text is, the workload is small.
  claim if result is some(workload) {
    every service in workload.services { service.avoids.all_distinct(id => id) }
  }

  // Nothing is refused for that, and no figure or rule changes.
  claim (result is none) == (written is none)
  claim if result is some(now) and written is some(was) {
    has_same_settings(now, was)
      and now.services.size == was.services.size
      and every at, service in now.services { means_the_same(service, was.services[at]) }
  }

  workload = try json.try_decode<Workload>(text)
  workload.with_services(workload.services.map(without_repeats))
}

fn without_repeats(service: Service) -> Service {
  claim result.avoids.all_distinct(id => id) and means_the_same(result, service)

  var avoids = List<ServiceId>()
  for id in service.avoids { avoids.push_unique(id) }
  Service { ..service, avoids }
}

spec fn means_the_same(a: Service, b: Service) -> Bool {
  Service { ..a, avoids: b.avoids } == b
    and every id: ServiceId { a.avoids.has(id) == b.avoids.has(id) }
}

// The limit on services holds however a workload was made, even by a link, since no two share an
// id.
pub proof fn services_are_few(workload: Workload) {
  claim workload.services.size <= max_services

  pigeonhole_in_range(workload.services, service => service.id, 0, max_services)
}

pub fn Workload.new(services: [Service] = []) -> Workload {
  var workload = Workload {}
  for service in services { workload.put(service) }
  workload
}

// What each machine keeps for its own system, in hundredths.
pub fn Workload.reserve(self, resource: Resource) -> Int {
  claim if resource == :cpu { Amount.units(result) == @reserved_cpu }
  claim if resource == :memory { Amount.units(result) == @reserved_memory }

  match resource {
    :cpu => @reserved_cpu.units
    :memory => @reserved_memory.units
  }
}

// A full list of the largest copies needs this many hundredths.
pub const most_needed = max_services * max_copies * 102_400

// What all the copies need together, in hundredths.
pub fn Workload.need(self, resource: Resource) -> Int {
  claim 0 <= result <= most_needed
  claim never panics

  proof services_are_few(self)
  @services.sum(service => service.copies * service.need(resource))
}

pub fn Workload.copy_count(self) -> Int {
  claim result == @services.sum(service => service.copies)
  claim 0 <= result <= max_services * max_copies
  claim never panics

  proof services_are_few(self)
  @services.sum(service => service.copies)
}

pub fn Workload.find(self, id: Int) -> Service? { @services.first_where(it => it.id == id) }

// The id for a new service, or none if the list is full.
pub fn Workload.free_id(self) -> ServiceId? {
  claim if result is some(id) {
    every service in @services { service.id != id }
  }

  for id in 0..max_services {
    if not @services.any(service => service.id == id) { return id }
  }

  none
}

// The other services that this one has to stay apart from, whichever of the two names the other.
pub fn Workload.rivals(self, service: Service) -> List<Service> {
  claim every other in @services {
    result.has(other)
      == (other.id != service.id and (service.avoids.has(other.id) or other.avoids.has(service.id)))
  }

  @services.filter(other => other.id != service.id and must_stay_apart(service, other))
}

// The same zones, spares and reserves, for other services.
pub fn Workload.with_services(self, take services: List<Service>) -> Workload {
  proved require services.all_distinct(service => service.id)
  claim identical(result.services, old services) and has_same_settings(result, self)

  Workload {
    services,
    zones: @zones,
    keeps_spares: @keeps_spares,
    reserved_cpu: @reserved_cpu,
    reserved_memory: @reserved_memory,
  }
}

pub spec fn has_same_settings(a: Workload, b: Workload) -> Bool {
  a.zones == b.zones
    and a.keeps_spares == b.keeps_spares
    and a.reserved_cpu == b.reserved_cpu
    and a.reserved_memory == b.reserved_memory
}

pub fn Workload.is_split(self) -> Bool {
  claim result == any a in @services {
    any b in @services { a.pool != b.pool }
  }

  @services.any(service => service.pool == 1) and @services.any(service => service.pool == 2)
}

// One pool's services, as if they were the whole list.
pub fn Workload.in_pool(self, pool: Pool) -> Workload {
  claim result.services == @services.filter(service => service.pool == pool)
  claim has_same_settings(result, self)

  @with_services(@services.filter(service => service.pool == pool))
}

// Whether nothing differs but which pool services are in.
pub spec fn is_regrouping(now: Workload, was: Workload) -> Bool {
  has_same_settings(now, was)
    and now.services.size == was.services.size
    and every at, service in now.services {
      service == Service { ..was.services[at], pool: service.pool }
    }
}

pub fn Workload.use_one_pool(edit self) {
  claim is_regrouping(self, old self) and every service in @services { service.pool == 1 }

  @services = @services.map(service => Service { ..service, pool: 1 })
}

// Whether a service is as it was, apart from any rule that names `id`.
spec fn is_kept(now: Service, was: Service, id: Int) -> Bool {
  Service { ..now, avoids: was.avoids } == was and every other: ServiceId {
    other == id or now.avoids.has(other) == was.avoids.has(other)
  }
}

// An edit to one service never adds, drops or changes another, or a rule between two others.
spec fn keeps_others(now: Workload, was: Workload, id: Int) -> Bool {
  has_same_settings(now, was)
    and (every before in was.services {
      before.id == id or any after in now.services { is_kept(after, before, id) }
    })
    and every after in now.services {
      after.id == id or any before in was.services { before.id == after.id }
    }
}

// Adds a service, or replaces the one that has its id. It keeps the rules that name it.
fn Workload.put(edit self, service: Service) {
  if @services.find_where(other => other.id == service.id) is some(at) {
    @services[at] = service
  } else {
    @services.push(service)
  }
}

fn Workload.forget_rules_naming(edit self, id: Int) {
  @services = @services.map(service => Service {
    ..service,
    avoids: service.avoids.filter(avoided => avoided != id),
  })
}

// Adds or replaces a service. Afterward, it stays apart from just the services that it names.
pub fn Workload.save(edit self, service: Service) {
  claim @services.has(service) and keeps_others(self, old self, service.id)
  claim every other in @services {
    other.id == service.id or must_stay_apart(service, other) == service.avoids.has(other.id)
  }

  @forget_rules_naming(service.id)
  @put(service)
}

pub fn Workload.remove(edit self, id: ServiceId) {
  claim every service in @services { service.id != id and not service.avoids.has(id) }
  claim keeps_others(self, old self, id)

  @forget_rules_naming(id)
  if @services.find_where(service => service.id == id) is some(at) { _ = @services.remove(at) }
}

// Does nothing if that would be too many copies, or fewer than the service's minimum.
pub fn Workload.set_copies(edit self, id: Int, count: Int) {
  claim has_same_settings(self, old self) and @services.size == (old @services).size
  claim every at, was in old @services {
    is_changed = was.id == id and max(1, was.minimum) <= count <= max_copies
    @services[at].copies == (if is_changed { count } else { was.copies })
      and @services[at] == Service { ..was, copies: @services[at].copies }
  }

  service = @find(id) else return
  copies = Copies.of(count) else return
  if copies >= service.minimum { @put(Service { ..service, copies }) }
}
