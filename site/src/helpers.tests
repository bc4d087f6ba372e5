// Ways to build services, lists and jobs, by hand or from generated values.
import ./catalog { Gib, MachineType, Vcpus }
import ./fleet { Job }
import ./quotes { Quote }
import ./workload {
  Amount, Copies, Minimum, Need, Pool, Service, ServiceId, Workload, ZoneCount, must_stay_apart,
}

pub fn service(
  id: ServiceId,
  cpu: Need,
  memory: Need,
  copies: Copies,
  minimum: Minimum = 0,
  is_spread: Bool = false,
  avoids: List<ServiceId> = [],
  pool: Pool = 1,
) -> Service {
  Service { id, name: "service {id}", cpu, memory, copies, minimum, is_spread, avoids, pool }
}

// Each machine keeps 0.25 vCPU and 1 GiB, as it does when the page starts.
pub fn workload_in(zones: ZoneCount, services: [Service], keeps_spares: Bool = false) -> Workload {
  var workload = Workload(services)
  (workload.zones, workload.keeps_spares) = (zones, keeps_spares)
  workload
}

pub fn with_spares(take workload: Workload) -> Workload {
  workload.keeps_spares = true
  workload
}

// The same services, as someone would have them who added them in this order. Each takes the next
// id, and names the earlier ones that it stays apart from.
pub fn retyped(services: [Service], order: [Int]) -> List<Service> {
  List.filled_by(order.size, id => {
    typed = services[order[id]]
    var avoids = List<ServiceId>()
    for earlier in 0..id {
      if must_stay_apart(typed, services[order[earlier]]) { avoids.push(earlier) }
    }

    Service { ..typed, id, avoids }
  })
}

// A job on machines that cost $10 each, and keep nothing for their own system.
pub fn job_for(services: [Service], vcpus: Vcpus, gib: Gib, zones: ZoneCount = 3) -> Job {
  var workload = Workload(services)
  (workload.zones, workload.reserved_cpu, workload.reserved_memory) = (zones, 0, 0)
  machine_type = MachineType {
    name: "Test",
    family: :general,
    chip: :x86,
    vcpus,
    gib,
    zones: 4,
    monthly_price: 10,
  }

  Job { workload, machine_type }
}

type Small = Int where 0 <= it <= 5

// What a test generates, in ranges that are small enough for services to compete for room.
pub data Sketch {
  cpu: Small,
  memory: Small,
  copies: Small,
  // How many of its copies it can afford to lose.
  can_lose: Small,
  avoids: Small,
  is_spread: Bool,
}

pub fn services_from(sketches: [Sketch], most_services: Int) -> List<Service> {
  var services = List<Service>()
  for id, sketch in sketches[..min(most_services, sketches.size)] {
    copies = 1 + sketch.copies
    services.push(
      service(
        id,
        Amount.units(50 + 50 * sketch.cpu),
        Amount.units(100 + 125 * sketch.memory),
        copies,
        minimum: max(0, copies - sketch.can_lose),
        is_spread: sketch.is_spread,
        avoids: [3 * sketch.avoids],
      )
    )
  }

  services
}

pub fn quote_named(quotes: [Quote], name: Str) -> Quote {
  quotes.first_where(quote => quote.name() == name) else panic("the type has a price")
}
