import ./catalog { Gib, MachineType, Vcpus }
import ./fleet { Job }
import ./quotes { Quote }
import ./workload {
  Amount, Copies, Minimum, Need, Pool, Service, ServiceId, Workload, ZoneCount, must_stay_apart,
}

pub fn service(
  id: ServiceId,
  cpu: Need,
  memory: Need,
  copies: Copies,
  minimum: Minimum = 0,
  is_spread: Bool = false,
  avoids: List<ServiceId> = [],
  pool: Pool = 1,
) -> Service {
  Service { id, name: "service {id}", cpu, memory, copies, minimum, is_spread, avoids, pool }
}

// Each machine keeps 0.25 vCPU and 1 GiB, as it does when the page starts.
pub fn workload_in(zones: ZoneCount, services: [Service], keeps_spares: Bool = false) -> Workload {
  var workload = Workload(services)
  (workload.zones, workload.keeps_spares) = (zones, keeps_spares)
  workload
}

pub fn with_spares(take workload: Workload) -> Workload {
  workload.keeps_spares = true
  workload
}

// These fit six of Wren 32. Each zone has one machine with five of service 1 and two of
// service 2, and another with three of service 1 and six of service 3.
pub fn encoding_workload() -> Workload {
  workload_in(3, [
    service(0, 2, 3, 2, minimum: 1),
    service(1, 4, 4, 24, minimum: 16),
    service(2, 0.1, 4, 6, minimum: 4),
    service(3, 2, 0.25, 18, minimum: 12, avoids: [2]),
  ])
}

// In two zones, these fit six of Swift 16.
pub fn chat_services() -> List<Service> {
  [
    service(0, 0.25, 3, 4, minimum: 2),
    service(1, 0.5, 0.25, 18, minimum: 9),
    service(2, 2, 6, 24, minimum: 12),
    service(3, 0.5, 1, 8, minimum: 3),
    service(4, 1, 0.25, 18, minimum: 9, avoids: [0]),
  ]
}

// The same services, as someone would have them who added them in this order. Each takes the next
// id, and names the earlier ones that it stays apart from.
pub fn retyped(services: [Service], order: [Int]) -> List<Service> {
  List.filled_by(order.size, id => {
    typed = services[order[id]]
    var avoids = List<ServiceId>()
    for earlier in 0..id {
      if must_stay_apart(typed, services[order[earlier]]) { avoids.push(earlier) }
    }

    Service { ..typed, id, avoids }
  })
}

// A job on machines that cost $10 each, and keep nothing for their own system.
pub fn job_for(services: [Service], vcpus: Vcpus, gib: Gib, zones: ZoneCount = 3) -> Job {
  var workload = Workload(services)
  (workload.zones, workload.reserved_cpu, workload.reserved_memory) = (zones, 0, 0)
  machine_type = MachineType {
    name: "Test",
    family: :general,
    chip: :x86,
    vcpus,
    gib,
    zones: 4,
    monthly_price: 10,
  }

  Job { workload, machine_type }
}

type Small = Int where 0 <= it <= 5

// What a test generates, in ranges that are small enough for services to compete for room.
pub data Sketch {
  cpu: Small,
  memory: Small,
  copies: Small,
  spare: Small,
  avoids: Small,
  is_spread: Bool,
}

pub fn services_from(sketches: [Sketch], most_services: Int) -> List<Service> {
  var services = List<Service>()
  for id, sketch in sketches[..min(most_services, sketches.size)] {
    copies = 1 + sketch.copies
    services.push(
      service(
        id,
        Amount.units(50 + 50 * sketch.cpu),
        Amount.units(100 + 125 * sketch.memory),
        copies,
        minimum: max(0, copies - sketch.spare),
        is_spread: sketch.is_spread,
        avoids: [3 * sketch.avoids],
      )
    )
  }

  services
}

pub fn quote_named(quotes: [Quote], name: Str) -> Quote {
  quotes.first_where(quote => quote.name() == name) else panic("the type has a price")
}

// A zone may hold two of these six copies.
pub fn six_large_copies() -> Workload { Workload([service(0, 1, 7, 6, minimum: 4)]) }
