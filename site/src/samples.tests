// The lists of services that several test files use.
import random
import ./helpers { service, workload_in }
import ./workload { Amount, Minimum, Pool, Service, ServiceId, Workload }

// Two services that are small enough to pack by hand. Each zone has to hold two copies of Web and
// one of Cache, which is 2.5 vCPU and 14 GiB, or 2.75 and 15 with the system's share.
pub fn small_workload() -> Workload {
  Workload([
    Service { id: 0, name: "Web", cpu: 1, memory: 4, copies: 6, minimum: 4 },
    Service { id: 1, name: "Cache", cpu: 0.5, memory: 6, copies: 3, minimum: 2 },
  ])
}

// One Wren 4 holds all three copies, but a zone may hold only one if two have to outlast it.
pub fn three_small_copies(minimum: Minimum = 2) -> Workload {
  Workload([Service { id: 0, name: "Web", cpu: 1, memory: 1, copies: 3, minimum }])
}

pub fn web_apart_from_store(store_pool: Pool) -> Workload {
  Workload([
    Service { id: 0, name: "Web", cpu: 1, memory: 1, copies: 3, minimum: 2, avoids: [1] },
    Service { id: 1, name: "Store", cpu: 1, memory: 6, copies: 3, minimum: 2, pool: store_pool },
  ])
}

pub fn encoder_and_cache() -> Workload {
  Workload([
    Service { id: 0, name: "Encoder", cpu: 3, memory: 2, copies: 6, minimum: 4 },
    Service { id: 1, name: "Cache", cpu: 0.5, memory: 14, copies: 6, minimum: 4, pool: 2 },
  ])
}

pub fn web_and_batch() -> Workload {
  Workload([
    Service { id: 0, name: "Web", cpu: 1, memory: 1, copies: 3, minimum: 2 },
    Service { id: 1, name: "Batch", cpu: 3, memory: 12, copies: 2, minimum: 0, pool: 2 },
  ])
}

// A zone may hold two of these six copies.
pub fn six_large_copies() -> Workload { Workload([service(0, 1, 7, 6, minimum: 4)]) }

// These fit six of Wren 32. Each zone has one machine with five of service 1 and two of
// service 2, and another with three of service 1 and six of service 3.
pub fn encoding_workload() -> Workload {
  workload_in(3, [
    service(0, 2, 3, 2, minimum: 1),
    service(1, 4, 4, 24, minimum: 16),
    service(2, 0.1, 4, 6, minimum: 4),
    service(3, 2, 0.25, 18, minimum: 12, avoids: [2]),
  ])
}

// In two zones, these fit six of Swift 16.
pub fn chat_services() -> List<Service> {
  [
    service(0, 0.25, 3, 4, minimum: 2),
    service(1, 0.5, 0.25, 18, minimum: 9),
    service(2, 2, 6, 24, minimum: 12),
    service(3, 0.5, 1, 8, minimum: 3),
    service(4, 1, 0.25, 18, minimum: 9, avoids: [0]),
  ]
}

// Its copies have awkward sizes, so that many of its fleets are above their "at least" figures.
pub fn drawn_list(seed: Int) -> Workload {
  var rng = random.new(u64(seed)), services = List<Service>()
  for id in 0..2 + rng.below(3) {
    (cpu, memory) = (Amount.units(50 + 50 * rng.below(6)), Amount.units(50 + 150 * rng.below(7)))
    copies = 1 + rng.below(12)
    var avoids = List<ServiceId>()
    for earlier in 0..id {
      if rng.below(3) < seed % 3 { avoids.push(earlier) }
    }

    minimum = copies * rng.below(3) / 3
    services.push(
      service(id, cpu, memory, copies, minimum: minimum, is_spread: rng.chance(0.1), avoids: avoids)
    )
  }

  workload_in(3, services, keeps_spares: rng.chance(0.5))
}
