import random
import ./helpers { retyped, service }
import ./workload { ServiceId }

// All that the search gets to know about the services.
fn as_packed(services: [Service]) -> List<Service> {
  retyped(services, packing_order(services).map(at => Int(at)))
    .map(it => Service { ..it, name: "any" })
}

test "services that differ only in what they avoid are ordered without their names" (seed: u32) {
  var rng = random.new(seed), services = List<Service>()
  for id in 0..1 + rng.below(20) {
    avoided = rng.below(id + 3)
    services.push(
      service(id, 1, 1, 1 + rng.below(2), avoids: if avoided < id { [avoided] } else { [] })
    )
  }

  var order = List.filled_by(services.size, at => at)
  rng.shuffle(edit order)
  renamed = retyped(services, order).map(it => Service { ..it, name: "renamed {it.id}" })
  expect as_packed(renamed) == as_packed(services)
}

test "rings of three and four like services are taken in one order, however they're listed" (
  seed: u32,
) {
  next: List<ServiceId> = [1, 2, 0, 4, 5, 6, 3]
  services = List.filled_by(7, id => service(id, 1, 1, 1, avoids: [next[id]]))
  var rng = random.new(seed), order = List.filled_by(7, at => at)
  rng.shuffle(edit order)
  expect as_packed(retyped(services, order)) == as_packed(services)
}

test "each figure counts toward the order" {
  plain = service(0, 1, 1, 2)
  other = each(
    service(1, 2, 1, 2),
    service(1, 1, 2, 2),
    service(1, 1, 1, 3),
    service(1, 1, 1, 2, minimum: 1),
    service(1, 1, 1, 2, is_spread: true),
  )
  expect packing_order([Service { ..other, name: "a" }, plain]) == [1, 0]
}

test "services that a link gave one name are still taken in one order" (seed: u32) {
  next: List<ServiceId> = [1, 2, 0, 4, 5, 6, 3]
  services =
    List.filled_by(7, id => Service { ..service(id, 1, 1, 1, avoids: [next[id]]), name: "same" })
  var rng = random.new(seed), shuffled = copy services
  rng.shuffle(edit shuffled)
  expect as_packed(shuffled) == as_packed(services)
}
