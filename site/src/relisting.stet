// What it means to list the same services in another order, and a form of a list that shows nothing
// but what its services are. The search sees only that form, which is why rule 5 holds.
import ./fleet { Job }
import ./workload { Service, ServiceId, has_same_settings, max_services, must_stay_apart }

// Whether two services differ at most in their ids, their names, their pools and whom they avoid.
pub spec fn has_same_figures(a: Service, b: Service) -> Bool {
  a.cpu == b.cpu
    and a.memory == b.memory
    and a.copies == b.copies
    and a.minimum == b.minimum
    and a.is_spread == b.is_spread
}

// Whether this has each position in a list of `size` just once.
pub spec fn is_order(order: [Size], size: Int) -> Bool {
  order.size == size and (every at in order { at < size }) and order.all_distinct(at => at)
}

// Whether `listed` is the same services in another order: `order` has the position that each had.
// Their ids and names may differ, and so may which of two rivals names the other.
pub spec fn is_reordering(listed: [Service], services: [Service], order: [Size]) -> Bool {
  is_order(order, services.size) and listed.size == services.size and every a, service in listed {
    has_same_figures(service, services[order[a]]) and every b, other in listed {
      must_stay_apart(service, other) == must_stay_apart(services[order[a]], services[order[b]])
    }
  }
}

// Whether two jobs differ only in how their services are listed.
pub spec fn is_relisting(listed: Job, job: Job, order: [Size]) -> Bool {
  is_reordering(listed.workload.services, job.workload.services, order)
    and has_same_settings(listed.workload, job.workload)
    and identical(listed.machine_type, job.machine_type)
}

// Whether someone could have typed `listed` in place of `services`. Each keeps its name, and any
// that share one, as only those in a hand-made link can, keep their ids too.
pub spec fn is_retyping(listed: [Service], services: [Service], moves: [Size]) -> Bool {
  is_reordering(listed, services, moves) and every a, service in listed {
    service.name == services[moves[a]].name and every b, other in listed {
      a == b or service.name != other.name or service.id == services[moves[a]].id
    }
  }
}

// Whether `order` takes a reordered list's services just as `original` takes the first list's.
pub spec fn takes_same(order: [Size], original: [Size], moves: [Size]) -> Bool {
  order.size == original.size
    and every place, at in order { at < moves.size and moves[at] == original[place] }
}

fn anonymized_at(services: [Service], order: [Size], id: ServiceId) -> Service {
  proved require is_order(order, services.size) and id < services.size <= max_services
  claim is_anonymized(result, services, order, id)
  claim never panics

  service = services[order[id]]
  var avoids = List<ServiceId>()
  for other, at in order {
    invariant avoids.map(it => Int(it))
      == range_list(0, other).filter(it => must_stay_apart(service, services[order[it]]))

    if must_stay_apart(service, services[at]) { avoids.push(other) }
  }

  Service { ..service, id, name: "service", avoids, pool: 1 }
}

spec fn is_anonymized(service: Service, services: [Service], order: [Size], id: Int) -> Bool {
  require is_order(order, services.size) and 0 <= id < services.size

  service.id == id
    and service.name == "service"
    and service.pool == 1
    and has_same_figures(service, services[order[id]])
    and service.avoids.map(it => Int(it)) == range_list(0, order.size)
      .filter(it => must_stay_apart(services[order[id]], services[order[it]]))
}

// The services in the given order, with no trace of the names, ids or pools that they had.
pub fn anonymized(services: [Service], order: [Size]) -> List<Service> {
  proved require is_order(order, services.size) and services.size <= max_services
  claim result.size == services.size
  claim every id, service in result { is_anonymized(service, services, order, id) }
  claim is_reordering(result, services, order)
  claim never panics

  var plain = List<Service>()
  for id in 0..order.size { plain.push(anonymized_at(services, order, id)) }
  plain
}

pub proof fn anonymized_alike(
  listed: [Service],
  order: [Size],
  services: [Service],
  original: [Size],
  moves: [Size],
) {
  require is_reordering(listed, services, moves) and services.size <= max_services
  require is_order(order, listed.size) and is_order(original, services.size)
  require takes_same(order, original, moves)
  claim identical(anonymized(listed, order), anonymized(services, original))

  spec ours = anonymized(listed, order)
  spec theirs = anonymized(services, original)
  prove every id in 0..services.size { identical(ours[id], theirs[id]) } by {
    filter_same(
      range_list(0, services.size),
      it => must_stay_apart(listed[order[id]], listed[order[it]]),
      it => must_stay_apart(services[original[id]], services[original[it]]),
    )
  }
}
