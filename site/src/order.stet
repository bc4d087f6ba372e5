// The order in which the search takes the services. It follows from what they are, and not from
// their ids or their places in the list, so the same services always get the same fleets.
import ./fleet { Job }
import ./relisting { anonymized, anonymized_alike, is_order, is_relisting, is_retyping, takes_same }
import ./workload { Service, max_services, must_stay_apart, services_are_few }

// For each key, how many come before it. Keys that are equal get the same rank.
fn ranks_of<K: Ordered>(keys: [K]) -> List<Int> {
  claim result.size == keys.size and every rank in result { 0 <= rank <= keys.size }

  keys.map(key => keys.count(other => other < key))
}

// Tells apart services that tie by the ranks of their rivals, for as long as that settles a tie.
fn refined(take ranks: List<Int>, rivals: [List<Size>]) -> List<Int> {
  proved require ranks.size == rivals.size
  proved require every list in rivals {
    every at in list { at < rivals.size }
  }

  claim result.size == rivals.size and every rank in result { rank <= rivals.size }
  claim never panics

  // Each pass but the last settles a tie, and there are fewer of those than services.
  for _ in 0..rivals.size {
    invariant ranks.size == rivals.size

    keys = List.filled_by(ranks.size, at => (ranks[at], rivals[at].map(it => ranks[it]).sorted()))
    finer = ranks_of(keys)
    if finer == ranks { break }
    ranks = finer
  }

  ranks
}

fn figures_of(service: Service) -> (Int, Int, Int, Int, Bool) {
  (service.need(:cpu), service.need(:memory), service.copies, service.minimum, service.is_spread)
}

fn positions_in(services: [Service]) -> List<Size> {
  claim result.size == services.size and every at, position in result { position == at }

  List.filled_by(services.size, at => at)
}

fn rivals_of(service: Service, services: [Service]) -> List<Size> {
  claim every at in result { at < services.size }
  claim never panics

  var rivals = List<Size>()
  for at, other in services {
    if must_stay_apart(service, other) { rivals.push(at) }
  }

  rivals
}

// Services that still tie are interchangeable, unless their rules form rings of different sizes or
// the like. Only then does it matter that the earlier one goes first.
fn order_by_traits(services: [Service]) -> List<Size> {
  proved require services.size <= max_services
  claim is_order(result, services.size)
  claim never panics

  var left = positions_in(services), order = List<Size>()
  rivals = services.map(service => rivals_of(service, services))
  var ranks = refined(ranks_of(services.map(figures_of)), rivals)
  while not left.is_empty() {
    invariant is_order(order + left, services.size) and ranks.size == services.size
    invariant every rank in ranks { rank <= services.size + order.size }

    var lowest: Size = 0
    for place, at in left {
      if ranks[at] < ranks[left[lowest]] { lowest = place }
    }

    first = left.remove(lowest)
    order.push(first)
    taken = ranks[first]
    for at, edit rank in ranks {
      if at != first and rank == taken { rank += 1 }
    }

    // Its rivals may now stand out from those of the services that it tied with.
    if not rivals[first].is_empty() { ranks = refined(ranks, rivals) }
  }

  order
}

spec fn is_named_before(services: [Service], a: Int, b: Int) -> Bool {
  0 <= a < services.size
    and 0 <= b < services.size
    and (services[a].name < services[b].name
      or (services[a].name == services[b].name and services[a].id < services[b].id))
}

// The form refuses a name that's taken, so ids only count in a link that was made by hand.
fn order_by_name(services: [Service]) -> List<Size> {
  claim is_order(result, services.size)
  claim result.sorted((a, b) => is_named_before(services, a, b))

  positions_in(services).sorted_by(at => (services[at].name[..], services[at].id))
}

// The items at these positions.
fn picked(items: [Size], positions: [Size]) -> List<Size> {
  proved require every at in positions { at < items.size }
  claim result.size == positions.size
  claim every place, at in positions { result[place] == items[at] }
  claim never panics

  positions.map(at => items[at])
}

// The services' positions in the list, in the order that the search takes them.
pub fn packing_order(services: [Service]) -> List<Size> {
  proved require services.size <= max_services
  claim is_order(result, services.size)
  claim never panics
  claim terminates

  by_name = order_by_name(services)
  picked(by_name, order_by_traits(anonymized(services, by_name)))
}

// All that the search gets to know about a job.
pub fn as_searched(job: Job, order: [Size]) -> Job {
  proved require is_order(order, job.workload.services.size)
  claim is_relisting(result, job, order)
  claim identical(result.workload.services, anonymized(job.workload.services, order))
  claim never panics

  proof services_are_few(job.workload)
  workload = job.workload.with_services(anonymized(job.workload.services, order))
  Job { workload, machine_type: job.machine_type }
}

proof fn names_sort_alike(listed: [Service], services: [Service], moves: [Size]) {
  require is_retyping(listed, services, moves) and services.all_distinct(service => service.id)
  claim takes_same(order_by_name(listed), order_by_name(services), moves)

  spec moved = picked(moves, order_by_name(listed))
  spec original = order_by_name(services)
  orders_are_permutations(moved, original)
  permutation_sorted(moved, original, (a, b) => is_named_before(services, a, b))
}

proof fn orders_are_permutations(a: [Size], b: [Size]) {
  require is_order(a, b.size) and is_order(b, b.size)
  claim is_permutation(a, b)

  pigeonhole_in_range(a, at => at, 0, a.size)
  pigeonhole_in_range(b, at => at, 0, b.size)
}

// However the services are listed, the search gets the very same job.
pub proof fn search_gets_same_job(listed: Job, job: Job, moves: [Size]) {
  spec ours = listed.workload.services
  spec theirs = job.workload.services

  require is_relisting(listed, job, moves) and is_retyping(ours, theirs, moves)
  require theirs.size <= max_services

  claim identical(as_searched(listed, packing_order(ours)), as_searched(job, packing_order(theirs)))

  names_sort_alike(ours, theirs, moves)
  anonymized_alike(ours, order_by_name(ours), theirs, order_by_name(theirs), moves)

  // order_by_traits gets the same list from both, so the final orders match too.
  prove takes_same(packing_order(ours), packing_order(theirs), moves)
}
