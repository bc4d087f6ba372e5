// The order in which the search takes the services. It follows from what they are, and not from
// their ids or their places in the list, so the same services always get the same fleets.
import ./workload { Service, must_stay_apart }

// For each key, how many come before it. Keys that are equal get the same rank.
fn ranks_of<K: Ordered>(keys: [K]) -> List<Int> {
  keys.map(key => keys.count(other => other < key))
}

// Tells apart services that tie by the ranks of their rivals, for as long as that settles a tie.
fn refine(edit ranks: List<Int>, rivals: [List<Size>]) {
  loop {
    keys = List.filled_by(ranks.size, at => (ranks[at], rivals[at].map(it => ranks[it]).sorted()))
    finer = ranks_of(keys)
    if finer == ranks { return }
    ranks = finer
  }
}

fn figures_of(service: Service) -> (Int, Int, Int, Int, Bool) {
  (service.need(:cpu), service.need(:memory), service.copies, service.minimum, service.is_spread)
}

// The services' positions in the list, in the order that the search takes them.
pub fn packing_order(services: [Service]) -> List<Size> {
  positions: List<Size> = List.filled_by(services.size, at => at)
  rivals = services.map(service => positions.filter(at => must_stay_apart(service, services[at])))
  var ranks = ranks_of(services.map(figures_of)), order = List<Size>()
  refine(edit ranks, rivals)
  for rank in 0..services.size {
    // Services that still tie are interchangeable, unless their rules form rings of different
    // sizes or the like. Only then does it matter which name comes first.
    tied = positions.filter(at => ranks[at] == rank)
    first = tied.min_by(at => services[at].name[..]) else panic("every rank is taken in turn")
    order.push(first)
    for at in tied {
      if at != first { ranks[at] += 1 }
    }

    // Its rivals may now stand out from those of the services that it tied with.
    if not rivals[first].is_empty() { refine(edit ranks, rivals) }
  }

  order
}
