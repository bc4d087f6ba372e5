// Packs a job onto a fleet. It puts the services in the search's order (order.stet), searches for a
// small layout in each count of zones that's worth trying, and makes a fleet of the best
// (placing.stet).
import ./fleet { Fleet, Job, has_no_empty_machine, size_of }
import ./floor { floor_of }
import ./layout { Layout }
import ./order { as_searched, packing_order, search_gets_same_job }
import ./placing { fleet_of }
import ./relisting { is_relisting, is_retyping }
import ./search { is_packed, search }
import ./workload { ZoneCount, services_are_few }

// The layout's machines, and a spare for each zone that has any.
fn size_with_spares(layout: Layout) -> Int {
  claim never panics

  var spares = 0
  for zone in 0..layout.zones {
    if layout.bins.any(bin => bin.zone == zone) { spares += 1 }
  }

  layout.bins.size + spares
}

// The search keeps the zones level, but each that's in use may cost a spare. So it then tries
// fewer.
fn search_zones(job: Job) -> Layout {
  proved require job.is_possible()
  claim identical(result.job, Frozen.of(job.within(result.zones))) and is_packed(result)
  claim job.can_do_with(result.zones)
  claim never panics
  claim terminates

  var best = search(job.within(job.zones()))
  if not job.workload.keeps_spares { return best }
  fewest = floor_of(job).machines
  for zones in 1..job.zones() {
    if not job.can_do_with(zones) or size_with_spares(best) - zones <= fewest { continue }
    found = search(job.within(zones))
    if size_with_spares(found) < size_with_spares(best) { best = found }
  }

  best
}

// What the layout's fleet will rent, which doesn't depend on which service is which.
spec fn rented_for(layout: Layout) -> Int {
  workload = layout.job.workload
  in_use = range_list(0, workload.zones).count(zone => layout.bins.any(bin => bin.zone == zone))
  layout.bins.size + if workload.keeps_spares { in_use } else { 0 }
}

proof fn relisting_needs_same_zones(listed: Job, job: Job, order: [Size], zones: ZoneCount) {
  require is_relisting(listed, job, order) and listed.can_do_with(zones)
  claim job.can_do_with(zones)

  pigeonhole_in_range(order, at => at, 0, order.size)
}

fn fleet_from(layout: Layout, job: Job, order: [Size]) -> Fleet {
  proved require is_relisting(layout.job, job.within(layout.zones), order)
  proved require is_packed(layout) and job.can_do_with(layout.zones)
  claim identical(result.job, job) and has_no_empty_machine(result)
  claim size_of(result) == rented_for(layout)
  claim never panics

  fleet_of(layout, job.within(layout.zones), order).widened(job, proof_only(layout.zones))
}

pub fn pack(job: Job) -> Fleet {
  require job.is_possible()
  claim identical(result.job, job)
  claim has_no_empty_machine(result)
  claim size_of(result)
    == rented_for(search_zones(as_searched(job, packing_order(job.workload.services))))
  claim never panics
  claim terminates

  proof services_are_few(job.workload)
  order = packing_order(job.workload.services)
  layout = search_zones(as_searched(job, order))
  proof relisting_needs_same_zones(as_searched(job, order), job, order, layout.zones)
  fleet_from(layout, job, order)
}

pub proof fn order_changes_no_packing(listed: Job, job: Job, moves: [Size]) {
  require is_relisting(listed, job, moves) and job.is_possible() and listed.is_possible()
  require is_retyping(listed.workload.services, job.workload.services, moves)
  claim size_of(pack(listed)) == size_of(pack(job))

  services_are_few(job.workload)
  search_gets_same_job(listed, job, moves)
}
