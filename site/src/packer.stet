// Packs a job onto a fleet. It puts the services in the search's order (order.stet), searches for a
// small layout in each count of zones that's worth trying, and makes a fleet of the best
// (placing.stet).
//
// Only spares make a second count worth trying. The search keeps the zones level, but each zone in
// use costs a spare, so a packing in fewer zones may rent fewer machines. That takes three steps:
// 1. `narrowed` pretends that the type is sold in fewer zones, so the search needs no other change.
// 2. Fewer zones can raise how many copies one may hold, which would spread them less than the real
//    job allows. `can_narrow` rules those counts out, and `search_zones` tries the rest.
// 3. So the best packing keeps the real job's rules too, and `widened` hands it over as it is.
import ./catalog { MachineType }
import ./fleet { Fleet, Job, has_no_empty_machine, size_of, zone_limit }
import ./floor { floor_of }
import ./layout { Layout }
import ./order { as_searched, packing_order, search_gets_same_job }
import ./placing { place_copies }
import ./relisting { is_relisting, is_retyping }
import ./search { is_packed, search }
import ./workload { ZoneCount, services_are_few }

// The same job, as if the type were sold in just the first `zones` zones.
fn narrowed(job: Job, zones: ZoneCount) -> Job {
  Job { workload: job.workload, machine_type: MachineType { ..job.machine_type, zones } }
}

// Whether the copies can keep to this many zones, with none holding more than the real job allows.
fn can_narrow(job: Job, zones: ZoneCount) -> Bool {
  zones <= job.zones()
    and job.workload.services.all(it => zone_limit(it, zones) <= zone_limit(it, job.zones()))
}

// The same machines, as a fleet for the real job.
fn widened(fleet: Fleet, job: Job, zones: ProofOnly<ZoneCount>) -> Fleet {
  proved require identical(fleet.job, narrowed(job, zones)) and can_narrow(job, zones)
  claim identical(result.job, job) and identical(result.machines, fleet.machines)

  Fleet(job, fleet.machines)
}

// The layout's machines, and a spare for each zone that has any.
fn size_with_spares(layout: Layout) -> Int {
  claim never panics

  var spares = 0
  for zone in 0..layout.zones {
    if layout.bins.any(bin => bin.zone == zone) { spares += 1 }
  }

  layout.bins.size + spares
}

// The layout that rents the fewest machines, of those found in all of the job's zones and in fewer.
fn search_zones(job: Job) -> Layout {
  proved require job.is_possible()
  claim identical(result.job, Frozen.of(narrowed(job, result.zones))) and is_packed(result)
  claim can_narrow(job, result.zones)
  claim never panics
  claim terminates

  var best = search(narrowed(job, job.zones()))
  if not job.workload.keeps_spares { return best }
  fewest = floor_of(job).machines
  for zones in 1..job.zones() {
    if not can_narrow(job, zones) { continue }

    // A packing that uses this many zones rents as many spares, and at least `fewest` machines
    // besides, so it can only win if the best has more than that. Smaller counts have had their
    // turn.
    if size_with_spares(best) - zones <= fewest { continue }
    found = search(narrowed(job, zones))
    if size_with_spares(found) < size_with_spares(best) { best = found }
  }

  best
}

// What the layout's fleet will rent, which doesn't depend on which service is which.
spec fn rented_for(layout: Layout) -> Int {
  workload = layout.job.workload
  in_use = range_list(0, workload.zones).count(zone => layout.bins.any(bin => bin.zone == zone))
  layout.bins.size + if workload.keeps_spares { in_use } else { 0 }
}

proof fn relisting_needs_same_zones(listed: Job, job: Job, order: [Size], zones: ZoneCount) {
  require is_relisting(listed, job, order) and can_narrow(listed, zones)
  claim can_narrow(job, zones)

  pigeonhole_in_range(order, at => at, 0, order.size)
}

fn place_and_widen(layout: Layout, job: Job, order: [Size]) -> Fleet {
  proved require is_relisting(layout.job, narrowed(job, layout.zones), order)
  proved require is_packed(layout) and can_narrow(job, layout.zones)
  claim identical(result.job, job) and has_no_empty_machine(result)
  claim size_of(result) == rented_for(layout)
  claim never panics

  widened(place_copies(layout, narrowed(job, layout.zones), order), job, proof_only(layout.zones))
}

pub fn pack(job: Job) -> Fleet {
  require job.is_possible()
  claim identical(result.job, job)
  claim has_no_empty_machine(result)
  claim size_of(result)
    == rented_for(search_zones(as_searched(job, packing_order(job.workload.services))))
  claim never panics
  claim terminates

  proof services_are_few(job.workload)
  order = packing_order(job.workload.services)
  layout = search_zones(as_searched(job, order))
  proof relisting_needs_same_zones(as_searched(job, order), job, order, layout.zones)
  place_and_widen(layout, job, order)
}

pub proof fn order_changes_no_packing(listed: Job, job: Job, moves: [Size]) {
  require is_relisting(listed, job, moves) and job.is_possible() and listed.is_possible()
  require is_retyping(listed.workload.services, job.workload.services, moves)
  claim size_of(pack(listed)) == size_of(pack(job))

  services_are_few(job.workload)
  search_gets_same_job(listed, job, moves)
}
