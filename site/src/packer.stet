// The search for a small fleet. It fills machines greedily, and then keeps emptying a few and
// filling them again in another way. Finding the very smallest is NP-hard, so it may miss that.
import random { Rng }
import ./draft { Draft }
import ./fleet { Fleet, Job, Machine }
import ./floor { floor_of }
import ./order { packing_order }

// A round takes longer when there are more copies, so a large workload gets fewer of them.
const most_rounds = 1000
const effort = 40_000

// A round that leaves the machines this much looser is still kept, to get out of dead ends.
const slack = 0.02

// A part of one machine's room, from 0 to 1 in each resource.
data Share { cpu: F64, memory: F64 }

// Each service has the share that one copy takes, and a weight that says how eagerly it's placed.
type Search { order: List<Size>, shares: List<Share>, weights: List<F64>, rng: Rng }

fn Search.new(job: Job) -> Search {
  shares = job.workload.services.map(service => Share {
    cpu: F64(service.need(:cpu)) / F64(job.room(:cpu)),
    memory: F64(service.need(:memory)) / F64(job.room(:memory)),
  })

  order = packing_order(job.workload.services)

  // The seed is fixed, so that the same services always get the same price.
  Search { order, shares, weights: List.filled(shares.size, 1.0), rng: random.new(1) }
}

// The zone that can take the most of what's waiting. Room beyond that only settles ties, which
// keeps the zones level.
fn Search.pick_zone(self, draft: Draft) -> Size {
  var best: Size = 0, most = 0.0
  for zone in 0..draft.job.zones() {
    var room = 0.0
    for service in @order {
      tally = draft.tallies[service]
      if tally.waiting == 0 { continue }
      share = @shares[service]
      copies = F64(min(tally.zone_room[zone], tally.waiting)) + 0.01 * F64(tally.zone_room[zone])
      room += copies * (share.cpu + share.memory) * @weights[service]
    }

    if room > most { (best, most) = (zone, room) }
  }

  best
}

// The candidate whose shape best matches what's free, favoring those with many copies waiting.
fn Search.pick_service(self, draft: Draft, candidates: [Size], free: Share) -> Size {
  var best = candidates[0], most = 0.0
  for service in candidates {
    fit = @shares[service].cpu * free.cpu + @shares[service].memory * free.memory
    score = fit * fit * @weights[service] * F64(draft.tallies[service].waiting)
    if score > most { (best, most) = (service, score) }
  }

  best
}

// Starts a machine, and adds copies until the draft has refused every service.
fn Search.fill_machine(self, edit draft: Draft) {
  claim draft.job == old draft.job

  zone = @pick_zone(draft)
  var candidates = List<Size>(), free = Share { cpu: 1.0, memory: 1.0 }
  for service in @order {
    if draft.is_wanted(service, zone) { candidates.push(service) }
  }

  var service = @pick_service(draft, candidates, free)
  var is_placed = draft.start_machine(service, zone)
  if not is_placed { panic("every copy fits on an empty machine") }
  loop {
    if is_placed {
      free.cpu -= @shares[service].cpu
      free.memory -= @shares[service].memory
    } else {
      candidates.retain(other => other != service)
      if candidates.is_empty() { return }
    }

    service = @pick_service(draft, candidates, free)
    is_placed = draft.add_copy(service)
  }
}

fn Search.fill(self, edit draft: Draft) {
  claim draft.is_complete() and draft.job == old draft.job

  while not draft.is_complete() { @fill_machine(edit draft) }
}

// Squaring makes a full machine and a nearly empty one score more than two that are half full.
fn Search.fullness(self, machine: Machine) -> F64 {
  var cpu = 0.0, memory = 0.0
  for resident in machine.residents {
    cpu += @shares[resident].cpu
    memory += @shares[resident].memory
  }

  cpu * cpu + memory * memory
}

fn Search.tightness(self, draft: Draft) -> F64 {
  var total = 0.0
  for machine in draft.machines { total += @fullness(machine) }
  total
}

// One of the emptiest machines, since those are the easiest to do without.
fn Search.pick_loose_machine(edit self, draft: Draft) -> Size {
  var best: Size = 0, least = 0.0
  for at, machine in draft.machines {
    fullness = @fullness(machine) * (1.0 + @rng.float())
    if at == 0 or fullness < least { (best, least) = (at, fullness) }
  }

  best
}

// Empties a loose machine and a few others, and places their copies again with new weights.
fn Search.repack(edit self, edit draft: Draft) {
  claim draft.is_complete() and draft.job == old draft.job

  draft.drop_machine(@pick_loose_machine(draft))
  others = min(@rng.between(2, 7), draft.machines.size)
  for _ in 0..others { draft.drop_machine(@rng.below(draft.machines.size)) }
  for service in @order { @weights[service] = (3.0 * @rng.float()).exp() }
  @fill(edit draft)
}

fn Search.prefers(self, trial: Draft, best: Draft) -> Bool {
  if trial.machines.size != best.machines.size { return trial.machines.size < best.machines.size }
  @tightness(trial) >= @tightness(best) - slack
}

pub fn pack(job: Job) -> Fleet {
  require job.is_possible()
  claim result.job == job

  var search = Search(job), best = Draft(job)
  search.fill(edit best)
  fewest = floor_of(job).machines
  rounds = min(most_rounds, effort / max(1, job.workload.copy_count()))
  for _ in 0..rounds {
    if best.machines.size <= fewest { break }
    var trial = copy best
    search.repack(edit trial)
    if search.prefers(trial, best) { best = trial }
  }

  best.finish()
}
