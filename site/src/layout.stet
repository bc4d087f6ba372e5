// The search's own picture of a packing, in which a move is quick to make and to take back. None of
// this is proved, since a Draft checks the layout that's chosen.
import ./fleet { Job, zone_limit }
import ./workload { must_stay_apart }

// One service, with no name or id. `rivals` has a bit for each kind that its copies may not join,
// which can include its own. Amounts are whole hundredths, so the floats are exact.
pub data Kind { cpu: F64, memory: F64, rivals: u32, waiting: Int, zone_room: List<Int> }

// One machine. It has `counts[kind]` copies of each kind, and `held` has a bit for each kind there.
pub data Bin { zone: Size, counts: List<Int>, held: u32, free_cpu: F64, free_memory: F64 }

pub type Layout {
  pub readonly kinds: List<Kind>,
  pub readonly bins: List<Bin> = [],
  pub readonly zones: Size,
  // An empty bin has this much room.
  pub readonly cpu: F64,
  pub readonly memory: F64,
}

fn bit(kind: Size) -> u32 { u32(1) << kind }

// For each kind, `order` has its service's position in the workload.
pub fn Layout.new(job: Job, order: [Size]) -> Layout {
  services = order.map(at => job.workload.services[at])
  kinds = services.map(service => {
    var rivals: u32 = 0
    for kind, other in services {
      if must_stay_apart(service, other) { rivals |= bit(kind) }
    }

    Kind {
      cpu: F64(service.need(:cpu)),
      memory: F64(service.need(:memory)),
      rivals,
      waiting: service.copies,
      zone_room: List.filled(job.zones(), zone_limit(service, job.zones())),
    }
  })

  Layout { kinds, zones: job.zones(), cpu: F64(job.room(:cpu)), memory: F64(job.room(:memory)) }
}

pub fn Layout.is_complete(self) -> Bool { @kinds.all(kind => kind.waiting == 0) }

pub fn Layout.are_rivals(self, a: Size, b: Size) -> Bool { (@kinds[a].rivals & bit(b)) != 0 }

// Whether a copy of the kind is waiting, and may go in the bin as it stands.
pub fn Layout.can_add(self, at: Size, kind: Size) -> Bool {
  wanted = @kinds[kind]
  if wanted.waiting == 0 { return false }
  bin = @bins[at]
  wanted.cpu <= bin.free_cpu
    and wanted.memory <= bin.free_memory
    and (wanted.rivals & bin.held) == 0
    and wanted.zone_room[bin.zone] > 0
}

// Whether the bin's zone has room for the kind, and the bin's own copies of it don't bar another.
pub fn Layout.could_gain(self, at: Size, kind: Size) -> Bool {
  bin = @bins[at]
  @kinds[kind].zone_room[bin.zone] > 0 and not (@are_rivals(kind, kind) and bin.counts[kind] > 0)
}

// Of the kinds that can be added to the bin, the one with the highest score.
pub fn Layout.best_to_add(self, at: Size, score_of: fn(Size) -> F64) -> Size? {
  var best: Size? = none, most = 0.0
  for kind in 0..@kinds.size {
    if not @can_add(at, kind) { continue }
    score = score_of(kind)
    if score > most { (best, most) = (kind, score) }
  }

  best
}

// Puts waiting copies in a bin, or if `count` is negative, sends them back to wait.
pub fn Layout.add(edit self, at: Size, kind: Size, count: Int) {
  edit bin = @bins[at]
  edit moved = @kinds[kind]
  bin.counts[kind] += count
  bin.held = if bin.counts[kind] > 0 { bin.held | bit(kind) } else { bin.held & ~bit(kind) }
  bin.free_cpu -= F64(count) * moved.cpu
  bin.free_memory -= F64(count) * moved.memory
  moved.waiting -= count
  moved.zone_room[bin.zone] -= count
}

// Returns the new bin's position.
pub fn Layout.open_bin(edit self, zone: Size) -> Size {
  counts = List.filled(@kinds.size, 0)
  @bins.push(Bin { zone, counts, held: 0, free_cpu: @cpu, free_memory: @memory })
  @bins.size - 1
}

// Gives up a bin, so that its copies are waiting again.
pub fn Layout.drop_bin(edit self, at: Size) {
  for kind in 0..@kinds.size { @add(at, kind, -@bins[at].counts[kind]) }
  _ = @bins.swap_remove(at)
}
