// The search's own picture of a packing, in which a move is quick to make and to take back. The
// claims on `Layout` hold between any two moves, so no search can break a rule or lose a copy.
import ./bits { bit, has_bit, most_bits, rival_bits }
import ./fleet { Job, need_at, zone_limit }
import ./workload {
  Resource, Service, ZoneCount, max_copies, max_services, must_stay_apart, services_are_few,
}

pub type Count = Int where 0 <= it <= max_copies

// Amounts are in hundredths. A machine's room is negative if its system takes more than it has.
type Need = Int where 1 <= it <= 102_400
type Room = Int where -1600 <= it <= 102_400

// One service, with no name or id. `rivals` has a bit for each kind that its copies may not join,
// which can include its own.
pub data Kind { cpu: Need, memory: Need, rivals: u32, waiting: Count, zone_room: List<Count> }

// One machine. It has `counts[kind]` copies of each kind, and `held` has a bit for each kind there.
pub data Bin { zone: Size, counts: List<Count>, held: u32, free_cpu: Room, free_memory: Room }

pub type Layout {
  pub readonly job: Frozen<Job>,
  pub readonly kinds: List<Kind>,
  pub readonly bins: List<Bin> = [],
  pub readonly zones: ZoneCount,
  // An empty bin has this much room.
  pub readonly cpu: Room,
  pub readonly memory: Room,
}
  claim @kinds.size == @job.workload.services.size and @kinds.size <= max_services
  claim @zones == @job.zones() and @cpu == @job.room(:cpu) and @memory == @job.room(:memory)
  claim every at, kind in @kinds { describes(kind, at, @job) }
  claim every at, kind in @kinds { is_counted(kind, at, @bins, @job) }
  claim every bin in @bins { keeps_rules(bin, @job) }

spec fn describes(kind: Kind, at: Int, job: Job) -> Bool {
  services = job.workload.services
  kind.cpu == need_at(services, at, :cpu)
    and kind.cpu <= job.room(:cpu)
    and kind.memory == need_at(services, at, :memory)
    and kind.memory <= job.room(:memory)
    and every other in 0..services.size {
      has_bit(kind.rivals, other) == must_stay_apart(services[at], services[other])
    }
}

pub spec fn count_in(bin: Bin, kind: Int) -> Int {
  if 0 <= kind < bin.counts.size { bin.counts[kind] } else { 0 }
}

pub spec fn binned(bins: [Bin], kind: Int) -> Int { bins.sum(bin => count_in(bin, kind)) }

pub spec fn binned_in_zone(bins: [Bin], kind: Int, zone: Int) -> Int {
  bins.sum(bin => if bin.zone == zone { count_in(bin, kind) } else { 0 })
}

// Each copy is waiting or in a bin, and the zones have room for all that are waiting.
spec fn is_counted(kind: Kind, at: Int, bins: [Bin], job: Job) -> Bool {
  service = job.workload.services[at]
  kind.waiting + binned(bins, at) == service.copies
    and kind.zone_room.size == job.zones()
    and kind.waiting <= kind.zone_room.sum()
    and every zone, room in kind.zone_room {
      room + binned_in_zone(bins, at, zone) == zone_limit(service, job.zones())
    }
}

// What a bin's copies need together.
pub spec fn need_of(counts: [Count], services: [Service], resource: Resource) -> Int {
  claim result >= 0

  if counts.size == 0 { return 0 }
  last = counts.size - 1
  need_of(counts[..last], services, resource) + counts[last] * need_at(services, last, resource)
}

pub spec fn has_no_rivals(counts: [Count], services: [Service]) -> Bool {
  counts.size == services.size and every a, count in counts {
    every b in 0..counts.size {
      if count > 0 and counts[b] > Int(a == b) { not must_stay_apart(services[a], services[b]) }
    }
  }
}

pub spec fn keeps_rules(bin: Bin, job: Job) -> Bool {
  services = job.workload.services
  bin.zone < job.zones()
    and has_no_rivals(bin.counts, services)
    and (every kind in 0..most_bits { has_bit(bin.held, kind) == (count_in(bin, kind) > 0) })
    and 0 <= bin.free_cpu == job.room(:cpu) - need_of(bin.counts, services, :cpu)
    and 0 <= bin.free_memory == job.room(:memory) - need_of(bin.counts, services, :memory)
}

fn kind_of(job: Job, at: Size) -> Kind {
  proved require at < job.workload.services.size <= max_services and job.is_possible()
  claim describes(result, at, job) and is_counted(result, at, [], job)
  claim never panics

  service = job.workload.services[at]
  Kind {
    cpu: service.need(:cpu),
    memory: service.need(:memory),
    rivals: rival_bits(job.workload.services, at),
    waiting: service.copies,
    zone_room: List.filled(job.zones(), zone_limit(service, job.zones())),
  }
}

// Each kind is the service at the same position in the job.
pub fn Layout.new(job: Job) -> Layout {
  proved require job.is_possible()
  claim identical(result.job, Frozen.of(job)) and result.bins.is_empty()
  claim never panics

  proof services_are_few(job.workload)
  kinds = List.filled_by(job.workload.services.size, at => kind_of(job, at))
  Layout {
    job: Frozen.of(job),
    kinds,
    zones: job.zones(),
    cpu: job.room(:cpu),
    memory: job.room(:memory),
  }
}

pub spec fn Layout.waiting(self) -> Int { @kinds.sum(kind => kind.waiting) }

pub fn Layout.is_complete(self) -> Bool {
  claim result == (@waiting() == 0)

  @kinds.all(kind => kind.waiting == 0)
}

pub spec fn Bin.size(self) -> Int { @counts.sum() }

pub fn Layout.is_vacant(self, at: Size) -> Bool {
  proved require at < @bins.size
  claim result == (@bins[at].size() == 0)
  claim never panics

  @bins[at].held == 0
}

pub spec fn Layout.are_apart(self, a: Int, b: Int) -> Bool {
  services = @job.workload.services
  0 <= a < services.size and 0 <= b < services.size and must_stay_apart(services[a], services[b])
}

pub fn Layout.are_rivals(self, a: Size, b: Size) -> Bool {
  proved require a < @kinds.size and b < @kinds.size
  claim result == @are_apart(a, b)
  claim never panics

  (@kinds[a].rivals & bit(b)) != 0
}

// Whether a copy of the kind is waiting, and the zone may take it.
pub spec fn Layout.wants(self, kind: Int, zone: Int) -> Bool {
  0 <= kind < @kinds.size
    and 0 <= zone < @zones
    and @kinds[kind].waiting > 0
    and @kinds[kind].zone_room[zone] > 0
}

pub spec fn Layout.allows(self, at: Int, kind: Int) -> Bool {
  0 <= at < @bins.size
    and @wants(kind, @bins[at].zone)
    and @kinds[kind].cpu <= @bins[at].free_cpu
    and @kinds[kind].memory <= @bins[at].free_memory
    and every other in 0..@kinds.size {
      count_in(@bins[at], other) == 0 or not @are_apart(kind, other)
    }
}

proof fn nothing_needs_nothing(counts: [Count], services: [Service], resource: Resource) {
  require every count in counts { count == 0 }
  claim need_of(counts, services, resource) == 0
}

// Any copy can go in an empty bin, if its zone may take it.
pub proof fn Layout.vacant_bin_allows(self, at: Int) {
  require 0 <= at < @bins.size
  claim every kind in 0..@kinds.size {
    if @bins[at].size() == 0 and @wants(kind, @bins[at].zone) { @allows(at, kind) }
  }

  if @bins[at].size() == 0 {
    // All of its processors are free.
    nothing_needs_nothing(@bins[at].counts, @job.workload.services, :cpu)

    // So is all of its memory.
    nothing_needs_nothing(@bins[at].counts, @job.workload.services, :memory)
  }
}

// No copy is ever left with nowhere to go.
pub proof fn Layout.some_zone_has_room(self) {
  claim every kind in @kinds {
    kind.waiting == 0 or any room in kind.zone_room { room > 0 }
  }
}

// Whether a copy of the kind is waiting, and may go in the bin as it stands.
pub fn Layout.can_add(self, at: Size, kind: Size) -> Bool {
  proved require at < @bins.size and kind < @kinds.size
  claim result == @allows(at, kind)
  claim never panics

  wanted = @kinds[kind]
  if wanted.waiting == 0 { return false }
  bin = @bins[at]
  wanted.cpu <= bin.free_cpu
    and wanted.memory <= bin.free_memory
    and (wanted.rivals & bin.held) == 0
    and wanted.zone_room[bin.zone] > 0
}

// Whether the bin's zone has room for the kind, and the bin's own copies of it don't bar another.
pub fn Layout.could_gain(self, at: Size, kind: Size) -> Bool {
  proved require at < @bins.size and kind < @kinds.size
  claim if result { @kinds[kind].zone_room[@bins[at].zone] > 0 }
  claim never panics

  bin = @bins[at]
  @kinds[kind].zone_room[bin.zone] > 0 and not (@are_rivals(kind, kind) and bin.counts[kind] > 0)
}

// Of the kinds that can be added to the bin, the one with the highest score.
pub inline fn Layout.best_to_add(self, at: Size, score_of: fn(Size) -> F64) -> Size? {
  proved require at < @bins.size
  claim if result is some(kind) { @allows(at, kind) }
  claim if result is none {
    every kind in 0..@kinds.size { not @allows(at, kind) }
  }

  var best: Size? = none, most = 0.0
  for kind in 0..@kinds.size {
    if not @can_add(at, kind) { continue }
    score = score_of(kind)
    if best is none or score > most { (best, most) = (kind, score) }
  }

  best
}

// The most copies of the kind that the bin could have, without taking any from another.
pub spec fn Layout.reach(self, at: Int, kind: Int) -> Int {
  require 0 <= at < @bins.size and 0 <= kind < @kinds.size

  count_in(@bins[at], kind) + min(@kinds[kind].waiting, @kinds[kind].zone_room[@bins[at].zone])
}

// Whether copies have only moved in and out of this one bin since `before`.
pub spec fn Layout.only_changed(self, at: Int, before: Layout) -> Bool {
  identical(@job, before.job)
    and 0 <= at < @bins.size == before.bins.size
    and @bins[at].zone == before.bins[at].zone
    and (every other, bin in @bins { other == at or identical(bin, before.bins[other]) })
    and every kind in 0..@kinds.size { @reach(at, kind) == before.reach(at, kind) }
}

proof fn need_with(
  counts: [Count],
  kind: Int,
  count: Count,
  services: [Service],
  resource: Resource,
) {
  require 0 <= kind < counts.size
  claim need_of(counts.with_item_at(kind, count), services, resource)
    == need_of(counts, services, resource)
      + (count - counts[kind]) * need_at(services, kind, resource)

  if kind < counts.size - 1 {
    need_with(counts[..counts.size - 1], kind, count, services, resource)
  }
}

// Moves `change` copies of the kind into the bin, or if that's negative, out of it.
fn Bin.shift(edit self, kind: Size, moved: Kind, change: Int, job: ProofOnly<Job>) {
  proved require keeps_rules(self, job)
    and kind < @counts.size <= max_services
    and describes(moved, kind, job)
  proved require 0 <= @counts[kind] + change <= max_copies and change <= 1
  proved require change <= 0
    or (moved.cpu <= @free_cpu and moved.memory <= @free_memory and (moved.rivals & @held) == 0)
  claim keeps_rules(self, job) and @zone == old @zone
  claim @counts == (old @counts).with_item_at(kind, old @counts[kind] + change)
  claim if change <= 0 {
    @free_cpu >= old @free_cpu and @free_memory >= old @free_memory
  }

  claim never panics

  proof need_with(@counts, kind, @counts[kind] + change, job.workload.services, :cpu)
  proof need_with(@counts, kind, @counts[kind] + change, job.workload.services, :memory)
  @counts[kind] += change
  @held = if @counts[kind] > 0 { @held | bit(kind) } else { @held & ~bit(kind) }
  @free_cpu -= change * moved.cpu
  @free_memory -= change * moved.memory
}

// Puts a waiting copy in a bin, or if `change` is negative, sends that many back to wait.
pub fn Layout.add(edit self, at: Size, kind: Size, change: Int) {
  proved require at < @bins.size and kind < @kinds.size
  proved require (change == 1 and @allows(at, kind)) or -count_in(@bins[at], kind) <= change <= 0
  claim @only_changed(at, old self)
  claim @bins[at].counts
    == (old @bins[at].counts).with_item_at(kind, old @bins[at].counts[kind] + change)
  claim @waiting() == old @waiting() - change and @bins[at].size() == old @bins[at].size() + change
  claim every other in 0..@kinds.size {
    if change <= 0 and (old self).wants(other, @bins[at].zone) { @wants(other, @bins[at].zone) }
  }

  claim every other in 0..@kinds.size {
    if change <= 0 and (old self).allows(at, other) { @allows(at, other) }
  }

  claim never panics

  @bins[at].shift(kind, @kinds[kind], change, proof_only(@job))
  edit moved = @kinds[kind]
  moved.waiting -= change
  moved.zone_room[@bins[at].zone] -= change
}

// Puts a bin back as it was.
pub fn Layout.restore(edit self, at: Size, take earlier: Bin) {
  proved require at < @bins.size and keeps_rules(earlier, @job) and earlier.zone == @bins[at].zone
  proved require every kind in 0..@kinds.size { count_in(earlier, kind) <= @reach(at, kind) }
  claim identical(@job, old @job) and identical(@bins, (old @bins).with_item_at(at, old earlier))
  claim never panics

  prove every kind, moved in @kinds {
    moved.zone_room[earlier.zone] + @bins[at].counts[kind] <= max_copies
      and moved.waiting + @bins[at].counts[kind] <= max_copies
  }

  for kind, edit moved in @kinds {
    change = earlier.counts[kind] - @bins[at].counts[kind]
    moved.waiting -= change
    moved.zone_room[earlier.zone] -= change
  }

  @bins[at] = earlier
}

// Returns the new bin's position.
pub fn Layout.open_bin(edit self, zone: Size) -> Size {
  proved require zone < @zones and not @kinds.is_empty()
  claim identical(@job, old @job) and identical(@kinds, old @kinds)
  claim result == (old @bins).size == @bins.size - 1 and identical(@bins[..result], old @bins)
  claim @bins[result].zone == zone and @bins[result].size() == 0
  claim never panics

  counts: List<Count> = List.filled(@kinds.size, 0)
  @bins.push(Bin { zone, counts, held: 0, free_cpu: @cpu, free_memory: @memory })
  @bins.size - 1
}

// Gives up a bin, so that its copies are waiting again.
pub fn Layout.drop_bin(edit self, at: Size) {
  proved require at < @bins.size
  claim identical(@job, old @job) and identical(@bins, (old @bins).swap_removed(at))
  claim @waiting() == old @waiting() + old @bins[at].size()
  claim never panics

  dropped = @bins.swap_remove(at)
  for kind, edit moved in @kinds {
    moved.waiting += dropped.counts[kind]
    moved.zone_room[dropped.zone] += dropped.counts[kind]
  }
}
