// The search for a small fleet. It fills machines greedily. Then, round after round, it gives one
// up and trades the waiting copies for lighter ones on the others, until none is left over. A
// service grows heavier while it waits, so those that are hard to place end up placed first.
// Finding the very smallest fleet is NP-hard, so it may miss that. It knows nothing of spares.
import ./fleet { Job }
import ./floor { floor_of }
import ./layout { Layout }
import ./workload { max_copies, max_services }

// The work that one type gets, counted in looks at a service. A few copies need less of it.
const most_work = 180_000
const work_per_copy = 10_000

// A round is given up after this many trades.
const most_trades = 150

// A service's urgency is multiplied by this each time that it's found waiting.
const growth = 1.02

// A round starts with every service at least this urgent, where the most urgent has about 1.
const least_urgency = 0.01

// No bin is empty, so there are never more of them than copies.
const most_bins = max_services * max_copies

// In a browser, the random library's 64-bit numbers would take up to a third of the search's time.
// The seed is fixed, so that the same services always get the same price.
type Dice { state: u32 = 1 }

fn Dice.below(edit self, count: Size) -> Size {
  proved require 0 < count <= most_bins
  claim result < count

  @state = @state *% 1_664_525 +% 1_013_904_223
  Int(@state >> 16) * count / 65_536
}

// One of the `count` kinds for which `is_allowed` is true.
inline fn Dice.pick(edit self, count: Size, is_allowed: fn(Size) -> Bool) -> Size {
  proved require count <= max_services and any kind in 0..count { is_allowed(kind) }
  claim result < count and is_allowed(result)

  start = @below(count)
  for kind in start..count {
    if is_allowed(kind) { return kind }
  }

  for kind in 0..start {
    if is_allowed(kind) { return kind }
  }

  never
}

// Each kind has the share of a machine that one copy takes, and an urgency. These only steer the
// search, so no proof depends on their values.
type Search {
  layout: Layout,
  shares: List<F64>,
  urgencies: List<F64>,
  dice: Dice = Dice {},
  work_left: Size,
}
  claim @shares.size == @layout.kinds.size and @urgencies.size == @layout.kinds.size

spec fn has_no_empty_bin(layout: Layout) -> Bool {
  every bin in layout.bins { bin.size() > 0 }
}

// Every copy is placed, and no machine is paid for that holds nothing.
pub spec fn is_packed(layout: Layout) -> Bool { layout.waiting() == 0 and has_no_empty_bin(layout) }

fn Search.new(take layout: Layout, work: Size) -> Search {
  claim identical(result.layout, old layout)

  (cpu, memory) = (F64(layout.cpu), F64(layout.memory))
  shares = layout.kinds.map(kind => F64(kind.cpu) / cpu + F64(kind.memory) / memory)
  Search { layout, urgencies: List.filled(shares.size, 1.0), shares, work_left: work }
}

fn Search.weight(self, kind: Size) -> F64 { @shares[kind] * @urgencies[kind] }

fn Search.weight_of(self, at: Size) -> F64 {
  proved require at < @layout.bins.size
  claim never panics

  var total = 0.0
  for kind, count in @layout.bins[at].counts {
    if count > 0 { total += F64(count) * @weight(kind) }
  }

  total
}

// Counts one pass over the services, and what it takes to start one.
fn Search.count_pass(edit self) { @work_left = max(0, @work_left - @shares.size - 3) }

// The zone that can take the most of what's waiting. Room beyond that only settles ties, which
// keeps the zones level. The dice settle those that remain, so that every zone gets tried.
fn Search.pick_zone(edit self) -> Size {
  proved require @layout.waiting() > 0
  claim any kind in 0..@shares.size { @layout.wants(kind, result) }
  claim never panics

  var best: Size? = none, most = 0.0
  for zone in 0..@layout.zones {
    invariant if best is none {
      every it in 0..zone {
        every kind in 0..@shares.size { not @layout.wants(kind, it) }
      }
    }

    var room = 0.0, has_room = false
    for kind, wanted in @layout.kinds {
      invariant has_room == any it in 0..kind { @layout.wants(it, zone) }

      zone_room = wanted.zone_room[zone]
      if wanted.waiting == 0 or zone_room == 0 { continue }
      has_room = true
      room += (F64(min(zone_room, wanted.waiting)) + 0.01 * F64(zone_room)) * @weight(kind)
    }

    room *= F64(1_000_000 + @dice.below(100))
    if has_room and (best is none or room > most) { (best, most) = (zone, room) }
  }

  proof @layout.some_zone_has_room()
  best else never
}

// How well a copy's shape matches what's free, favoring the kinds with many copies waiting.
fn Search.fit(self, at: Size, kind: Size) -> F64 {
  (bin, wanted) = (@layout.bins[at], @layout.kinds[kind])
  (cpu, memory) = (F64(@layout.cpu), F64(@layout.memory))
  overlap = F64(wanted.cpu) * F64(bin.free_cpu) / (cpu * cpu)
    + F64(wanted.memory) * F64(bin.free_memory) / (memory * memory)
  overlap * overlap * F64(wanted.waiting)
}

// A copy's weight, for the part of what's free that it would take.
fn Search.density(self, at: Size, kind: Size) -> F64 {
  (bin, wanted) = (@layout.bins[at], @layout.kinds[kind])
  @weight(kind) / (F64(wanted.cpu) / F64(bin.free_cpu) + F64(wanted.memory) / F64(bin.free_memory))
}

// Opens a bin, and fills it with waiting copies.
fn Search.fill_new_bin(edit self) {
  proved require @layout.waiting() > 0 and has_no_empty_bin(@layout)
  claim identical(@layout.job, old @layout.job) and has_no_empty_bin(@layout)
  claim @layout.bins.size == old @layout.bins.size + 1 and @layout.waiting() < old @layout.waiting()
  claim never panics
  claim terminates

  at = @layout.open_bin(@pick_zone())
  proof @layout.vacant_bin_allows(at)
  spec opened = @layout
  while @layout.best_to_add(at, it => @fit(at, it)) is some(kind) {
    invariant @layout.only_changed(at, opened)
    invariant @layout.waiting() + @layout.bins[at].size() == opened.waiting()
    invariant @layout.bins[at].size() > 0 or identical(@layout, opened)
    decreases @layout.waiting()

    @layout.add(at, kind, 1)
  }
}

// Puts every waiting copy in new bins.
fn Search.fill(edit self) {
  proved require has_no_empty_bin(@layout)
  claim identical(@layout.job, old @layout.job) and is_packed(@layout)
  claim @layout.bins.size <= old @layout.bins.size + old @layout.waiting()
  claim never panics
  claim terminates

  while not @layout.is_complete() {
    invariant @layout.bins.size + @layout.waiting() <= old @layout.bins.size + old @layout.waiting()
    decreases @layout.waiting()

    @fill_new_bin()
  }
}

// One of the lightest bins, since those are the easiest to do without.
fn Search.pick_light_bin(edit self) -> Size {
  proved require not @layout.bins.is_empty()
  claim result < @layout.bins.size
  claim never panics

  var best: Size = 0, least = 0.0
  for at in 0..@layout.bins.size {
    weight = @weight_of(at) * F64(100 + @dice.below(100))
    if at == 0 or weight < least { (best, least) = (at, weight) }
  }

  best
}

// Tries a few bins at random, for one that could gain a copy of the kind.
fn Search.pick_bin_for(edit self, kind: Size) -> Size? {
  proved require 0 < @layout.bins.size <= most_bins
  proved require kind < @shares.size and @layout.kinds[kind].waiting > 0
  claim if result is some(at) {
    at < @layout.bins.size and @layout.wants(kind, @layout.bins[at].zone)
  }

  claim never panics

  for _ in 0..5 {
    at = @dice.below(@layout.bins.size)
    if @layout.could_gain(at, kind) { return at }
  }

  none
}

fn Search.pick_resident(edit self, at: Size) -> Size {
  proved require at < @layout.bins.size and @layout.bins[at].size() > 0
  claim result < @shares.size and @layout.bins[at].counts[result] > 0
  claim never panics

  @dice.pick(@shares.size, kind => @layout.bins[at].counts[kind] > 0)
}

// Takes copies out of the bin until the kind can go in, and then perhaps some more, so that the
// bin can be filled in another way.
fn Search.make_room(edit self, at: Size, kind: Size) {
  proved require at < @layout.bins.size and @layout.wants(kind, @layout.bins[at].zone)
  claim @layout.only_changed(at, old @layout) and @layout.allows(at, kind)
  claim never panics
  claim terminates

  for other in 0..@shares.size {
    if @layout.are_rivals(kind, other) { @layout.add(at, other, -@layout.bins[at].counts[other]) }
  }

  while not @layout.can_add(at, kind) {
    invariant @layout.only_changed(at, old @layout) and @layout.wants(kind, @layout.bins[at].zone)
    decreases @layout.bins[at].size()

    proof @layout.vacant_bin_allows(at)
    other = @pick_resident(at)
    @layout.add(at, other, -1)
    while @layout.bins[at].counts[other] > 0 and not @layout.can_add(at, kind) {
      decreases @layout.bins[at].size()

      @layout.add(at, other, -1)
    }
  }

  if @dice.below(2) == 1 and not @layout.is_vacant(at) {
    other = @pick_resident(at)
    @layout.add(at, other, -1 - @dice.below(@layout.bins[at].counts[other]))
  }
}

// Adds a copy of the kind to the bin, and then whatever else fits.
fn Search.top_up(edit self, at: Size, kind: Size) {
  proved require @layout.allows(at, kind)
  claim @layout.only_changed(at, old @layout) and @layout.bins[at].size() > 0
  claim @work_left <= old @work_left
  claim never panics
  claim terminates

  @count_pass()
  @layout.add(at, kind, 1)
  while @layout.best_to_add(at, it => @density(at, it)) is some(added) {
    invariant @layout.only_changed(at, old @layout) and @layout.bins[at].size() > 0
    decreases @layout.waiting()

    @count_pass()
    @layout.add(at, added, 1)
  }
}

// Forces a waiting copy into a bin, and tops the bin up. That's undone if it leaves it lighter.
fn Search.trade(edit self) {
  proved require @layout.waiting() > 0 and has_no_empty_bin(@layout)
  proved require 0 < @layout.bins.size <= most_bins
  claim identical(@layout.job, old @layout.job) and has_no_empty_bin(@layout)
  claim @layout.bins.size == old @layout.bins.size
  claim @work_left == 0 or @work_left < old @work_left
  claim never panics
  claim terminates

  @count_pass()
  kind = @dice.pick(@shares.size, it => @layout.kinds[it].waiting > 0)
  @urgencies[kind] *= growth
  at = @pick_bin_for(kind) else return
  (before, weight) = (copy @layout.bins[at], @weight_of(at))
  @make_room(at, kind)
  @top_up(at, kind)
  if @weight_of(at) < weight { @layout.restore(at, before) }
}

// Tries to do without a bin, and returns whether it could. Either way, every copy ends up placed.
fn Search.do_without(edit self, at: Size) -> Bool {
  proved require is_packed(@layout)
    and at < @layout.bins.size
    and 1 < @layout.bins.size <= most_bins
  claim identical(@layout.job, old @layout.job) and is_packed(@layout)
  claim @work_left == 0 or @work_left < old @work_left
  claim never panics
  claim terminates

  highest = @urgencies.max() else never
  for edit urgency in @urgencies { urgency = urgency / highest + least_urgency }
  @layout.drop_bin(at)
  for trades in 0..most_trades {
    invariant @work_left <= old @work_left
      and (trades == 0 or @work_left == 0 or @work_left < old @work_left)

    @trade()
    if @layout.is_complete() { return true }
  }

  @fill()
  false
}

pub fn search(job: Job) -> Layout {
  proved require job.is_possible()
  claim identical(result.job, Frozen.of(job)) and is_packed(result)
  claim never panics
  claim terminates

  fewest = floor_of(job).machines
  work = min(most_work, work_per_copy * job.workload.copy_count())
  var state = Search(Layout(job), work), has_shrunk = true
  state.fill()
  while state.layout.bins.size > max(fewest, 1) and state.work_left > 0 {
    // Between rounds, every copy is placed.
    invariant identical(state.layout.job, Frozen.of(job)) and is_packed(state.layout)
    decreases state.work_left

    before = copy state.layout

    // A light bin may be in a zone that can't spare one, so a failed round may be followed by any.
    is_any = not has_shrunk and state.dice.below(2) == 1
    at = if is_any { state.dice.below(before.bins.size) } else { state.pick_light_bin() }
    has_shrunk = state.do_without(at)
    if state.layout.bins.size > before.bins.size { state.layout = before }
  }

  state.layout
}
