// The search for a small fleet. It fills machines greedily. Then, round after round, it gives one
// up and trades the waiting copies for lighter ones on the others, until none is left over. A
// service grows heavier while it waits, so those that are hard to place end up placed first.
// Finding the very smallest fleet is NP-hard, so it may miss that.
import ./draft { Draft }
import ./fleet { Fleet, Job }
import ./floor { floor_of }
import ./layout { Bin, Count, Layout }
import ./order { packing_order }
import ./workload { services_are_few }

// The work that one type gets, counted in looks at a service. A few copies need less of it.
const most_work = 180_000
const work_per_copy = 10_000

// A round is given up after this many trades.
const most_trades = 150

// A service's urgency is multiplied by this each time that it's found waiting.
const growth = 1.02

// A round starts with every service at least this urgent, where the most urgent has about 1.
const least_urgency = 0.01

// In a browser, the random library's 64-bit numbers would take up to a third of the search's time.
// The seed is fixed, so that the same services always get the same price.
type Dice { state: u32 = 1 }

fn Dice.below(edit self, count: Size) -> Size {
  @state = @state *% 1_664_525 +% 1_013_904_223
  Int(@state >> 16) * count / 65_536
}

// One of the `count` kinds for which `is_allowed` is true. There has to be one.
fn Dice.pick(edit self, count: Size, is_allowed: fn(Size) -> Bool) -> Size {
  var kind = @below(count)
  while not is_allowed(kind) { kind = (kind + 1) % count }
  kind
}

// Each kind has the share of a machine that one copy takes, and an urgency.
type Search {
  layout: Layout,
  shares: List<F64>,
  urgencies: List<F64>,
  dice: Dice = Dice {},
  work: Int = 0,
}

fn Search.new(take layout: Layout) -> Search {
  shares = layout.kinds.map(
    kind => F64(kind.cpu) / F64(layout.cpu) + F64(kind.memory) / F64(layout.memory)
  )
  Search { layout, urgencies: List.filled(shares.size, 1.0), shares }
}

fn Search.weight(self, kind: Size) -> F64 { @shares[kind] * @urgencies[kind] }

fn Search.weight_of(self, counts: [Count]) -> F64 {
  var total = 0.0
  for kind, count in counts {
    if count > 0 { total += F64(count) * @weight(kind) }
  }

  total
}

// Counts one pass over the services, and what it takes to start one.
fn Search.count_pass(edit self) { @work += @shares.size + 3 }

// The zone that can take the most of what's waiting. Room beyond that only settles ties, which
// keeps the zones level. The dice settle those that remain, so that every zone gets tried.
fn Search.pick_zone(edit self) -> Size {
  var best: Size = 0, most = 0.0
  for zone in 0..@layout.zones {
    var room = 0.0
    for kind, wanted in @layout.kinds {
      if wanted.waiting == 0 { continue }
      zone_room = wanted.zone_room[zone]
      room += (F64(min(zone_room, wanted.waiting)) + 0.01 * F64(zone_room)) * @weight(kind)
    }

    room *= F64(1_000_000 + @dice.below(100))
    if room > most { (best, most) = (zone, room) }
  }

  best
}

// How well a copy's shape matches what's free, favoring the kinds with many copies waiting.
fn Search.fit(self, at: Size, kind: Size) -> F64 {
  (bin, wanted) = (@layout.bins[at], @layout.kinds[kind])
  (cpu, memory) = (F64(@layout.cpu), F64(@layout.memory))
  overlap = F64(wanted.cpu) * F64(bin.free_cpu) / (cpu * cpu)
    + F64(wanted.memory) * F64(bin.free_memory) / (memory * memory)
  overlap * overlap * F64(wanted.waiting)
}

// A copy's weight, for the part of what's free that it would take.
fn Search.density(self, at: Size, kind: Size) -> F64 {
  (bin, wanted) = (@layout.bins[at], @layout.kinds[kind])
  @weight(kind) / (F64(wanted.cpu) / F64(bin.free_cpu) + F64(wanted.memory) / F64(bin.free_memory))
}

// Puts every waiting copy in new bins.
fn Search.fill(edit self) {
  while not @layout.is_complete() {
    at = @layout.open_bin(@pick_zone())
    while @layout.best_to_add(at, it => @fit(at, it)) is some(kind) { @layout.add(at, kind, 1) }
  }
}

// One of the lightest bins, since those are the easiest to do without.
fn Search.pick_light_bin(edit self) -> Size {
  var best: Size = 0, least = 0.0
  for at, bin in @layout.bins {
    weight = @weight_of(bin.counts) * F64(100 + @dice.below(100))
    if at == 0 or weight < least { (best, least) = (at, weight) }
  }

  best
}

// Tries a few bins at random, for one that could gain a copy of the kind.
fn Search.pick_bin_for(edit self, kind: Size) -> Size? {
  for _ in 0..5 {
    at = @dice.below(@layout.bins.size)
    if @layout.could_gain(at, kind) { return at }
  }

  none
}

fn Search.pick_resident(edit self, at: Size) -> Size {
  @dice.pick(@shares.size, kind => @layout.bins[at].counts[kind] > 0)
}

// Takes copies out of the bin until the kind can go in, and then perhaps some more, so that the
// bin can be filled in another way.
fn Search.make_room(edit self, at: Size, kind: Size) {
  for other in 0..@shares.size {
    if @layout.are_rivals(kind, other) { @layout.add(at, other, -@layout.bins[at].counts[other]) }
  }

  while not @layout.can_add(at, kind) {
    other = @pick_resident(at)
    while @layout.bins[at].counts[other] > 0 and not @layout.can_add(at, kind) {
      @layout.add(at, other, -1)
    }
  }

  if @dice.below(2) == 1 and @layout.bins[at].held != 0 {
    other = @pick_resident(at)
    @layout.add(at, other, -1 - @dice.below(@layout.bins[at].counts[other]))
  }
}

// Forces a waiting copy into a bin, and tops the bin up. That's undone if it leaves it lighter.
fn Search.trade(edit self) {
  @count_pass()
  kind = @dice.pick(@shares.size, it => @layout.kinds[it].waiting > 0)
  @urgencies[kind] *= growth
  at = @pick_bin_for(kind) else return
  before = copy @layout.bins[at]
  @make_room(at, kind)
  var next: Size? = kind
  while next is some(added) {
    @count_pass()
    @layout.add(at, added, 1)
    next = @layout.best_to_add(at, it => @density(at, it))
  }

  if @weight_of(@layout.bins[at].counts) < @weight_of(before.counts) { @layout.restore(at, before) }
}

// Tries to do without a bin, and returns whether it could. Either way, every copy ends up placed.
fn Search.do_without(edit self, at: Size) -> Bool {
  highest = @urgencies.max() else panic("a bin holds some service")
  for edit urgency in @urgencies { urgency = urgency / highest + least_urgency }
  @layout.drop_bin(at)
  for _ in 0..most_trades {
    @trade()
    if @layout.is_complete() { return true }
  }

  @fill()
  false
}

fn search(take layout: Layout, fewest: Int, most: Int) -> List<Bin> {
  var state = Search(layout), has_shrunk = true
  state.fill()
  while state.layout.bins.size > fewest and state.work < most {
    before = copy state.layout

    // A light bin may be in a zone that can't spare one, so a failed round may be followed by any.
    is_any = not has_shrunk and state.dice.below(2) == 1
    at = if is_any { state.dice.below(before.bins.size) } else { state.pick_light_bin() }
    has_shrunk = state.do_without(at)
    if state.layout.bins.size > before.bins.size { state.layout = before }
  }

  state.layout.bins
}

pub fn pack(job: Job) -> Fleet {
  require job.is_possible()
  claim result.job == job

  proof services_are_few(job.workload)
  order = packing_order(job.workload.services)
  work = min(most_work, work_per_copy * job.workload.copy_count())
  ordered = Job { workload: job.workload.anonymized(order), machine_type: job.machine_type }
  var draft = Draft(job)
  for bin in search(Layout(ordered), floor_of(job).machines, work) {
    var residents = List<Size>()
    for kind, count in bin.counts { residents.grow_by(count, order[kind]) }
    is_allowed = draft.start_machine(residents[0], bin.zone)
    if not is_allowed { panic("the search keeps the rules") }
    for service in residents[1..] {
      if not draft.add_copy(service) { panic("the search keeps the rules") }
    }
  }

  if not draft.is_complete() { panic("the search places every copy") }
  draft.finish()
}
