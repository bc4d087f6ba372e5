// A packing that's under way. It refuses any move that would break a rule, so the search whose
// answer it checks can be as clever as it likes, and needs no proof of its own.
import ./counting { has_gained }
import ./fleet { Fleet, Job, Machine, copies_in_zone, copies_placed, is_sound, zone_limit }
import ./workload { Resource, must_stay_apart }

// How one service stands: the copies that have no machine yet, and how many more each zone may
// take.
pub data Tally { waiting: Int, zone_room: List<Int> }

pub type Draft {
  pub readonly job: Frozen<Job>,
  pub readonly machines: List<Machine>,
  pub readonly tallies: List<Tally>,
}
  claim every machine in @machines { is_sound(machine, @job) }
  claim @tallies.size == @job.workload.services.size
  claim every service, tally in @tallies { is_right(tally, service, @machines, @job) }

spec fn is_right(tally: Tally, service: Int, machines: [Machine], job: Job) -> Bool {
  wanted = job.workload.services[service]
  tally.waiting >= 0
    and tally.waiting + copies_placed(machines, service) == wanted.copies
    and tally.zone_room.size == job.zones()
    and every zone, room in tally.zone_room {
      room >= 0
        and room + copies_in_zone(machines, service, zone) == zone_limit(wanted, job.zones())
    }
}

pub fn Draft.new(job: Job) -> Draft {
  claim result.job == job

  tallies = job.workload.services.map(service => Tally {
    waiting: service.copies,
    zone_room: List.filled(job.zones(), zone_limit(service, job.zones())),
  })

  Draft { job: Frozen.of(job), machines: [], tallies }
}

// Whether the service has a copy waiting, and the zone may take it.
fn Draft.is_wanted(self, service: Size, zone: Size) -> Bool {
  @tallies[service].waiting > 0 and @tallies[service].zone_room[zone] > 0
}

fn fits(job: Job, machine: Machine, service: Size) -> Bool {
  services = job.workload.services
  newcomer = services[service]
  machine.load(services, :cpu) + newcomer.need(:cpu) <= job.room(:cpu)
    and machine.load(services, :memory) + newcomer.need(:memory) <= job.room(:memory)
    and not machine.residents.any(resident => must_stay_apart(services[resident], newcomer))
}

// Starts a new machine with one copy of the service, or returns false if a rule forbids that.
pub fn Draft.start_machine(edit self, service: Size, zone: Size) -> Bool {
  claim @job == old @job

  if not @is_wanted(service, zone) { return false }
  if not @job.can_hold(@job.workload.services[service]) { return false }
  @machines.push(Machine { zone, residents: [service] })
  @tallies[service].waiting -= 1
  @tallies[service].zone_room[zone] -= 1
  true
}

// Adds a copy of the service to the newest machine, or returns false if a rule forbids that.
pub fn Draft.add_copy(edit self, service: Size) -> Bool {
  claim @job == old @job

  if @machines.is_empty() { return false }
  newest = @machines.size - 1
  zone = @machines[newest].zone
  if not @is_wanted(service, zone) or not fits(@job, @machines[newest], service) { return false }
  spec before = @machines
  @machines[newest].residents.push(service)
  prove every other in 0..@tallies.size {
    has_gained(before, @machines, other, zone, Int(other == service))
  }

  @tallies[service].waiting -= 1
  @tallies[service].zone_room[zone] -= 1
  true
}

pub fn Draft.is_complete(self) -> Bool { @tallies.all(tally => tally.waiting == 0) }

pub fn Draft.finish(self) -> Fleet {
  proved require @is_complete()
  claim result.job == @job and result.machines.size == @machines.size

  Fleet(@job, @machines)
}
