// Arithmetic that says how few machines a fleet could possibly have, and why.
import ./fleet { Job, zone_limit }
import ./workload { Resource, Service, must_stay_apart }

// When two limits ask for as many machines, the earlier one gets the blame.
pub table Limit | label: Str {
  memory        | "Memory"
  cpu           | "Processor"
  size          | "Large copies"
  zones         | "Zones"
  apart         | "Keeping apart"
}

pub data Floor { machines: Int, limit: Limit }

// The machines that it takes to hold `total`, if each holds `share`.
fn machines_for(total: Int, share: Int) -> Int { (total + share - 1) / share }

fn floor_by_total(job: Job, resource: Resource) -> Int {
  machines_for(job.workload.need(resource), job.room(resource))
}

fn floor_by_size(job: Job, service: Service) -> Int {
  fitting = min(job.room(:cpu) / service.need(:cpu), job.room(:memory) / service.need(:memory))
  machines_for(service.copies, fitting)
}

fn floor_by_zones(job: Job, service: Service) -> Int {
  machines_for(service.copies, zone_limit(service, job.zones()))
}

// The machines that have to hold a copy of this one service.
fn floor_alone(job: Job, service: Service) -> Int {
  if service.is_spread { return service.copies }
  max(floor_by_size(job, service), floor_by_zones(job, service))
}

// A service and one that it has to avoid each need machines of their own.
fn floor_by_pair(job: Job, a: Service, b: Service) -> Int {
  if not must_stay_apart(a, b) { return 0 }
  if a.id == b.id { a.copies } else { floor_alone(job, a) + floor_alone(job, b) }
}

fn highest(services: [Service], floor: fn(Service) -> Int) -> Int {
  var most = 0
  for service in services { most = max(most, floor(service)) }
  most
}

fn floor_by(job: Job, limit: Limit) -> Int {
  services = job.workload.services
  match limit {
    :memory => floor_by_total(job, :memory)
    :cpu => floor_by_total(job, :cpu)
    :size => highest(services, service => floor_by_size(job, service))
    :zones => highest(services, service => floor_by_zones(job, service))
    :apart => highest(services, a => highest(services, b => floor_by_pair(job, a, b)))
  }
}

pub fn floor_of(job: Job) -> Floor {
  require job.is_possible()

  var tightest = Floor { machines: 0, limit: :memory }
  if job.workload.services.is_empty() { return tightest }
  for limit in Limit.all {
    machines = floor_by(job, limit)
    if machines > tightest.machines { tightest = Floor { machines, limit } }
  }

  tightest
}
