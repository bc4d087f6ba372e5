import ./catalog { Gib, MachineType, Vcpus }
import ./fleet { Job }
import ./workload { Copies, Minimum, Need, Service, ServiceId, Workload, ZoneCount }

pub fn service(
  id: ServiceId,
  cpu: Need,
  memory: Need,
  copies: Copies,
  minimum: Minimum = 0,
  is_spread: Bool = false,
  avoids: List<ServiceId> = [],
) -> Service {
  Service { id, name: "service {id}", cpu, memory, copies, minimum, is_spread, avoids }
}

// A job on machines that cost $10 each, and keep nothing for their own system.
pub fn job_for(services: [Service], vcpus: Vcpus, gib: Gib, zones: ZoneCount = 3) -> Job {
  var workload = Workload(services)
  (workload.zones, workload.reserved_cpu, workload.reserved_memory) = (zones, 0, 0)
  machine_type = MachineType {
    name: "Test",
    family: :general,
    chip: :x86,
    vcpus,
    gib,
    zones: 4,
    monthly_price: 10,
  }

  Job { workload, machine_type }
}
