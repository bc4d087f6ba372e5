// A service as it stands in the form, where it may be half filled in.
import unicode
import ./workload { Copies, Minimum, Name, Need, Service, ServiceId, Workload, must_stay_apart }

pub data Entry {
  name: Text = "",
  cpu: Need? = 1,
  memory: Need? = 2,
  copies: Copies? = 3,
  minimum: Minimum? = 2,
  is_spread: Bool = false,
  avoids: List<ServiceId> = [],
}

pub fn entry_for(workload: Workload, original: Service?) -> Entry {
  // Saving replaces all of a service's rules, so the form has to start with every one of them.
  claim if original is some(service) {
    result.is_spread == service.is_spread and every other in workload.services {
      other.id == service.id or result.avoids.has(other.id) == must_stay_apart(service, other)
    }
  }

  service = original else return Entry {}
  Entry {
    name: service.name,
    cpu: service.cpu,
    memory: service.memory,
    copies: service.copies,
    minimum: service.minimum,
    is_spread: service.is_spread,
    avoids: workload.rivals(service).map(rival => rival.id),
  }
}

pub table Problem | text: Str {
  no_name         | "Give the service a name."
  name_taken      | "Another service has that name."
  blank_number    | "Fill in every number."
  high_minimum    | "The minimum can't be more than the copies."
  list_full       | "The list is full."
  gone            | "Another tab has renamed or removed this service."
}

// Ids are reused, so the name has to match too.
pub fn is_still_listed(workload: Workload, service: Service) -> Bool {
  workload.find(service.id)?.name == service.name
}

// A new service gets its id only when it's saved, since another tab may add one meanwhile.
fn id_for(workload: Workload, original: Service?) -> ServiceId {
  service = original else return (workload.free_id() else fail Problem.list_full)
  if not is_still_listed(workload, service) { fail Problem.gone }
  service.id
}

// The service to save in place of `original`, or as a new one if that's none.
pub fn Entry.to_service(self, workload: Workload, original: Service?) -> Service {
  // What's saved is what was entered, with every rule that names a service that's still listed.
  claim if succeeds {
    @cpu == result.cpu
      and @memory == result.memory
      and @copies == result.copies
      and @minimum == result.minimum
      and result.is_spread == @is_spread
      and every other in workload.services {
        other.id == result.id or result.avoids.has(other.id) == @avoids.has(other.id)
      }
  }

  // A new service never takes the place of another.
  claim if succeeds and original is none {
    every other in workload.services { other.id != result.id }
  }

  claim if succeeds and original is some(edited) { result.id == edited.id }

  id = id_for(workload, original)
  others = workload.services.filter(other => other.id != id)
  name = Name.of(unicode.trim(@name)) else fail Problem.no_name
  if others.any(other => unicode.name_key(other.name) == unicode.name_key(name)) {
    fail Problem.name_taken
  }

  (some(cpu), some(memory), some(copies), some(minimum)) =
    (@cpu, @memory, @copies, @minimum) else fail Problem.blank_number
  if minimum > copies { fail Problem.high_minimum }
  avoids = @avoids.filter(avoided => others.any(other => other.id == avoided))
  Service { id, name, cpu, memory, copies, minimum, is_spread: @is_spread, avoids }
}
