// A service as it stands in the form, where it may be half filled in.
import unicode
import ./workload {
  Copies, Minimum, Name, Need, Pool, Service, ServiceId, Workload, must_stay_apart,
}

// Ids are reused, so the form knows a service by its name too.
pub data Rival { id: ServiceId, name: Name }

pub data Entry {
  name: Text = "",
  cpu: Need? = 1,
  memory: Need? = 2,
  copies: Copies? = 3,
  minimum: Minimum? = 2,
  is_spread: Bool = false,
  rivals: List<Rival> = [],
  pool: Pool = 1,
  // What's been typed to find a rival, until one is picked.
  search: Text = "",
}

// Whether the entry has all of the service's figures, and just its rules about staying apart.
spec fn shows(entry: Entry, service: Service, workload: Workload) -> Bool {
  entry.name == service.name
    and entry.cpu == service.cpu
    and entry.memory == service.memory
    and entry.copies == service.copies
    and entry.minimum == service.minimum
    and entry.is_spread == service.is_spread
    and entry.pool == service.pool
    and every other in workload.services {
      other.id == service.id
        or entry.rivals.has(Rival { id: other.id, name: other.name })
          == must_stay_apart(service, other)
    }
}

pub fn entry_for(workload: Workload, original: Service?) -> Entry {
  // Saving replaces the whole service, so the form has to start with all of it.
  claim if original is some(service) { shows(result, service, workload) }

  service = original else return Entry {}
  Entry {
    name: service.name,
    cpu: service.cpu,
    memory: service.memory,
    copies: service.copies,
    minimum: service.minimum,
    is_spread: service.is_spread,
    rivals: workload.rivals(service).map(rival => Rival { id: rival.id, name: rival.name }),
    pool: service.pool,
  }
}

pub table Problem | text: Str {
  no_name         | "Give the service a name."
  name_taken      | "Another service has that name."
  blank_number    | "Fill in every number."
  high_minimum    | "The minimum can't be more than the copies."
  unpicked        | "Pick the service that you typed from the list, or clear that field."
  list_full       | "The list is full."
  gone            | "Another tab has renamed or removed this service."
  changed         | "Another tab has changed this service. Cancel, and open it again."
  rival_gone      | "Another tab has renamed or removed a service that you chose."
}

// Ids are reused, so the name has to match too.
pub fn is_still_listed(workload: Workload, service: Service) -> Bool {
  workload.find(service.id)?.name == service.name
}

// A new service gets its id only when it's saved, since another tab may add one meanwhile.
fn id_for(workload: Workload, original: Service?, opened: Entry) -> ServiceId {
  service = original else return (workload.free_id() else fail Problem.list_full)
  if not is_still_listed(workload, service) { fail Problem.gone }
  if entry_for(workload, workload.find(service.id)) != opened { fail Problem.changed }
  service.id
}

// The service to save in place of `original`, or as a new one if that's none. `opened` is the
// entry that the form started with.
pub fn Entry.to_service(self, workload: Workload, original: Service?, opened: Entry) -> Service {
  // What's saved is what was entered.
  claim if succeeds {
    @cpu == result.cpu
      and @memory == result.memory
      and @copies == result.copies
      and @minimum == result.minimum
      and result.is_spread == @is_spread
      and result.avoids == @rivals.map(rival => rival.id)
      and result.pool == @pool
      and @search.is_blank()
  }

  // No rule goes to a service other than the one that was chosen.
  claim if succeeds {
    every rival in @rivals {
      any other in workload.services { other.id == rival.id and other.name == rival.name }
    }
  }

  // It never replaces a figure or a rule that the form didn't show.
  claim if succeeds {
    every replaced in workload.services {
      replaced.id != result.id or shows(opened, replaced, workload)
    }
  }

  // A new service never takes the place of another.
  claim if succeeds and original is none {
    every other in workload.services { other.id != result.id }
  }

  claim if succeeds and original is some(edited) { result.id == edited.id }

  id = id_for(workload, original, opened)
  others = workload.services.filter(other => other.id != id)
  name = Name.of(unicode.trim(@name)) else fail Problem.no_name
  if others.any(other => unicode.name_key(other.name) == unicode.name_key(name)) {
    fail Problem.name_taken
  }

  (some(cpu), some(memory), some(copies), some(minimum)) =
    (@cpu, @memory, @copies, @minimum) else fail Problem.blank_number
  if minimum > copies { fail Problem.high_minimum }
  if not @search.is_blank() { fail Problem.unpicked }
  for rival in @rivals {
    if not others.any(other => other.id == rival.id and other.name == rival.name) {
      fail Problem.rival_gone
    }
  }

  avoids = @rivals.map(rival => rival.id)
  Service { id, name, cpu, memory, copies, minimum, is_spread: @is_spread, avoids, pool: @pool }
}
