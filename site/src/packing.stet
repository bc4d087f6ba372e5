// Draws a fleet: a column for each zone, and in it a pair of bars for each machine.
import ./figures { quantity, zone_letter, zone_name }
import ./fleet { Fleet, Job, Machine }
import ./racks { Rack, contents, racks_in }
import ./tracing
import ./workload { Resource }

// With `is_labeled`, each machine also says in words what it holds and strands.
pub view Packing(fleet: Fleet, lost: Int? = none, is_labeled: Bool = false) {
  <div class="packing" class.labeled={is_labeled}>
    for zone in 0..fleet.job.workload.zones {
      <div class="zone" class.lost={lost == zone} role="group" aria-label={zone_name(zone)}>
        <div class="zone-name">
          if lost == zone { "{zone_letter(zone)} is lost" } else { {zone_name(zone)} }
        </div>
        racks = racks_in(fleet, zone)
        for at, rack in racks key at {
          <Server job={fleet.job} rack={rack} is_labeled={is_labeled}/>
        }
        if fleet.spares.has(zone) { <div class="server spare">"Spare"</div> }
        if racks.is_empty() {
          <div class="vacant">
            if zone < fleet.job.zones() { "Not needed" } else { "Not sold here" }
          </div>
        }
      </div>
    }
  </div>
}

fn stranded_on(job: Job, machine: Machine, resource: Resource) -> Int {
  job.room(resource) - machine.load(job.workload.services, resource)
}

// A tooltip is plain text, so it's the spaces in a name that keep that on one line.
fn unbroken(parts: [Text]) -> Text { parts.map(part => part.replace(" ", "\u{a0}")).join(", ") }

view Server(job: Job, rack: Rack, is_labeled: Bool) {
  live holds = contents(rack.machine, job.workload.services)
  live strands = Resource.all.map(it => quantity(stranded_on(job, rack.machine, it), it))

  <div
    class="server"
    class.stacked={rack.count > 1}
    data-tip={if is_labeled { none } else { unbroken(@holds) }}
  >
    if rack.count > 1 { <div class="count">"× {rack.count}"</div> }
    for resource in Resource.all {
      if is_labeled {
        <span class="unit" aria-hidden="true">{resource.unit}</span>
      }
      <Bar job={job} machine={rack.machine} resource={resource}/>
    }
    if is_labeled {
      <div class="holds">
        for at, part in @holds key at {
          if at > 0 { " " }
          <Mention text={part} is_last={at + 1 == @holds.size}/>
        }
      </div>
      <div class="strands">"Strands {@strands.join(" and ")}"</div>
    } else {
      <div class="holds sr-only">{@holds.join(", ")}</div>
    }
  </div>
}

// A name that's wider than its box has to break, but its last letter stays with its count.
view Mention(text: Str, is_last: Bool) {
  name = text.cut_text("\u{a0}×").0
  start = name.first_bytes(max(0, name.size - 1))

  <span class="mention">
    {start}
    <span class="ending">
      {text[start.size..]} if not is_last { "," }
    </span>
  </span>
}

view Bar(job: Job, machine: Machine, resource: Resource) {
  fn width(hundredths: Int) -> F64 {
    F64(hundredths) * 100.0 / F64(job.machine_type.capacity(resource))
  }

  <div class="bar {resource.name}">
    <span class="system" style.width="{width(job.workload.reserve(resource))}%"></span>
    for at, resident in machine.residents key at {
      service = job.workload.services[resident]
      <span
        class="copy service-{service.id}"
        class.dimmed={tracing.is_dimmed(service.id)}
        style.width="{width(service.need(resource))}%"
      ></span>
    }
  </div>
}

pub view PackingKey() {
  <p class="key">
    <span>"Each box is a machine, with its vCPUs above and its memory below."</span>
    <span><i class="any-copy"></i>"A copy"</span>
    <span><i class="system"></i>"System"</span>
    <span><i class="unused"></i>"Stranded: paid for, but unused"</span>
  </p>
}
