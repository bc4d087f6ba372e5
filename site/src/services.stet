// The panel that lists the team's services, and its zones.
import icons { Icon }
import ./editor { add_service, edit_service }
import ./figures { amount, in_words, quantity }
import ./number_field { NumberField }
import ./outage { can_survive, copies_to_survive, highest_minimum }
import ./plan
import ./splitting { SplitControls }
import ./tracing
import ./workload { Amount, Reserve, Resource, Service, ZoneCount, max_copies }

pub view ServicesPanel() {
  // On a narrow screen the list starts out folded, so that the answer is in view.
  var is_unfolded = false

  live workload = plan.workload
  live is_full = @workload.free_id() is none

  <aside class="team" class.folded={not @is_unfolded} aria-label="Your workload">
    <header>
      <hgroup>
        <h2>"Your services"</h2>
        <p class="totals">
          "{@workload.copy_count().with_noun("copy", "copies")} · {quantity(@workload.need(:cpu), :cpu)}"
          " · {quantity(@workload.need(:memory), :memory)}"
        </p>
      </hgroup>
      <button class="small" aria-label="Add a service" disabled={@is_full} on.click={add_service()}>
        <Icon name={icons.plus}/>"Add"
      </button>
      <button
        class="small fold"
        aria-expanded={@is_unfolded}
        on.click={@is_unfolded = not @is_unfolded}
      >
        if @is_unfolded { "Hide" } else { "Show" }
      </button>
    </header>
    <SplitControls/>
    <ul class="services" tabindex="-1">
      for service in @workload.services { <ServiceRow service={service}/> }
    </ul>
    if @is_full {
      <p class="full">"That's as many services as the page can take."</p>
    }
    <Settings/>
  </aside>
}

fn apart_from(service: Service) -> List<Text> {
  rivals = plan.workload.rivals(service).map(rival => rival.name)
  if service.is_spread { ["itself"] + rivals } else { rivals }
}

view ServiceRow(service: Service) {
  live apart = apart_from(service)

  // Someone who has one zone and the zone filter off isn't trying to survive.
  live is_test_setup = plan.workload.zones == 1 and not plan.filters.must_survive

  <li
    class="service-{service.id}"
    on.pointerenter={tracing.start(service.id)}
    on.pointerleave={tracing.stop()}
    on.keyup={if event.key == "Tab" { tracing.tab_to(service.id) }}
    on.focusout={tracing.tab_away()}
  >
    <span class="swatch"></span>
    <button class="plain title" aria-label="Edit {service.name}" on.click={edit_service(service)}>
      <span>{service.name}</span><Icon name={icons.pencil}/>
    </button>
    <Stepper service={service}/>
    <small class="needs">
      "{quantity(service.need(:cpu), :cpu)} · {quantity(service.need(:memory), :memory)}"
      " · needs {service.minimum} up"
    </small>
    if plan.is_split { <small class="in-pool">"Pool {service.pool}"</small> }
    if not @apart.is_empty() { <small class="apart">"Apart from {in_words(@apart)}"</small> }
    if not (@is_test_setup or can_survive(service, plan.workload.zones)) {
      <Shortfall service={service}/>
    }
  </li>
}

view Stepper(service: Service) {
  <div class="stepper">
    <button
      class="ghost icon small"
      aria-label="Fewer copies of {service.name}"
      disabled={service.copies <= max(1, service.minimum)}
      on.click={plan.add_copies(service.id, -1)}
    >
      <Icon name={icons.minus}/>
    </button>
    <span class="copies">"{service.copies}"</span>
    <button
      class="ghost icon small"
      aria-label="More copies of {service.name}"
      disabled={service.copies == max_copies}
      on.click={plan.add_copies(service.id, 1)}
    >
      <Icon name={icons.plus}/>
    </button>
  </div>
}

// Says that no machine type can save this service, and offers the count of copies that would.
view Shortfall(service: Service) {
  <small class="shortfall">
    "Can't survive losing a zone. "
    match copies_to_survive(service.minimum, plan.workload.zones) {
      some(copies) if copies <= max_copies => <button
        class="link"
        on.click={plan.change(it => it.set_copies(service.id, copies))}
      >
        "Run {copies} copies"
      </button>
      else => {
        "Lower its minimum to {highest_minimum(service, plan.workload.zones)}"
        if zone_counts.first_where(it => can_survive(service, it)) is some(zones) {
          ", or use {zones} zones"
        }
        "."
      }
    }
  </small>
}

const zone_counts: List<ZoneCount> = [1, 2, 3, 4]

view Settings() {
  <div class="settings">
    <div class="setting">
      <span id="zones-label">"Zones to use"</span>
      <div class="segmented" role="group" aria-labelledby="zones-label">
        for zones in zone_counts {
          <button
            aria-label={zones.with_noun("zone", "zones")}
            aria-pressed={plan.workload.zones == zones}
            on.click={plan.change(it => it.zones = zones)}
          >
            "{zones}"
          </button>
        }
      </div>
    </div>
    <label class="setting">
      <span>"Keep a spare in each zone"</span>
      <input
        type="checkbox"
        role="switch"
        checked={plan.workload.keeps_spares}
        on.change={plan.change(it => it.keeps_spares = checked)}
      />
    </label>
    <div class="setting">
      <span>"System's share of each machine"</span>
      <Share resource={:cpu} label="vCPUs" on.enter={plan.change(it => it.reserved_cpu = value)}/>
      <Share
        resource={:memory}
        label="GiB"
        on.enter={plan.change(it => it.reserved_memory = value)}
      />
    </div>
  </div>
}

fn reserve_of(hundredths: Int) -> Reserve? { Reserve.of(Amount.units(hundredths)) }

view Share(resource: Resource, label: Str, on.enter: Reserve) {
  <NumberField
    inputmode="decimal"
    label="{label} kept for the system"
    takes="Enter a number from 0 to 16, with at most two decimals."
    hundredths={plan.workload.reserve(resource)}
    convert={reserve_of}
    unit={resource.unit}
    on.enter={on.enter(value)}
  />
}
