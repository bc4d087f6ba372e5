// The figures that go with a packing: its price, its waste, and what an outage would leave.
import icons { Icon }
import ./certainty { is_at_floor, is_surely_smallest }
import ./figures { amount, dollars, in_words, percent, quantity, zone_letter, zone_name }
import ./fleet { Fleet }
import ./outage { casualties, copies_left }
import ./pairs { Pair }
import ./quotes { Quote }
import ./tracing
import ./workload { Resource, Service }

pub view Bill(quote: Quote) {
  <p class="bill">
    <strong class="total">{dollars(quote.cost())}</strong>
    <span class="sum">
      "a month for {quote.size().with_noun("machine", "machines")} at {dollars(quote.machine_type().monthly_price)}"
      if not quote.fleet.spares.is_empty() { ", {quote.fleet.spares.size} of them spare" }
    </span>
  </p>
}

pub view Waste(quote: Quote) {
  <dl class="waste">
    for resource in Resource.all {
      usage = quote.usage(resource)
      <div>
        <dt><strong>"{percent(usage.stranded, usage.total())}%"</strong>" stranded"</dt>
        <dd>"{amount(usage.stranded)} of {quantity(usage.total(), resource)}"</dd>
      </div>
    }
  </dl>
}

// Says why the fleet is as large as it is, and whether a smaller one is ruled out. Its numbers
// leave spares out.
pub view Reason(quote: Quote) {
  live has_spares = not quote.fleet.spares.is_empty()
  live fewest = quote.floor.machines.with_noun("machine", "machines")
    + if @has_spares { ", not counting spares" } else { "" }

  <p class="reason">
    match quote.floor.limit {
      :memory if is_at_floor(quote) => "Memory runs out first, and takes at least {@fewest}."
      :memory => "Memory takes at least {@fewest}."
      :cpu if is_at_floor(quote) => "Processors run out first, and take at least {@fewest}."
      :cpu => "Processors take at least {@fewest}."
      :size => "So few of the largest copies fit together that they take at least {@fewest}."
      :zones => "Spreading copies across zones takes at least {@fewest}."
      :apart => "Keeping copies apart takes at least {@fewest}."
    }
    if is_surely_smallest(quote) {
      if quote.survives {
        " No smaller fleet of this type survives."
      } else if quote.fleet.job.zones() == 1 {
        " No smaller fleet of this type holds them."
      } else {
        " No smaller fleet of this type is spread as well."
      }
    } else if is_at_floor(quote) {
      " The packing found has that many, but one in fewer zones, with fewer spares, isn't ruled out."
    } else {
      " The smallest packing found has {quote.fleet.machines.size.with_commas()}"
      if @has_spares { ", plus spares." } else { "." }
    }
  </p>
}

// The team may have given up the zone that was picked.
pub fn lost_zone(picked: Int?, zones: Int) -> Int? {
  if picked is some(zone) and zone < zones { picked } else { none }
}

pub view OutagePicker(zones: Int, lost: Int?, on.pick: Int?) {
  <div class="segmented" role="group" aria-label="Try losing a zone">
    <button aria-pressed={lost is none} on.click={on.pick(none)}>"All zones up"</button>
    for zone in 0..zones {
      <button
        aria-pressed={lost == zone}
        aria-label="Lose {zone_name(zone)}"
        on.click={on.pick(zone)}
      >
        "Lose {zone_letter(zone)}"
      </button>
    }
  </div>
}

// Each service's running copies, against its minimum. It's also the legend for the colors.
pub view Survivors(fleet: Fleet, lost: Int?) {
  <ul class="survivors" aria-label="Copies running">
    for at, service in fleet.job.workload.services {
      left = if lost is some(zone) { copies_left(fleet, at, zone) } else { Int(service.copies) }
      <Survivor service={service} left={left}/>
    }
  </ul>
}

view Survivor(service: Service, left: Int) {
  var is_pointed_at = false

  // A pool's row can go from under the pointer, and is then never told that the pointer left.
  task trace_copies {
    run while @is_pointed_at

    tracing.start(service.id)
    id = service.id
    on_exit(() => tracing.leave(id))
    await until false
  }

  <li
    class="service-{service.id}"
    on.pointerenter={@is_pointed_at = true}
    on.pointerleave={@is_pointed_at = false}
    class.short={left < service.minimum}
  >
    <span class="swatch"></span>
    <span class="who">{service.name}</span>
    <span class="left">"{left} up, needs {service.minimum}"</span>
    if left < service.minimum {
      <Icon name={icons.triangle_alert}/><span class="sr-only">"Below its minimum"</span>
    }
  </li>
}

fn names_short(fleet: Fleet, lost: Int?) -> List<Text> {
  casualties(fleet, lost else return []).map(it => it.name)
}

// Whether the fleet survives losing one zone, or any zone if `lost` is none.
pub view Outcome(quote: Quote, lost: Int?) {
  <Standing survives={quote.survives} short={names_short(quote.fleet, lost)} lost={lost}/>
}

pub view PairOutcome(pair: Pair, lost: Int?) {
  short = names_short(pair.first.fleet, lost) + names_short(pair.second.fleet, lost)

  <Standing survives={pair.survives()} short={short} lost={lost}/>
}

view Standing(survives: Bool, short: List<Text>, lost: Int?) {
  live is_safe = if lost is none { survives } else { short.is_empty() }

  <p class="outcome" class.success={@is_safe} class.danger={not @is_safe}>
    <Icon name={if @is_safe { icons.shield_check } else { icons.shield_x }}/>
    match (lost, @is_safe) {
      (none, true) => "Survives losing any one zone"
      (none, false) => "Can't survive losing a zone"
      (some(zone), true) => "Survives without {zone_name(zone)}"
      (some(_), false) => "Too few left of {in_words(short)}"
    }
  </p>
}
