// A sheet that shows the whole packing behind one price.
import icons { Icon }
import widgets/dialog
import ./figures { dollars_and_cents, shape }
import ./finalists { Star }
import ./packing { Packing, PackingKey }
import ./plan
import ./quotes { Quote }
import ./report { Bill, OutagePicker, Outcome, Reason, Survivors, Waste, lost_zone }
import ./tracing
import ./workload { Pool }

var inspected: Text? = none

pub fn inspect(name: Str) { @inspected = name }

fn close() {
  @inspected = none
  tracing.stop()
}

pub view Inspector() {
  live quote = if @inspected is some(name) { plan.quote_named(name) } else { none }

  // Another tab can take the packing away, and the sheet shouldn't spring open if it comes back.
  task forget {
    run while @inspected is not none and @quote is none

    close()
  }

  if @quote is some(quote) { <TypeSheet quote={quote}/> }
}

view TypeSheet(quote: Quote) {
  var picked: Int? = none

  <Sheet quote={quote} picked={edit @picked} on.close={close()}/>
}

// `picked` is the zone that's switched off. With a `pool`, the quote is for that pool alone.
pub view Sheet(quote: Quote, edit picked: Int?, pool: Pool? = none, on.close) {
  live title = if pool is some(number) { "Pool {number}: {quote.name()}" } else { "{quote.name()}" }
  live lost = lost_zone(@picked, quote.fleet.job.workload.zones)

  <dialog.Sheet side={:right} class="inspector" aria-label="{@title} packing" on.close={on.close()}>
    <div class="inside">
      <header>
        <hgroup>
          <h2>{@title}</h2>
          <p>
            "{shape(quote.machine_type())} · sold in {quote.machine_type().zones.with_noun("zone", "zones")}"
            " · {dollars_and_cents(quote.machine_type().price_per_vcpu())} per vCPU"
          </p>
        </hgroup>
        // A finalist is priced for the whole list, so a pool has no star.
        if pool is none { <Star name={quote.name()}/> }
        <button class="ghost icon" aria-label="Close" on.click={on.close()}>
          <Icon name={icons.x}/>
        </button>
      </header>
      <div class="figures">
        <div><Bill quote={quote}/><Reason quote={quote}/></div>
        <Waste quote={quote}/>
      </div>
      <div class="drill">
        <OutagePicker
          zones={quote.fleet.job.workload.zones}
          lost={@lost}
          on.pick={@picked = value}
        />
        <Outcome quote={quote} lost={@lost}/>
      </div>
      <Survivors fleet={quote.fleet} lost={@lost}/>
      <Packing fleet={quote.fleet} lost={@lost} is_labeled={true}/>
      <PackingKey/>
    </div>
  </dialog.Sheet>
}
