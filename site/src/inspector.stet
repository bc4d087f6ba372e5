// A sheet that shows the whole packing behind one price.
import icons { Icon }
import widgets/dialog
import ./figures { dollars_and_cents, shape }
import ./finalists { Star }
import ./packing { Packing, PackingKey }
import ./plan
import ./report { Bill, OutagePicker, Outcome, Reason, Survivors, Waste, lost_zone }
import ./shortlist { Quote }
import ./tracing

var inspected: Text? = none

pub fn inspect(name: Str) { @inspected = name }

fn close() {
  @inspected = none
  tracing.stop()
}

pub view Inspector() {
  live quote = if @inspected is some(name) { plan.quote_named(name) } else { none }

  // Another tab can take the packing away, and the sheet shouldn't spring open if it comes back.
  task forget {
    run while @inspected is not none and @quote is none

    close()
  }

  if @quote is some(quote) { <Sheet quote={quote}/> }
}

view Sheet(quote: Quote) {
  var picked: Int? = none

  live lost = lost_zone(@picked, quote.fleet.job.workload.zones)

  <dialog.Sheet
    side={:right}
    class="inspector"
    aria-label="{quote.name()} packing"
    on.close={close()}
  >
    <div class="inside">
      <header>
        <hgroup>
          <h2>{quote.name()}</h2>
          <p>
            "{shape(quote.machine_type())} · sold in {quote.machine_type().zones.with_noun("zone", "zones")}"
            " · {dollars_and_cents(quote.machine_type().price_per_vcpu())} per vCPU"
          </p>
        </hgroup>
        <Star name={quote.name()}/>
        <button class="ghost icon" aria-label="Close" on.click={close()}>
          <Icon name={icons.x}/>
        </button>
      </header>
      <div class="figures">
        <div><Bill quote={quote}/><Reason quote={quote}/></div>
        <Waste quote={quote}/>
      </div>
      <div class="drill">
        <OutagePicker
          zones={quote.fleet.job.workload.zones}
          lost={@lost}
          on.pick={@picked = value}
        />
        <Outcome quote={quote} lost={@lost}/>
      </div>
      <Survivors fleet={quote.fleet} lost={@lost}/>
      <Packing fleet={quote.fleet} lost={@lost} is_labeled={true}/>
      <PackingKey/>
    </div>
  </dialog.Sheet>
}
