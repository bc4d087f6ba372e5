// The tray along the bottom, which opens to show the finalists' packings side by side.
import icons { Icon }
import ./catalog { MachineType }
import ./figures { dollars, in_words, shape }
import ./finalists
import ./inspector { inspect }
import ./packing { Packing, PackingKey }
import ./plan
import ./quotes { oversized }
import ./report { Bill, OutagePicker, Outcome, Reason, Waste, lost_zone }
import ./shortlist { line_up }

live lineup = line_up(finalists.types, plan.quotes)

pub view Tray() {
  var wants_open = false

  live is_open = @wants_open and not @lineup.is_empty()

  <section
    class="tray"
    aria-labelledby="tray-title"
    tabindex="-1"
    on.keydown.escape={@wants_open = false}
  >
    <header>
      <h2 id="tray-title">"Finalists"</h2>
      <ul class="tokens">
        for machine_type in @lineup { <Token name={machine_type.name}/> }
        if @lineup.is_empty() {
          <li class="muted">"Star a few types in the catalog to compare them here."</li>
        }
      </ul>
      <button
        class="primary"
        aria-expanded={@is_open}
        disabled={@lineup.is_empty()}
        on.click={@wants_open = not @is_open}
      >
        if @is_open {
          "Hide packings" <Icon name={icons.chevron_down}/>
        } else {
          "Compare packings" <Icon name={icons.chevron_up}/>
        }
      </button>
    </header>
    if @is_open { <Comparison/> }
  </section>
}

view Token(name: Str) {
  <li class="token">
    <strong>{name}</strong>
    <span>
      if plan.quote_named(name) is some(quote) { {dollars(quote.cost())} } else { "no price" }
    </span>
    <button class="ghost icon small" aria-label="Take out {name}" on.click={finalists.remove(name)}>
      <Icon name={icons.x}/>
    </button>
  </li>
}

view Comparison() {
  var picked: Int? = none

  live lost = lost_zone(@picked, plan.workload.zones)

  <div class="comparison">
    <div class="controls">
      <OutagePicker zones={plan.workload.zones} lost={@lost} on.pick={@picked = value}/>
      <PackingKey/>
    </div>
    <ul class="colors" aria-label="Each service's color">
      for service in plan.workload.services {
        <li class="service-{service.id}"><span class="swatch"></span>{service.name}</li>
      }
    </ul>
    <div class="cards">
      for machine_type in @lineup { <Finalist machine_type={machine_type} lost={@lost}/> }
    </div>
  </div>
}

view Finalist(machine_type: MachineType, lost: Int?) {
  <article class="finalist" aria-label={machine_type.name}>
    if plan.quote_named(machine_type.name) is some(quote) {
      <hgroup>
        <h3>
          <button class="link" data-tip="See every machine" on.click={inspect(quote.name())}>
            {quote.name()}
          </button>
        </h3>
        <p>{shape(machine_type)}</p>
      </hgroup>
      <Bill quote={quote}/>
      <Waste quote={quote}/>
      <Outcome quote={quote} lost={lost}/>
      <Packing fleet={quote.fleet} lost={lost}/>
      <Reason quote={quote}/>
    } else {
      <hgroup><h3>{machine_type.name}</h3><p>{shape(machine_type)}</p></hgroup>
      too_big = oversized(plan.workload, machine_type).map(service => service.name)
      <p class="unpriced">
        if too_big.is_empty() {
          "There are no services to pack."
        } else {
          "It's too small for a copy of {in_words(too_big)}."
        }
      </p>
    }
  </article>
}
