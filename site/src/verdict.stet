// The answer at the top of the page: the cheapest fleet, beside the one that a price list suggests.
import ./card { CardLook, Cards, ChartCard, FleetCard }
import ./chart { Chart }
import ./figures { dollars, dollars_and_cents }
import ./inspector { inspect }
import ./packing { PackingKey }
import ./plan
import ./quotes { Quote }
import ./report { Outcome, Reason }
import ./shortlist { cheapest_per_vcpu }

pub view Verdict() {
  // With nothing ranked there's no headline, but the price of one zone may still pass the filters.
  if plan.ranked.is_empty() { <Spreading/> } else { <Winner/> }
}

// Filters never change a price, so turning the zone filter off doesn't gather the copies together.
view Spreading() {
  live has_minimum = plan.workload.services.any(service => service.minimum > 0)

  if not plan.filters.must_survive and plan.workload.zones >= 2 and @has_minimum {
    <p class="spreading">
      <span>"These prices still spread copies across zones."</span>
      <button class="small" on.click={plan.change(it => it.zones = 1)}>"Use 1 zone"</button>
    </p>
  }
}

view Winner() {
  ranked = plan.ranked
  best = ranked.first() else return
  lure = cheapest_per_vcpu(ranked) else return
  extra = lure.cost() - best.cost()
  fleet = plan.fleet_noun

  <section class="verdict" aria-labelledby="verdict-title" tabindex="-1">
    <h2 id="verdict-title">
      if plan.is_type_sure {
        "{best.name()} makes the cheapest {fleet}. "
      } else {
        "{best.name()} makes the cheapest {fleet} found. "
      }
      <span>
        if lure.name() == best.name() {
          "It's the cheapest per vCPU too."
        } else if extra == 0 {
          "{lure.name()} is the cheapest per vCPU, and its {fleet} costs the same."
        } else {
          "{lure.name()} is the cheapest per vCPU, but costs {dollars(extra)} more a month."
        }
      </span>
    </h2>
    <Spreading/>
    <Cards>
      <Pick
        title={if plan.is_price_sure { "Cheapest {fleet}" } else { "Cheapest {fleet} found" }}
        quote={best}
        look={:winner}
      />
      if lure.name() != best.name() {
        <Pick title="Cheapest per vCPU" quote={lure}/>
      } else if ranked.get(1) is some(second) {
        <Pick title="Runner-up" quote={second}/>
      }
      <ChartCard title="Fleet cost for each type">
        <Chart ranked={ranked} named={[best.name(), lure.name()]}/>
      </ChartCard>
    </Cards>
    <PackingKey/>
  </section>
}

view Pick(title: Str, quote: Quote, look: CardLook = :other) {
  <FleetCard
    look={look}
    title={title}
    quote={quote}
    detail="{dollars_and_cents(quote.machine_type().price_per_vcpu())} per vCPU"
    open_label="See the {quote.name()} packing"
    on.open={inspect(quote.name())}
  >
    view above() {
      if not quote.survives { <Outcome quote={quote} lost={none}/> }
    }
    view below() { <Reason quote={quote}/> }
  </FleetCard>
}
