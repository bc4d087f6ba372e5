// What a split list costs: its best pairs, with one of them drawn.
import ./card { Cards, FleetCard }
import ./catalog { Usd }
import ./figures { dollars, shape }
import ./inspector { Sheet }
import ./packing { PackingKey }
import ./pairs { Pair }
import ./plan
import ./quotes { Quote }
import ./report { OutagePicker, PairOutcome, Survivors, Waste, lost_zone }
import ./workload { Pool }

const both_pools: List<Pool> = [1, 2]

fn comparison(cost: Usd) -> Text {
  opening = "Two pools cost {dollars(cost)} a month"
  alone = plan.ranked.first() else return "{opening}."
  difference = if cost < alone.cost() {
    "{dollars(alone.cost() - cost)} less than"
  } else if cost > alone.cost() {
    "{dollars(cost - alone.cost())} more than"
  } else {
    "the same as"
  }

  "{opening}, {difference} {alone.name()} alone."
}

pub view Pools() {
  var place = 0
  var picked_zone: Int? = none

  task draw_the_first {
    restart on plan.workload, plan.filters

    @place = 0
  }

  // A change can shorten the list before that task has run.
  live drawn = plan.listed_pairs.get(@place) else plan.listed_pairs.first()

  <section class="pools" aria-label="Two pools" tabindex="-1">
    if @drawn is some(pair) {
      <h2>{comparison(pair.cost())}</h2>
      <ol class="pairs" aria-label="The best pairs">
        for at, listed in plan.listed_pairs key at {
          <Choice pair={listed} is_drawn={at == @place} on.pick={@place = at}/>
        }
      </ol>
      <Drawing pair={pair} picked_zone={edit @picked_zone}/>
    } else {
      <h2>"No pair found passes these filters."</h2>
    }
  </section>
}

fn machines(quote: Quote) -> Text { "{quote.size().with_commas()} {quote.name()}" }

view Choice(pair: Pair, is_drawn: Bool, on.pick) {
  <li>
    <button class="plain" aria-pressed={is_drawn} on.click={on.pick()}>
      <strong>{dollars(pair.cost())}</strong>
      <span>
        <span class="half">{machines(pair.quote(1))}</span>
        " "
        <span class="half">"with {machines(pair.quote(2))}"</span>
      </span>
      if not pair.survives() { <small>"Can't survive losing a zone"</small> }
    </button>
  </li>
}

view Drawing(pair: Pair, edit picked_zone: Int?) {
  var opened: Pool? = none

  live lost = lost_zone(@picked_zone, plan.workload.zones)

  <div class="drill">
    <OutagePicker zones={plan.workload.zones} lost={@lost} on.pick={@picked_zone = value}/>
    <PairOutcome pair={pair} lost={@lost}/>
  </div>
  <Cards>
    for pool in both_pools {
      <PoolCard pool={pool} quote={pair.quote(pool)} lost={@lost} on.open={@opened = pool}/>
    }
  </Cards>
  <PackingKey/>
  if @opened is some(pool) {
    <Sheet
      quote={pair.quote(pool)}
      picked={edit @picked_zone}
      pool={pool}
      on.close={@opened = none}
    />
  }
}

view PoolCard(pool: Pool, quote: Quote, lost: Int?, on.open) {
  <FleetCard
    look={:pool}
    title="Pool {pool}"
    quote={quote}
    detail={shape(quote.machine_type())}
    open_label="See pool {pool}'s {quote.name()} packing"
    lost={lost}
    on.open={on.open()}
  >
    view above() { <Waste quote={quote}/> }
    view below() { <Survivors fleet={quote.fleet} lost={lost}/> }
  </FleetCard>
}
