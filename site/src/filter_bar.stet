// The controls that narrow the catalog, and the account of what they leave out.
import ./catalog { Chip, Family, Usd, machine_types }
import ./certainty { might_pass }
import ./editor { add_service }
import ./figures { in_words }
import ./filters { Budget, Filters, FleetSize }
import ./number_field { NumberField }
import ./outage { can_survive }
import ./plan
import ./quotes { oversized }

fn budget_of(cents: Int) -> Budget? { Budget.of(Usd.units(cents)) }

fn fleet_size_of(hundredths: Int) -> FleetSize? {
  if hundredths % 100 == 0 { FleetSize.of(hundredths / 100) } else { none }
}

pub view FilterBar() {
  <div class="filters" role="group" aria-label="Filters">
    <label class="zone-filter">
      <input
        type="checkbox"
        role="switch"
        checked={plan.filters.must_survive}
        on.change={plan.change_filters(it => it.must_survive = checked)}
      />
      "Survives losing a zone"
    </label>
    <select
      aria-label="Family"
      value={plan.filters.family}
      on.change={plan.change_filters(it => it.family = value)}
    >
      <option value="">"Any family"</option>
      for family in Family.all { <option value={family.name}>{family.label}</option> }
    </select>
    <select
      aria-label="Chip"
      value={plan.filters.chip}
      on.change={plan.change_filters(it => it.chip = value)}
    >
      <option value="">"Any chip"</option>
      for chip in Chip.all { <option value={chip.name}>{chip.label}</option> }
    </select>
    <NumberField
      inputmode="numeric"
      label="Most machines"
      placeholder="Most machines"
      takes="Enter a whole number from 1 to 9999."
      hundredths={plan.filters.most_machines.map(most => 100 * most)}
      convert={fleet_size_of}
      on.type={plan.change_filters(it => it.most_machines = value)}
    />
    <NumberField
      inputmode="decimal"
      label="Monthly budget"
      placeholder="Budget in $"
      takes="Enter an amount in dollars, from $0 to $100,000,000, with at most two decimals."
      is_price={true}
      hundredths={plan.filters.budget?.units}
      convert={budget_of}
      on.type={plan.change_filters(it => it.budget = value)}
    />
    if plan.filters != Filters {} {
      <button class="ghost" on.click={plan.change_filters(it => it = Filters {})}>"Reset"</button>
    }
  </div>
}

// Every type in the catalog is in exactly one of these counts.
pub view Census() {
  live too_small = machine_types.size - plan.quotes.size
  live fragile = if plan.filters.must_survive {
    plan.quotes.count(quote => not quote.survives)
  } else {
    0
  }

  live filtered = plan.quotes.size - @fragile - plan.ranked.size

  <p class="census" role="status">
    "{plan.ranked.size} of {machine_types.size} types"
    if @fragile > 0 { " · {@fragile} can't survive losing a zone" }
    if @too_small > 0 { " · {@too_small} too small for a copy" }
    if @filtered > 0 { " · {@filtered} filtered out" }
  </p>
}

// Takes the table's place when there's nothing to rank, and says what to do about that.
pub view NothingRanked() {
  live services = plan.workload.services
  live doomed = @services.filter(service => not can_survive(service, plan.workload.zones))

  <div class="empty">
    if @services.is_empty() {
      <p>"Add a service, and each machine type will be priced for it."</p>
      <button class="primary" on.click={add_service()}>"Add your first service"</button>
    } else if plan.quotes.is_empty() {
      <p>"No machine type is big enough for {in_words(too_big())}."</p>
    } else if plan.filters.must_survive and not @doomed.is_empty() {
      <p>
        "No fleet can survive losing a zone, as that would leave too few copies of {in_words(@doomed.map(it => it.name))}."
      </p>
      <button on.click={plan.change_filters(it => it.must_survive = false)}>
        "Show the fleets anyway"
      </button>
    } else {
      if plan.quotes.any(quote => might_pass(quote, plan.filters)) {
        <p>
          "No {plan.fleet_noun} that was found passes these filters, but one hasn't been ruled out."
        </p>
      } else {
        <p>"No type passes these filters."</p>
      }
      <button on.click={plan.change_filters(it => it = Filters { must_survive: false })}>
        "Turn off every filter"
      </button>
    }
  </div>
}

// The services that even the largest type can't hold.
fn too_big() -> List<Text> {
  largest = machine_types.max_by(it => (it.vcpus, it.gib)) else return []
  oversized(plan.workload, largest).map(service => service.name)
}
