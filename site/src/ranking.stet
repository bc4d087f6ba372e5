// The catalog as a table, in order of what each type's fleet costs.
import fields
import extra/data_table { Query, column }
import ./catalog { Usd }
import ./certainty { is_at_floor }
import ./figures { dollars, dollars_and_cents, percent, shape }
import ./finalists { Star }
import ./inspector { inspect }
import ./plan
import ./quotes { Quote }

data Row {
  rank: Int,
  name: Text,
  shape: Text,
  cost: Usd,
  extra_percent: Int,
  machines: Int,
  limit: Text,
  stranded_cpu: Int,
  stranded_memory: Int,
  vcpu_price: Usd,
  survives: Bool,
}

Row is fields.Fields

fn limit_of(quote: Quote) -> Text {
  if is_at_floor(quote) { return "set by {quote.floor.limit.label}" }
  "at least {quote.floor.machines.with_commas()} for {quote.floor.limit.label}"
}

fn rows_for(ranked: [Quote]) -> List<Row> {
  List.filled_by(ranked.size, at => {
    (quote, least) = (ranked[at], ranked[0].cost().units)
    (cpu, memory) = (quote.usage(:cpu), quote.usage(:memory))
    Row {
      rank: at + 1,
      name: quote.name(),
      shape: shape(quote.machine_type()),
      cost: quote.cost(),
      extra_percent: percent(quote.cost().units - least, least),
      machines: quote.size(),
      limit: limit_of(quote),
      stranded_cpu: percent(cpu.stranded, cpu.total()),
      stranded_memory: percent(memory.stranded, memory.total()),
      vcpu_price: quote.machine_type().price_per_vcpu(),
      survives: quote.survives,
    }
  })
}

pub view Ranking() {
  // The whole catalog fits on one page.
  var query = Query { page_size: 50 }

  live columns = [
    column("name", "Machine type"),
    column("cost", "Fleet per month"),
    column("machines", "Machines"),
    column("vcpu_price", "Per vCPU"),
    column("stranded_cpu", "Stranded vCPU"),
    column("stranded_memory", "Stranded GiB"),
    data_table.actions_column("Finalist", width: 48),
  ]
  live table = data_table.table(
    rows_for(plan.ranked),
    row => row.name,
    @columns,
    @query,
    default_sort: "cost",
    on.query: @query = value,
  )

  <data_table.Table table={@table} label="Machine types" class="ranking" cards={false}>
    view cell(row, field) { <Cell row={row} field={field}/> }
  </data_table.Table>
}

view Cell(row: Row, field: Str) {
  match field {
    "name" => <span class="type">
      <span class="rank" class.first={row.rank == 1}>"{row.rank}"</span>
      <span>
        <button class="link row-link name" on.click={inspect(row.name)}>{row.name}</button>
        <small>{row.shape}</small>
        if not row.survives { <small class="fragile">"Can't survive losing a zone"</small> }
      </span>
    </span>
    "cost" => <span>
      <strong class="cost">{dollars(row.cost)}</strong>
      <small class="extra">
        if row.rank > 1 {
          "+{row.extra_percent.with_commas()}%"
        } else if plan.is_price_sure {
          "cheapest"
        } else {
          "cheapest found"
        }
      </small>
    </span>
    "machines" => <span>
      <span class="machines">{row.machines.with_commas()}</span>
      <small class="limit">{row.limit}</small>
    </span>
    "vcpu_price" => <span class="vcpu-price">{dollars_and_cents(row.vcpu_price)}</span>
    "stranded_cpu" => <Stranded percent={row.stranded_cpu}/>
    "stranded_memory" => <Stranded percent={row.stranded_memory}/>
    else => <Star name={row.name}/>
  }
}

view Stranded(percent: Int) {
  <span class="stranded">
    <span class="gauge"><span style.width="{percent}%"></span></span>
    "{percent}%"
  </span>
}
