// Plots each type's price per vCPU against the cost of its fleet.
import ./catalog { Usd }
import ./figures { dollars, dollars_and_cents }
import ./inspector { inspect }
import ./labels { Area, around_dot, place_label }
import ./quotes { Quote }
import ./scale { Scale }

// The plot's edges, inside a picture that's 300 by 240.
const left = 44.0
const right = 292.0
const top = 10.0
const bottom = 206.0

// Labels keep clear of the axes' figures.
const label_bounds = Area { left: 44, top: 0, right: 300, bottom: 212 }

// The horizontal axis stays the same, so that a type keeps its place as the filters change.
const vcpu_prices: List<Int> = [10, 20, 30, 40, 50, 60, 70]

fn as_float(sum: Usd) -> F64 { F64(sum.units) / 100.0 }
fn x_of(vcpu_price: F64) -> F64 { left + (vcpu_price - 10.0) / 60.0 * (right - left) }
fn y_of(cost: F64, scale: Scale) -> F64 { bottom - scale.place(cost) * (bottom - top) }

fn center_of(quote: Quote, scale: Scale) -> (Int, Int) {
  x = x_of(as_float(quote.machine_type().price_per_vcpu()))
  y = y_of(as_float(quote.cost()), scale)
  (x.round().to_int_clamped(0, 300), y.round().to_int_clamped(0, 240))
}

// `x` and `y` are its dot's.
data Label { key name: Text, x: Int, y: Int, area: Area }

// No label covers a dot, or another label.
fn labels_for(ranked: [Quote], named: [Text], scale: Scale) -> List<Label> {
  var taken = ranked.map(quote => center_of(quote, scale)).map(((x, y)) => around_dot(x, y))
  var labels = List<Label>()
  for _, quote in reverse ranked {
    if not named.has(quote.name()) { continue }
    (x, y) = center_of(quote, scale)
    area = place_label(quote.name(), x, y, label_bounds, taken) else continue
    taken.push(area)
    labels.push(Label { name: quote.name(), x, y, area })
  }

  labels
}

fn short_dollars(sum: Int) -> Text {
  if sum >= 1_000_000 { return "${sum / 1_000_000}M" }
  if sum >= 1000 { "${sum / 1000}k" } else { "${sum}" }
}

// `named` has the types whose dots are labeled.
pub view Chart(ranked: List<Quote>, named: List<Text>) {
  cheapest = ranked.first() else return
  dearest = ranked.last() else return
  scale = Scale(cheapest.cost().units / 100, dearest.cost().units.ceil_div(100))

  <svg
    class="chart"
    viewBox="0 0 300 240"
    role="img"
    aria-label="Fleet cost against price per vCPU. The catalog has the same figures."
  >
    for tick in scale.ticks {
      y = y_of(F64(tick), scale)
      <line x1={left} x2={right} y1={y} y2={y}/>
      <text class="cost-tick" x={left - 6.0} y={y + 3.5} text-anchor="end">
        {short_dollars(tick)}
      </text>
    }
    for price in vcpu_prices {
      <text x={x_of(F64(price))} y={bottom + 17.0} text-anchor="middle">"${price}"</text>
    }
    <text x={(left + right) / 2.0} y="237" text-anchor="middle">"Monthly price per vCPU"</text>
    for label in labels_for(ranked, named, scale) { <Caption label={label}/> }
    // The labeled dots are drawn last, so that they're on top.
    for quote in ranked.reversed().sorted_by(it => named.has(it.name())) key quote.name() {
      <Dot quote={quote} scale={scale} is_named={named.has(quote.name())}/>
    }
  </svg>
}

view Dot(quote: Quote, scale: Scale, is_named: Bool) {
  vcpu_price = quote.machine_type().price_per_vcpu()
  (x, y) = center_of(quote, scale)

  // A dot is only a shortcut for the pointer. The catalog has a button for each type.
  <circle
    role="presentation"
    cx={x}
    cy={y}
    r={if is_named { 5.5 } else { 4.0 }}
    class.named={is_named}
    class.fragile={not quote.survives}
    data-tip="{quote.name()}: {dollars(quote.cost())} a month, {dollars_and_cents(vcpu_price)} per vCPU"
    on.click={inspect(quote.name())}
  />
}

// Other dots may be nearer to a label than its own, so a line joins the two.
view Caption(label: Label) {
  (x, y) = label.area.anchor(label.x, label.y)
  side: Literal = if x == label.area.left {
    "start"
  } else if x == label.area.right {
    "end"
  } else {
    "middle"
  }

  <line class="leader" x1={label.x} y1={label.y} x2={x} y2={y}/>
  <text class="label" x={x} y={label.area.top + 11} text-anchor={side}>{label.name}</text>
}
