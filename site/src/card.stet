// The cards that draw a fleet, under the headline and for each pool.
import ./packing { Packing }
import ./quotes { Quote }
import ./report { Bill }

pub table CardLook | classes: Literal {
  winner           | "pick best"
  other            | "pick"
  pool             | "pool"
}

pub view Cards(children: view()) {
  <div class="cards">children()</div>
}

// The type's name is a button, which `open_label` names. `above` and `below` go around the drawing.
pub view FleetCard(
  look: CardLook,
  title: Str,
  quote: Quote,
  detail: Str,
  open_label: Str,
  above: view(),
  below: view(),
  lost: Int? = none,
  on.open,
) {
  <article class={look.classes} aria-label={title}>
    <hgroup>
      <p class="eyebrow">{title}</p>
      <h3>
        <button
          class="link"
          data-tip="See every machine"
          aria-label={open_label}
          on.click={on.open()}
        >
          {quote.name()}
        </button>
        <small>{detail}</small>
      </h3>
    </hgroup>
    <Bill quote={quote}/>
    above()
    <div class="drawing"><Packing fleet={quote.fleet} lost={lost}/></div>
    below()
  </article>
}

// A card for a chart, to stand beside those under the headline.
pub view ChartCard(title: Str, children: view()) {
  <figure class="pick plot">
    <figcaption class="eyebrow">{title}</figcaption>
    children()
  </figure>
}
