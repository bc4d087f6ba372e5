import icons { Icon }
import widgets/tooltips
import ./inspector { Inspector }
import ./ranking { Ranking }

view Page() {
  <div class="app">
    <header class="masthead">
      <Icon name={icons.server}/>
      <hgroup>
        <h1>"Server Size Shortlist"</h1>
        <p>"Machine types, ranked by the cost of the whole fleet that your services need."</p>
      </hgroup>
    </header>
    <main>
      <section class="catalog" aria-labelledby="catalog-title">
        <h2 id="catalog-title">"Catalog"</h2>
        <Ranking/>
      </section>
    </main>
    <Inspector/>
    <tooltips.Tooltips/>
  </div>
}
