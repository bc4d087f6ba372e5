import icons { Icon }
import site
import widgets/dialog
import widgets/menus { Menu, MenuItem }
import widgets/toasts
import widgets/tooltips
import ./editor { ServiceEditor }
import ./examples { Example }
import ./filter_bar { Census, FilterBar, NothingRanked }
import ./finalists
import ./inspector { Inspector }
import ./plan
import ./pools { Pools }
import ./ranking { Ranking }
import ./services { ServicesPanel }
import ./sharing { ShareButton }
import ./tray { Tray }
import ./unreadable { UnreadableNotice }
import ./verdict { Verdict }

const config = site.Config { base: "./" }

// Rule 12: nothing goes around `keep`, which never saves over services that can't be read.
claim never uses Storage.set except [plan.keep, plan.start_afresh, finalists.add, finalists.remove]

view Page() {
  if plan.is_unreadable { <UnreadableNotice/> }
  <div class="app">
    <header class="masthead">
      <Icon name={icons.server}/>
      <hgroup>
        <h1>"Server Size Shortlist"</h1>
        <p>"Machine types, ranked by the cost of the whole fleet that your services need."</p>
      </hgroup>
      <Toolbar/>
    </header>
    <ServicesPanel/>
    <main>
      <FilterBar/>
      if plan.is_split { <Pools/> }
      <Verdict/>
      <section class="catalog" aria-labelledby="catalog-title">
        <header>
          <h2 id="catalog-title">"Catalog"</h2>
          if not plan.workload.services.is_empty() { <Census/> }
        </header>
        if plan.ranked.is_empty() { <NothingRanked/> } else { <Ranking/> }
      </section>
      <Tray/>
    </main>
    <Inspector/>
    <ServiceEditor/>
    <dialog.ConfirmDialog/>
    <toasts.ToastList/>
    <tooltips.Tooltips/>
  </div>
}

action load(example: Example) {
  skip if running

  await plan.offer_workload(example.workload(), "Open the services in this example?")
}

view Toolbar() {
  <div class="tools">
    <Menu class="ghost">
      view label() { <Icon name={icons.folder_open}/>"Examples" }
      for example in Example.all {
        <MenuItem on.click={load(example)}>{example.title}</MenuItem>
      }
    </Menu>
    <ShareButton/>
    <button
      class="ghost icon"
      aria-label="Undo"
      data-tip="Undo"
      disabled={not plan.can_undo}
      on.click={plan.undo_change()}
    >
      <Icon name={icons.undo_2}/>
    </button>
    <button
      class="ghost icon"
      aria-label="Redo"
      data-tip="Redo"
      disabled={not plan.can_redo}
      on.click={plan.redo_change()}
    >
      <Icon name={icons.redo_2}/>
    </button>
  </div>
}
