// The page's state: the team's workload, the chosen filters, and all that follows from them.
import json
import storage
import extra/undo
import widgets/dialog
import ./catalog { machine_types }
import ./certainty { is_surely_cheapest, is_surely_smallest }
import ./examples { Example }
import ./filters { Filters }
import ./pairs { best_pairs, pairs_for }
import ./quotes { Quote, quotes_for }
import ./shortlist { rank }
import ./workload { ServiceId, Workload, read_workload }

var history = undo.History<Workload>.new()

// The changed workload, while saving it would replace text that can't be read.
var unsaved: Workload? = none

const saved_key = "workload"

live saved = storage.slot(
  saved_key,
  Example.messaging.workload(),
  from_text: read_workload,
  on.outside_change: take_other_tabs_list(),
)

// After another tab's change, Undo would erase that tab's work, so the history is dropped.
fn take_other_tabs_list() {
  @history.clear()
  @unsaved = none
}

pub live workload = @unsaved else @saved.value
pub live is_split = @workload.is_split()
pub live is_unreadable = @saved.is_unreadable

pub fn saved_text() -> Text? { Storage.get(:local, saved_key) }

// Every change comes through here, so none is saved over text that can't be read.
fn keep(next: Workload) {
  was_unreadable = @is_unreadable

  // A tab that was frozen hasn't heard what the others wrote.
  @saved.read_again()
  if @is_unreadable { @unsaved = next } else if not was_unreadable { @saved.set(next) }
}

// Saves the workload on the screen in place of that text, unless another tab has already mended it.
// Returns false if the browser wouldn't save it.
pub fn start_afresh() -> Bool {
  @saved.read_again()
  if not @is_unreadable { return true }

  // The slot's own `set` skips a value that it already has, as it does an untouched sample.
  if not Storage.set(:local, saved_key, json.encode(@workload)) { return false }

  // The slot takes that for another tab's change, but these steps are still safe to undo.
  steps = copy @history
  @saved.read_again()
  @history = steps
  true
}

// The filters aren't saved, shared or undone.
pub var filters = Filters {}

pub fn change_filters(make_change: fn(edit Filters)) { make_change(edit @filters) }

// With no services every fleet is empty, and there's nothing to rank.
pub live quotes = if @workload.services.is_empty() {
  []
} else {
  quotes_for(@workload, machine_types)
}

pub live ranked = rank(@quotes, @filters)

// Whether the page may leave out "found" when it calls the winner's type the cheapest.
pub live is_type_sure =
  @ranked.first() is some(best) and is_surely_cheapest(best, @quotes, @filters)

// To say that of its price, a smaller fleet of its own type has to be ruled out too.
pub live is_price_sure = @is_type_sure and is_surely_smallest(@ranked[0])

// What the page calls a fleet for the whole list. While that's split, a pair may well do better.
pub live fleet_noun = if @is_split { "one-type fleet" } else { "fleet" }

// A filter only ranks these again, and doesn't pack anything.
live all_pairs = pairs_for(@workload, machine_types)
pub live listed_pairs = best_pairs(@all_pairs, @filters)

pub fn quote_named(name: Str) -> Quote? { @quotes.first_where(quote => quote.name() == name) }

pub fn change(make_change: fn(edit Workload)) {
  var next = copy @workload
  @history.change(edit next, make_change)
  keep(next)
}

// For a change that took time to work out. It's dropped unless the list is still as it `was`, even
// in a tab that was frozen meanwhile, and hasn't heard what the others wrote.
pub fn replace_if_unchanged(was: Workload, next: Workload) {
  @saved.read_again()
  if @workload == was { change(it => it = copy next) }
}

// Whether replacing the workload would lose anything that someone typed.
live is_own_work = not Example.all.any(example => example.workload() == @workload)

// Undo doesn't outlast a reload, so this asks before it replaces someone's own work.
pub fn offer_workload(next: Workload, question: Str) {
  if next == @workload { return }
  is_wanted = not @is_own_work
    or await dialog.confirm(
      question,
      detail: "They'll replace yours. Undo brings yours back, until you leave the page.",
      accept: "Open them",
      decline: "Keep mine",
    )
  if is_wanted { change(it => it = copy next) }
}

pub fn add_copies(id: ServiceId, count: Int) {
  service = @workload.find(id) else return
  copies = service.copies + count
  change(it => it.set_copies(id, copies))
}

pub live can_undo = @history.can_undo()
pub live can_redo = @history.can_redo()

pub fn undo_change() {
  var next = copy @workload
  if @history.undo(edit next) { keep(next) }
}

pub fn redo_change() {
  var next = copy @workload
  if @history.redo(edit next) { keep(next) }
}
