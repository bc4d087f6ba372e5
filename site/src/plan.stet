// The page's state: the team's workload, and all that follows from it.
import storage
import extra/undo
import widgets/dialog
import ./catalog { machine_types }
import ./examples { Example }
import ./filters
import ./shortlist { Quote, quotes_for, rank }
import ./workload { ServiceId, Workload }

var history = undo.History<Workload>.new()

// After another tab's change, Undo would erase that tab's work, so the history is dropped.
live saved =
  storage.slot("workload", Example.messaging.workload(), on.outside_change: @history.clear())

pub live workload = @saved.value

// With no services every fleet is empty, and there's nothing to rank.
pub live quotes = if @workload.services.is_empty() {
  []
} else {
  quotes_for(@workload, machine_types)
}

pub live ranked = rank(@quotes, filters.chosen)

pub fn quote_named(name: Str) -> Quote? { @quotes.first_where(quote => quote.name() == name) }

pub fn change(make_change: fn(edit Workload)) {
  var next = copy @workload
  @history.change(edit next, make_change)
  @saved.set(next)
}

// Whether replacing the workload would lose anything that someone typed.
live is_own_work = not Example.all.any(example => example.workload() == @workload)

// Undo doesn't outlast a reload, so this asks before it replaces someone's own work.
pub fn offer_workload(next: Workload, question: Str) {
  if next == @workload { return }
  is_wanted = not @is_own_work
    or await dialog.confirm(
      question,
      detail: "They'll replace yours. Undo brings yours back, until you leave the page.",
      accept: "Open them",
      decline: "Keep mine",
    )
  if is_wanted { change(it => it = copy next) }
}

pub fn add_copies(id: ServiceId, count: Int) {
  service = @workload.find(id) else return
  copies = service.copies + count
  change(it => it.set_copies(id, copies))
}

pub live can_undo = @history.can_undo()
pub live can_redo = @history.can_redo()

pub fn undo_change() {
  var next = copy @workload
  if @history.undo(edit next) { @saved.set(next) }
}

pub fn redo_change() {
  var next = copy @workload
  if @history.redo(edit next) { @saved.set(next) }
}
