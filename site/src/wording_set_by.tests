// Rule 11: which limit the page gives for a fleet's size, and when it says "set by" or "runs out
// first".
import test_tabs { BrowserTab, css, in_row, open_tab }
import ./catalog { machine_types }
import ./filters { Filters }
import ./helpers { service, workload_in }
import ./pages { headline, open_sheet, open_with }
import ./quotes { quotes_for }
import ./samples { drawn_list }
import ./shortlist { rank }
import ./workload { Minimum, Service, Workload }

with test_tabs

fn row(tab: BrowserTab, name: Str) -> List<Text> {
  tab.texts(in_row(name, css(":is(.cost, .extra, .machines, .limit)")))
}

fn all_apart() -> List<Service> {
  [
    service(0, 0.5, 3.5, 3, minimum: 2),
    service(1, 0.5, 3.5, 3, minimum: 2, avoids: [0]),
    service(2, 0.5, 3.5, 3, minimum: 2, avoids: [0, 1]),
    service(3, 0.5, 3.5, 3, minimum: 2, avoids: [0, 1, 2]),
  ]
}

test "four services that all stay apart set the size of every fleet" {
  tab = open_with(workload_in(3, all_apart()))
  expect tab.texts(css(".ranking .machines")) == List.filled(33, "12")
  expect tab.texts(css(".ranking .limit")) == List.filled(33, "set by keeping apart")
  expect headline(tab).starts_with("Tern 2 makes the cheapest fleet. ")
  expect row(tab, "Tern 2") == ["$732", "cheapest", "12", "set by keeping apart"]
  expect tab.texts(css(".best .reason"))
    == ["Keeping copies apart takes at least 12 machines. No smaller fleet of this type survives."]
}

test "such a group counts with one service fewer, beside another service, and with spares" {
  web = service(4, 0.1, 0.25, 3, minimum: 2)
  (workload, cost, machines, figure) = each(
    (workload_in(3, all_apart()[..3]), "$549", "9", 9),
    (workload_in(3, all_apart() + [web]), "$732", "12", 12),
    (workload_in(3, all_apart(), keeps_spares: true), "$915", "15", 12),
  )
  tab = open_with(workload)
  expect row(tab, "Tern 2") == [cost, "cheapest", machines, "set by keeping apart"]
  expect tab.has_text(css(".best .reason"), "Keeping copies apart takes at least {figure} machines")
}

fn tight_fit() -> List<Service> {
  [service(0, 0.5, 3, 45, minimum: 30), service(1, 1.5, 8, 54, minimum: 36)]
}

// Nine Tern 16 hold these for $4,140, but the search misses that.
test "a fleet that's above its figure isn't said to be set by anything" {
  tab = open_with(workload_in(3, tight_fit()))
  expect row(tab, "Tern 8") == ["$4,872", "cheapest found", "21", "at least 19 for memory"]
  expect tab.texts(css(".best .reason"))
    == ["Memory takes at least 19 machines. The smallest packing found has 21."]
}

test "spares don't put a fleet above its figure" {
  tab = open_with(workload_in(3, tight_fit(), keeps_spares: true))
  expect row(tab, "Tern 8")[2..] == ["24", "at least 19 for memory"]
  expect row(tab, "Pelican 4")[2..] == ["33", "set by processors"]
}

test "the sample has fleets at their figures, and one above it" {
  tab = open_tab("/")
  expect row(tab, "Pelican 8") == ["$2,324", "cheapest", "7", "set by processors"]
  expect tab.texts(css(".best .reason")) == [
    "Processors run out first, and take at least 7 machines. No smaller fleet of this type survives.",
  ]
  expect row(tab, "Tern 8")[2..] == ["11", "set by memory"]
  expect row(tab, "Tern 4")[2..] == ["25", "at least 23 for memory"]
}

test "the longer words on a row don't make anything scroll sideways" {
  set_time_limit(2m)
  ring = List.filled_by(5, id => service(id, 1, 1, 60, is_spread: true, avoids: [(id + 1) % 5]))
  tab = open_with(workload_in(3, each(tight_fit(), ring)))
  expect tab.texts(css(".ranking .extra"))[0] == "cheapest found"
  expect tab.texts(css(".ranking .limit"))[0].starts_with("at least ")
  for width in [360, 390, 490, 630, 901, 991, 1260] {
    tab.resize(width, 800)
    for part in ["html", ".ranking"] { expect not tab.overflows_horizontally(css(part)) }
  }
}

// On Tern 4, their size, the zones and keeping apart each take three machines.
fn large_spread_copies(minimum: Minimum) -> List<Service> {
  [service(0, 1, 9, 3, minimum: minimum, is_spread: true)]
}

test "of limits that take as many machines, large copies come first, then zones, then keeping apart" {
  (minimum, limit) = each((2, "set by zones"), (0, "set by keeping apart"))
  tab = open_with(workload_in(3, large_spread_copies(minimum)))
  expect row(tab, "Tern 4")[0] == "$354" and row(tab, "Tern 4")[2..] == ["3", "set by large copies"]
  expect row(tab, "Tern 8")[0] == "$696" and row(tab, "Tern 8")[2..] == ["3", limit]
  open_sheet(tab, "Tern 4")
  expect tab.texts(css(".inspector .reason")) == [
    "So few of the largest copies fit together that they take at least 3 machines. No smaller fleet of this type survives.",
  ]
}

test "spares don't change which of those limits is named" {
  (minimum, name, cost, machines, limit) = each(
    (2, "Tern 4", "$708", "6", "set by large copies"),
    (2, "Tern 8", "$1,392", "6", "set by zones"),
    (0, "Tern 4", "$472", "4", "set by large copies"),
    (0, "Tern 8", "$928", "4", "set by keeping apart"),
  )
  tab = open_with(workload_in(3, large_spread_copies(minimum), keeps_spares: true))
  expect row(tab, name)[0] == cost and row(tab, name)[2..] == [machines, limit]
}

test "memory isn't blamed for a fleet whose processors are full" {
  tab = open_with(Workload([service(0, 63, 1, 3), service(1, 0.5, 42, 3)]))
  open_sheet(tab, "Wren 64")
  expect tab.texts(css(".inspector .waste dt")) == ["0% stranded", "31% stranded"]
  expect tab.has_text(css(".inspector .reason"), "Processors run out first")
}

test "a limit sets a fleet's size, or runs out first, just when it takes all but the spares" {
  set_time_limit(2m)
  workload = drawn_list(each(0..20))
  tab = open_with(workload)
  ranked = rank(quotes_for(workload, machine_types), Filters {})
  limits = tab.texts(css(".ranking .limit"))
  for at, quote in ranked {
    (figure, limit) = (quote.floor.machines, quote.floor.limit.label)
    is_set = figure == quote.size() - quote.fleet.spares.size
    expect limits[at] == if is_set { "set by {limit}" } else { "at least {figure} for {limit}" }
  }

  for quote in ranked[..3] {
    open_sheet(tab, quote.name())
    is_set = quote.floor.machines == quote.size() - quote.fleet.spares.size
    opening = match (quote.floor.limit, is_set) {
      (:memory, true) => "Memory runs out first, and takes"
      (:memory, false) => "Memory takes"
      (:cpu, true) => "Processors run out first, and take"
      (:cpu, false) => "Processors take"
      (:size, _) => "So few of the largest copies fit together that they take"
      (:zones, _) => "Spreading copies across zones takes"
      (:apart, _) => "Keeping copies apart takes"
    }

    line = tab.texts(css(".inspector .reason"))[0]
    expect line.starts_with("{opening} at least {quote.floor.machines} machine")
    tab.click("Close")
  }
}
