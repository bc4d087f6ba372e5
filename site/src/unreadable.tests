// Saved services that the page can't read.
import json
import test_tabs { BrowserTab, css, open_tab }
import ./examples { Example }
import ./pages { open_link_to, open_with, open_with_text }
import ./samples { small_workload }

with test_tabs

const damaged = `{"services":[{"id":99}]}`

const notice =
  "Your saved services couldn't be read. Changes won't be saved until you start afresh."

fn copies(tab: BrowserTab) -> Int {
  tab.texts(css(".totals"))[0].cut(' ').0.to_int() else panic("the total begins with a count")
}

test "saved text that can't be read is kept until someone starts afresh" {
  tab = open_with_text(damaged)
  expect copies(tab) == 46
  tab.click("More copies of Gateway")
  expect copies(tab) == 47 and tab.stored(:local, "workload") == damaged
  expect tab.is_visible(notice)
  tab.click("Undo")
  tab.click("Examples")
  tab.click("Video pipeline")
  expect copies(tab) == 42
  tab.reload()
  expect copies(tab) == 46 and tab.count(css(".services li")) == 8 and tab.is_visible(notice)
  tab.click("Copy the text")
  expect tab.copied() == damaged
  tab.click("More copies of Gateway")
  tab.click("Start afresh")
  expect copies(tab) == 47 and not tab.is_visible(notice)
  tab.reload()
  expect copies(tab) == 47 and not tab.is_visible(notice)
}

test "a first visit has no notice" { expect not open_tab("/").is_visible(notice) }

type Edit = more | zones | share | form | removal | example | undo | redo

// Changes the first service, or the whole list, in one of the ways that the page has.
fn make(tab: BrowserTab, change: Edit) {
  match change {
    :more => tab.click(css(".service-0 .stepper button:last-child"))
    :zones => tab.click("4 zones")
    :share => {
      tab.type("GiB kept for the system", "2")
      tab.press("enter")
    }
    :form | :removal => {
      tab.click(css(".service-0 .title"))
      tab.type("Copies", "20")
      tab.click(if change == :form { "Save" } else { "Remove" })
    }
    :example => {
      tab.click("Examples")
      tab.click("Video pipeline")
      if tab.is_visible("Open them") { tab.click("Open them") }
    }
    :undo => tab.click("Undo")
    :redo => tab.click("Redo")
  }
}

// Leaves a step to undo, and one to redo.
fn add_history(tab: BrowserTab) {
  for change in [Edit.more, :more, :undo] { make(tab, change) }
}

fn shown(tab: BrowserTab) -> List<Text> { tab.texts(css(".totals, .ranking .cost")) }

test "each kind of change is priced as usual, and saves nothing" {
  set_time_limit(5m)
  change = Edit.all[each(0..Edit.all.size)]
  (tab, usual) = (open_with_text(damaged), open_tab("/", browser: "usual"))
  for either in [tab, usual] {
    add_history(either)
    make(either, change)
  }

  expect shown(tab) == shown(usual)
  expect tab.is_visible(notice) and tab.stored(:local, "workload") == damaged
  tab.click("Start afresh")
  expect tab.stored(:local, "workload") == usual.stored(:local, "workload")
  expect shown(tab) == shown(usual) and tab.is_disabled("Undo") == usual.is_disabled("Undo")
}

// A tab that's frozen misses what others write.
test "no kind of change saves over text that the tab hasn't yet heard of" {
  set_time_limit(3m)
  tab = open_with(small_workload())
  add_history(tab)
  tab.store(:local, "workload", damaged, is_heard: false)
  make(tab, Edit.all[each(0..Edit.all.size)])
  expect tab.stored(:local, "workload") == damaged and tab.is_visible(notice)
}

test "a link is priced, and saves nothing" {
  open_with_text(damaged).close()
  tab = open_link_to(json.encode(small_workload()))
  expect copies(tab) == 9 and tab.is_visible(notice)
  expect tab.stored(:local, "workload") == damaged
}

test "whatever another tab writes that can't be read is kept, and is copied exactly" {
  whole = json.encode(small_workload())
  text = each("", "null", " not JSON: é\n", whole[..60], whole.replace(`"zones":3`, `"zones":5`))
  tab = open_with(small_workload())
  make(tab, :more)
  tab.store(:local, "workload", text)

  // The list on the screen may be the last good copy, so it stays.
  expect copies(tab) == 10 and tab.is_visible(notice)
  make(tab, :more)
  expect copies(tab) == 11
  tab.click("Copy the text")
  expect tab.copied() == text and tab.stored(:local, "workload") == text
}

test "the notice goes when another tab saves a list, and so do the changes that weren't saved" {
  set_time_limit(2m)
  (text, count) = each(
    (some(json.encode(small_workload())), 9),
    (some(json.encode(Example.messaging.workload())), 46),
    (none, 46),
  )
  tab = open_with_text(damaged)
  make(tab, :more)
  tab.store(:local, "workload", text)
  expect copies(tab) == count and not tab.is_visible(notice) and tab.is_disabled("Undo")
  expect tab.stored(:local, "workload") == text
  tab.store(:local, "workload", damaged)
  expect copies(tab) == count and tab.is_visible(notice)
}

test "a list that another tab has mended isn't replaced by one that hasn't heard of that" {
  (tab, mended) = (open_with_text(damaged), json.encode(small_workload()))
  tab.store(:local, "workload", mended, is_heard: false)
  tab.click(each("More copies of Gateway", "Start afresh"))
  expect tab.stored(:local, "workload") == mended
  expect copies(tab) == 9 and not tab.is_visible(notice) and tab.is_disabled("Undo")
}

test "starting afresh in one tab clears the other's notice, and both go on saving" {
  (first, second) = (open_with_text(damaged), open_tab("/"))
  make(first, :more)
  second.click("Start afresh")
  expect copies(first) == 46 and not first.is_visible(notice)
  make(first, :more)
  make(second, :more)
  expect copies(first) == 48 and copies(second) == 48
}

test "the notice and the changes stay if the fresh list can't be saved" {
  tab = open_with_text(damaged)
  make(tab, :more)
  tab.set_storage_full(true)
  tab.click("Start afresh")
  expect copies(tab) == 47 and tab.is_visible(notice) and tab.stored(:local, "workload") == damaged
  expect tab.is_visible("This browser wouldn't save the list.")
}

test "changes that a full storage refuses can still be undone" {
  tab = open_with(small_workload())
  tab.set_storage_full(true)
  for change in [Edit.more, :more, :more, :undo, :undo] { make(tab, change) }
  expect copies(tab) == 10 and not tab.is_visible(notice)
}

test "the notice stays in view, and covers neither the filters nor the tray" {
  set_time_limit(2m)
  tab = open_with_text(damaged)
  (width, height) = each((360, 640), (920, 700), (1280, 800))
  tab.resize(width, height)
  tab.scroll_by(css(".verdict h2"), 0.0, 1500.0)
  tab.click("Compare packings")
  expect tab.bounding_box(css(".masthead")).y < -500.0
  box = tab.bounding_box(css(".unreadable"))
  expect box.y == 0.0 and not tab.overflows_horizontally(css("html"))
  for other in [".filters", ".tray"] { expect not box.overlaps(tab.bounding_box(css(other))) }
}
