// Saved services that the page can't read.
import test_tabs { BrowserTab, css, open_blank_tab, open_tab }

with test_tabs

const damaged = `{"services":[{"id":99}]}`

const notice =
  "Your saved services couldn't be read. Changes won't be saved until you start afresh."

fn open_with_text(text: Str) -> BrowserTab {
  tab = open_blank_tab()
  tab.store(:local, "workload", text)
  tab.visit("/")
  tab
}

fn copies(tab: BrowserTab) -> Int {
  tab.texts(css(".totals"))[0].cut(' ').0.to_int() else panic("the total begins with a count")
}

test "saved text that can't be read is kept until someone starts afresh" {
  tab = open_with_text(damaged)
  expect copies(tab) == 46
  tab.click("More copies of Gateway")
  expect copies(tab) == 47 and tab.stored(:local, "workload") == damaged
  expect tab.is_visible(notice)
  tab.click("Undo")
  tab.click("Examples")
  tab.click("Video pipeline")
  expect copies(tab) == 42
  tab.reload()
  expect copies(tab) == 46 and tab.is_visible(notice)
  tab.click("Copy the text")
  expect tab.copied() == damaged
  tab.click("More copies of Gateway")
  tab.click("Start afresh")
  expect copies(tab) == 47 and not tab.is_visible(notice)
  tab.reload()
  expect copies(tab) == 47 and not tab.is_visible(notice)
}

test "a first visit has no notice" { expect not open_tab("/").is_visible(notice) }
