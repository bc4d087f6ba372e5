// What the page tests share: ways to open the page, steps, and ways to read it back.
import codec
import json
import test_tabs { BrowserTab, css, open_blank_tab, open_tab }
import ./workload { Pool, Workload }

// Opens the page with this text as its saved list.
pub fn open_with_text(text: Str) -> BrowserTab {
  tab = open_blank_tab()
  tab.store(:local, "workload", text)
  tab.visit("/")
  tab
}

pub fn open_with(workload: Workload) -> BrowserTab { open_with_text(json.encode(workload)) }

// Opens a link that holds this text as its list.
pub fn open_link_to(text: Str) -> BrowserTab { open_tab("/#services={codec.base64_url(text)}") }

// Copies a tab's link, and returns what's after its "#".
pub fn copy_fragment(tab: BrowserTab) -> Text {
  tab.click("Copy link")
  link = tab.copied() else panic("the link was copied")
  link.cut('#').1 else panic("it has a fragment")
}

// Opens a tab's link in another browser.
pub fn open_link_from(tab: BrowserTab) -> BrowserTab {
  open_tab("/#{copy_fragment(tab)}", browser: "friend")
}

// Clicks a type in the catalog.
pub fn open_sheet(tab: BrowserTab, name: Str) { tab.click(css(".ranking .name", text: name)) }

pub fn move_to_pool(tab: BrowserTab, name: Str, pool: Pool) {
  tab.click("Edit {name}")
  tab.type("Pool", "Pool {pool}")
  tab.click("Save")
}

pub fn headline(tab: BrowserTab) -> Text { tab.texts(css(".verdict h2"))[0] }
pub fn ranked_names(tab: BrowserTab) -> List<Text> { tab.texts(css(".ranking .name")) }

// Each row of the catalog, as in "3 Wren 2 $105".
pub fn ranking(tab: BrowserTab) -> List<Text> {
  (costs, machines) = (tab.texts(css(".ranking .cost")), tab.texts(css(".ranking .machines")))
  names = ranked_names(tab)
  List.filled_by(names.size, at => "{machines[at]} {names[at]} {costs[at]}")
}

// The heading over the pairs, which is only there while the list is split.
pub fn pair_summary(tab: BrowserTab) -> List<Text> { tab.texts(css(".pools > h2")) }

pub fn listed_pairs(tab: BrowserTab) -> List<Text> { tab.texts(css(".pairs button")) }

// The line under "Suggest a split".
pub fn split_status(tab: BrowserTab) -> List<Text> { tab.texts(css(".splitting [role=status]")) }
