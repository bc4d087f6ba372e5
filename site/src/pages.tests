// What the page tests share.
import json
import test_tabs { BrowserTab, open_blank_tab, open_tab }
import ./workload { Minimum, Pool, Service, Workload }

// Two services that are small enough to pack by hand. Each zone has to hold two copies of Web and
// one of Cache, which is 2.5 vCPU and 14 GiB, or 2.75 and 15 with the system's share.
pub fn small_workload() -> Workload {
  Workload([
    Service { id: 0, name: "Web", cpu: 1, memory: 4, copies: 6, minimum: 4 },
    Service { id: 1, name: "Cache", cpu: 0.5, memory: 6, copies: 3, minimum: 2 },
  ])
}

pub fn open_with(workload: Workload) -> BrowserTab {
  tab = open_blank_tab()
  tab.store(:local, "workload", json.encode(workload))
  tab.visit("/")
  tab
}

// One Wren 4 holds all three copies, but a zone may hold only one if two have to outlast it.
pub fn test_setup(minimum: Minimum = 2) -> Workload {
  Workload([Service { id: 0, name: "Web", cpu: 1, memory: 1, copies: 3, minimum }])
}

pub fn web_apart_from_store(store_pool: Pool) -> Workload {
  Workload([
    Service { id: 0, name: "Web", cpu: 1, memory: 1, copies: 3, minimum: 2, avoids: [1] },
    Service { id: 1, name: "Store", cpu: 1, memory: 6, copies: 3, minimum: 2, pool: store_pool },
  ])
}

pub fn move_to_pool(tab: BrowserTab, name: Str, pool: Pool) {
  tab.click("Edit {name}")
  tab.type("Pool", "Pool {pool}")
  tab.click("Save")
}

// Opens a tab's link in another browser.
pub fn open_link_from(tab: BrowserTab) -> BrowserTab {
  tab.click("Copy link")
  link = tab.copied() else panic("the link was copied")
  open_tab("/#{link.cut('#').1 else ""}", browser: "friend")
}

pub fn encoder_and_cache() -> Workload {
  Workload([
    Service { id: 0, name: "Encoder", cpu: 3, memory: 2, copies: 6, minimum: 4 },
    Service { id: 1, name: "Cache", cpu: 0.5, memory: 14, copies: 6, minimum: 4, pool: 2 },
  ])
}

pub fn web_and_batch() -> Workload {
  Workload([
    Service { id: 0, name: "Web", cpu: 1, memory: 1, copies: 3, minimum: 2 },
    Service { id: 1, name: "Batch", cpu: 3, memory: 12, copies: 2, minimum: 0, pool: 2 },
  ])
}
