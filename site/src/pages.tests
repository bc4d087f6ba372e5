// What the page tests share.
import json
import test_tabs { BrowserTab, open_blank_tab }
import ./workload { Minimum, Service, Workload }

// Two services that are small enough to pack by hand. Each zone has to hold two copies of Web and
// one of Cache, which is 2.5 vCPU and 14 GiB, or 2.75 and 15 with the system's share.
pub fn small_workload() -> Workload {
  Workload([
    Service { id: 0, name: "Web", cpu: 1, memory: 4, copies: 6, minimum: 4 },
    Service { id: 1, name: "Cache", cpu: 0.5, memory: 6, copies: 3, minimum: 2 },
  ])
}

pub fn open_with(workload: Workload) -> BrowserTab {
  tab = open_blank_tab()
  tab.store(:local, "workload", json.encode(workload))
  tab.visit("/")
  tab
}

// One Wren 4 holds all three copies, but a zone may hold only one if two have to outlast it.
pub fn test_setup(minimum: Minimum = 2) -> Workload {
  Workload([Service { id: 0, name: "Web", cpu: 1, memory: 1, copies: 3, minimum }])
}
