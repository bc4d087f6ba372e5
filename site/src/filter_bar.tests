import test_tabs { css }
import ./helpers { service }
import ./pages { open_sheet, open_with, ranked_names }
import ./samples { small_workload }
import ./workload { Service, Workload }

with test_tabs

test "the zone filter hides the types that are sold in too few zones" {
  tab = open_with(small_workload())
  expect tab.texts(css(".census"))
    == ["33 of 48 types · 12 can't survive losing a zone · 3 too small for a copy"]
  expect not ranked_names(tab).any(name => name.starts_with("Dodo") or name.starts_with("Puffin"))
  expect tab.count(css(".ranking .fragile")) == 0
  tab.click("Survives losing a zone")
  expect ranked_names(tab)[..2] == ["Dodo 4", "Tern 4"]
  expect tab.count(css(".ranking .fragile")) == 12
  expect tab.texts(css(".census")) == ["45 of 48 types · 3 too small for a copy"]
}

test "a type that fails shows which services fall short" {
  tab = open_with(small_workload())
  tab.click("Survives losing a zone")
  open_sheet(tab, "Dodo 4")
  expect tab.texts(css(".inspector .outcome")) == ["Can't survive losing a zone"]
  expect tab.texts(css(".inspector .vacant")) == ["Not sold here", "Not sold here"]
  expect tab.has_text(css(".inspector .reason"), "No smaller fleet of this type holds them.")
  tab.click("Lose Zone A")
  expect tab.texts(css(".inspector .short .left")) == ["0 up, needs 4", "0 up, needs 2"]
}

test "filters work together, and Reset clears them" {
  tab = open_with(small_workload())
  tab.type("Family", "General")
  tab.type("Chip", "x86")
  tab.type("Most machines", "3")
  tab.type("Monthly budget", "780")
  expect ranked_names(tab) == ["Heron 4", "Heron 8"]
  expect tab.has_text(css(".census"), "· 31 filtered out")
  tab.click("Reset")
  expect ranked_names(tab).size == 33 and tab.value("Monthly budget") == ""
  expect tab.value("Family") == "" and tab.value("Chip") == ""
}

test "a family or a chip can be let go by itself" {
  tab = open_with(small_workload())
  (filter, choice, any_choice) =
    each(("Family", "Memory", "Any family"), ("Chip", "Arm", "Any chip"))
  tab.type(filter, choice)
  expect ranked_names(tab).size < 33
  tab.type(filter, any_choice)
  expect ranked_names(tab).size == 33 and not tab.is_visible("Reset")
}

test "filters that nothing passes can be turned off" {
  tab = open_with(small_workload())
  tab.type("Monthly budget", "5")
  expect tab.is_visible("No type passes these filters.")
  tab.click("Turn off every filter")
  expect ranked_names(tab).size == 45
}

test "an empty ranking says what's in the way" {
  one = Service { id: 0, name: "Solo", cpu: 1, memory: 1, copies: 1, minimum: 1 }
  (services, advice) = each(
    (List<Service>(), "Add a service, and each machine type will be priced for it."),
    (
      List.filled(1, one),
      "No fleet can survive losing a zone, as that would leave too few copies of Solo.",
    ),
    (List.filled(1, Service { ..one, cpu: 64 }), "No machine type is big enough for Solo."),
  )
  expect open_with(Workload(services)).texts(css(".catalog .empty p")) == [advice]
}

test "fleets that can't survive can be shown anyway" {
  tab = open_with(Workload([service(0, 1, 1, 1, minimum: 1)]))
  expect ranked_names(tab) == []
  tab.click("Show the fleets anyway")
  expect not tab.is_checked("Survives losing a zone")
  expect tab.texts(css(".census")) == ["48 of 48 types"]
  expect tab.texts(css("tbody tr:first-child :is(.name, .fragile, .cost)"))
    == ["Wren 2", "Can't survive losing a zone", "$35"]
}
