import json
import test_tabs { css, open_tab, role }
import ./helpers { service }
import ./pages { open_sheet, open_with }
import ./samples { small_workload }
import ./workload { Service, Workload }

with test_tabs

test "a new service is listed and packed" {
  tab = open_with(small_workload())
  tab.click("Add a service")
  tab.type("Name", "  Index ")
  tab.type("vCPUs for each copy", "0.25")
  tab.type("GiB for each copy", "1")
  tab.click("Its own copies never share a machine")
  tab.click("Save")
  expect tab.texts(css(".title")) == ["Web", "Cache", "Index"]
  expect tab.texts(css(".service-2 .needs")) == ["0.25 vCPU · 1 GiB · needs 2 up"]
  expect tab.texts(css(".apart")) == ["Apart from itself"]
  open_sheet(tab, "Tern 4")
  expect tab.texts(css(".inspector .holds")) == List.filled(3, "Web × 2, Cache, Index")
}

test "a rule to stay apart separates the copies, and can be lifted from the other side" {
  tab = open_with(small_workload())
  tab.click("Edit Web")
  tab.type("Never shares a machine with", "ca")
  tab.click(role(:option, "Cache"))
  tab.click("Save")
  open_sheet(tab, "Tern 4")
  expect tab.texts(css(".inspector .holds"))
    == ["Web × 2", "Cache", "Web × 2", "Cache", "Web × 2", "Cache"]
  tab.click("Close")
  tab.click("Edit Cache")
  tab.click(css(".chip-remove"))
  tab.click("Save")
  expect tab.count(css(".apart")) == 0
}

test "a mistake is explained, and nothing is saved" {
  tab = open_with(small_workload())
  (field, typed, problem) = each(
    ("Name", " ", "Give the service a name."),
    ("Name", " cache", "Another service has that name."),
    ("Minimum after losing a zone", "7", "The minimum can't be more than the copies."),
  )
  tab.click("Edit Web")
  tab.type(field, typed)
  tab.click("Save")
  expect tab.texts(css(".editor [role=alert]")) == [problem]
  tab.click("Cancel")
  expect tab.is_disabled("Undo")
}

test "a number that's blank or out of range keeps the form open" {
  tab = open_with(small_workload())
  tab.click("Edit Web")
  tab.type(each("Copies", "GiB for each copy"), each("", "0", "2000", "many"))
  tab.click("Save")
  expect tab.count(css(".editor")) == 1
  tab.press("escape")
  expect tab.count(css(".editor")) == 0 and tab.is_disabled("Undo")
  tab.click("Edit Web")
  expect tab.value("Copies") == "6"
}

test "the form says how many copies a minimum takes" {
  tab = open_with(small_workload())
  tab.click("Edit Web")
  expect tab.count(css(".advice")) == 0
  tab.type("Minimum after losing a zone", "5")
  expect tab.texts(css(".advice")) == ["To keep 5 after losing one of 3 zones, it takes 8 copies."]
}

test "Undo brings back a removed service with its rules" {
  tab = open_tab("/")
  tab.click("Edit History")
  tab.click("Remove")
  expect tab.texts(css(".apart")) == ["Apart from itself"]
  tab.click("Undo")
  expect tab.count(css(".apart")) == 3
}

test "forms that are open in two tabs don't overwrite each other's services" {
  first = open_with(small_workload())
  second = open_tab("/")
  first.click("Edit Web")
  second.click("Edit Web")
  second.click("Remove")
  second.click("Add a service")
  second.type("Name", "Mail")
  second.click("Save")
  first.click("Save")
  expect first.is_visible("Another tab has renamed or removed this service.")
  first.click("Remove")
  expect second.texts(css(".title")) == ["Cache", "Mail"]
}

test "a full list takes no more" {
  services = List.filled_by(20, id => Service {
    id,
    name: "s{id}",
    cpu: 1,
    memory: 1,
    copies: 1,
    minimum: 0,
  })

  expect open_with(Workload(services)).is_disabled("Add a service")
}

test "a full list that costs millions says that it's full, until a service is removed" {
  set_time_limit(2m)
  var services = List.filled_by(20, id => service(id, 1, 600, 60, minimum: 40))
  services[19].name = "Archive"
  tab = open_with(Workload(services))
  rows = css(".ranking :is(.name, .cost, .extra, .machines, .limit)")
  expect tab.texts(rows)
    == ["Albatross 64", "$4,881,600", "cheapest found", "1,200", "at least 709 for memory"]
  expect tab.texts(css(".cost-tick")) == ["$2M", "$5M"]
  expect tab.texts(css(".services + p")) == ["That's as many services as the page can take."]
  tab.click("Edit Archive")
  tab.click("Remove")
  expect not tab.is_visible("That's as many services as the page can take.")
  expect tab.is_visible("Removed Archive. Undo brings it back.")
  expect tab.texts(rows)
    == ["Albatross 64", "$4,637,520", "cheapest found", "1,140", "at least 674 for memory"]
}

test "saving a form that wasn't touched changes nothing that's shown" {
  tab = open_tab("/")
  before = tab.texts(css(".services li"))
  tab.click("Edit History")
  tab.click("Save")
  expect tab.count(css(".editor")) == 0 and tab.texts(css(".services li")) == before
}

test "a form that was left open doesn't drop a rule that another tab added" {
  first = open_with(small_workload())
  second = open_tab("/")
  first.click("Edit Web")
  second.click("Edit Cache")
  second.type("Never shares a machine with", "we")
  second.click(role(:option, "Web"))
  second.click("Save")
  first.type("GiB for each copy", "5")
  first.click("Save")
  expect second.texts(css(".apart")) == ["Apart from Cache", "Apart from Web"]
  expect first.texts(css(".editor [role=alert]"))
    == ["Another tab has changed this service. Cancel, and open it again."]
}

test "a chosen rule doesn't pass to the service that takes its rival's id" {
  first = open_with(small_workload())
  second = open_tab("/")
  first.click("Add a service")
  first.type("Name", "Index")
  first.type("Never shares a machine with", "ca")
  first.click(role(:option, "Cache"))
  second.click("Edit Cache")
  second.click("Remove")
  second.click("Add a service")
  second.type("Name", "Mail")
  second.click("Save")
  first.click("Save")
  expect second.count(css(".apart")) == 0
  expect first.texts(css(".editor [role=alert]"))
    == ["Another tab has renamed or removed a service that you chose."]

  // What was typed can still be saved.
  first.click(css(".chip-remove"))
  first.click("Save")
  expect second.texts(css(".title")) == ["Web", "Mail", "Index"]
}

type Place = Int where 0 <= it <= 2

type Change =
  | cpu
  | memory
  | copies
  | minimum
  | spread
  | name
  | pool
  | rule(Place)
  | removal
  | successor

// Changes one service as another tab could.
fn make(edit workload: Workload, id: Place, change: Change) {
  found = copy (workload.find(id) else return)
  was = Service { ..found, avoids: workload.rivals(found).map(rival => rival.id) }
  match change {
    :cpu => workload.save(Service { ..was, cpu: 2 })
    :memory => workload.save(Service { ..was, memory: 2 })
    :copies => workload.set_copies(id, 4)
    :minimum => workload.save(Service { ..was, minimum: 1 })
    :spread => workload.save(Service { ..was, is_spread: true })
    :name => workload.save(Service { ..was, name: "renamed {id}" })
    :pool => workload.save(Service { ..was, pool: 2 })
    :rule(other) => workload.save(Service { ..was, avoids: [other] })
    :removal => workload.remove(id)
    :successor => workload.save(Service { ..service(id, 1, 1, 3), name: "successor {id}" })
  }
}

// A row's pool is left out, since that comes and goes as other services move.
const own_row = ".services .service-0 > :not(.in-pool)"

test "saving a form that wasn't touched never undoes what another tab did meanwhile" (
  changes: List<(Place, Change)>,
) {
  set_time_limit(5m)
  var workload =
    Workload([service(0, 1, 1, 3), service(1, 1, 1, 3, avoids: [0]), service(2, 1, 1, 3)])
  tab = open_with(workload)
  opened = tab.texts(css(own_row))
  tab.click("Edit service 0")
  for (id, change) in changes[..min(3, changes.size)] { make(edit workload, id, change) }
  tab.store(:local, "workload", json.encode(workload))
  (listed, own) = (tab.texts(css(".services li")), tab.texts(css(own_row)))
  tab.click("Save")
  expect tab.texts(css(".services li")) == listed

  // It's only refused if its own service has changed.
  expect tab.count(css(".editor")) == Int(own != opened or workload.find(0)?.pool != 1)
}

test "a rival that was typed but not picked isn't dropped in silence" {
  tab = open_with(small_workload())
  tab.click("Edit Web")
  tab.type("Never shares a machine with", "Cache")
  tab.press("tab")
  expect tab.value("Never shares a machine with") == "Cache"
  tab.click("Save")
  expect tab.texts(css(".editor [role=alert]"))
    == ["Pick the service that you typed from the list, or clear that field."]
  tab.type("Never shares a machine with", "Cache")
  tab.press("enter")
  tab.click("Save")
  expect tab.texts(css(".apart")) == ["Apart from Cache", "Apart from Web"]
}

test "the form only closes on Save once all that's typed in it is saved" {
  set_time_limit(3m)
  tab = open_with(small_workload())
  tab.click("Edit Web")
  field = each(
    "Name",
    "vCPUs for each copy",
    "GiB for each copy",
    "Copies",
    "Minimum after losing a zone",
    "Never shares a machine with",
  )
  typed = each("5", "Cache")
  tab.type(field, typed)
  tab.click("Save")
  if tab.count(css(".editor")) == 1 { return }
  tab.click(css(".service-0 .title"))
  saved = tab.value(field)
  expect saved == typed or saved == "{typed}.00"
}

test "a rival's name that's been taken back doesn't hold up the form" {
  tab = open_with(small_workload())
  tab.click("Edit Web")
  tab.type("Never shares a machine with", "ca")
  tab.type("Never shares a machine with", "")
  tab.press("tab")
  tab.click("Save")
  expect tab.count(css(".editor")) == 0 and tab.count(css(".apart")) == 0
}

test "each number that the form refuses says what its field takes" {
  (field, advice) = each(
    ("vCPUs for each copy", "Enter a number from 0.01 to 1024."),
    ("GiB for each copy", "Enter a number from 0.01 to 1024."),
    ("Copies", "Enter a whole number from 1 to 60."),
    ("Minimum after losing a zone", "Enter a whole number from 0 to 60."),
  )
  tab = open_with(small_workload())
  tab.click("Edit Web")
  tab.type(field, "2000")
  tab.click("Save")
  expect tab.texts(css(".editor [role=alert]")) == [advice]
  tab.type(field, "5")
  tab.click("Save")
  expect tab.count(css(".editor")) == 0
}
