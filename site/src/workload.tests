import json

fn sample() -> Workload {
  Workload([
    Service { id: 0, name: "web", cpu: 0.5, memory: 2, copies: 4, minimum: 2, avoids: [1] },
    Service { id: 1, name: "db", cpu: 2, memory: 16, copies: 3, minimum: 2, is_spread: true },
    Service { id: 3, name: "jobs", cpu: 1, memory: 1, copies: 1, minimum: 0, avoids: [1] },
  ])
}

fn rival_names(workload: Workload, id: Int) -> List<Text> {
  service = workload.find(id) else panic("the test names a service that's there")
  workload.rivals(service).map(rival => rival.name)
}

test "the totals count every copy" {
  expect (sample().need(:cpu), sample().need(:memory), sample().copy_count()) == (900, 5700, 8)
}

test "a rule binds both services, though only one names the other" {
  expect rival_names(sample(), 0) == ["db"]
  expect rival_names(sample(), 1) == ["web", "jobs"]
}

test "saving a service drops the rules that it no longer lists, from either side" {
  var workload = sample()
  workload.save(Service { ..workload.services[1], avoids: [3] })
  expect rival_names(workload, 0) == []
  expect rival_names(workload, 1) == ["jobs"]
  expect workload.services.map(service => service.name) == ["web", "db", "jobs"]
}

test "a service that takes a removed one's id doesn't inherit its rules" {
  var workload = sample()
  workload.remove(1)
  expect workload.free_id() == 1
  workload.save(Service { id: 1, name: "new", cpu: 1, memory: 1, copies: 1, minimum: 0 })
  expect rival_names(workload, 1) == []
}

test "copies stay between the minimum and the limit" {
  count = each(1, 2, 60, 61)
  var workload = sample()
  workload.set_copies(0, count)
  expect workload.services[0].copies == if count is 2 | 60 { count } else { 4 }
  expect rival_names(workload, 0) == ["db"]
}

test "a full list has no free id" {
  var workload = Workload()
  for _ in 0..max_services {
    id = workload.free_id() else panic("there's room")
    workload.save(Service { id, name: "one", cpu: 1, memory: 1, copies: 1, minimum: 0 })
  }

  expect workload.free_id() is none
}

test "saved text is refused if it repeats an id, or asks for more survivors than copies" {
  text = json.encode(sample())
  expect json.try_decode<Workload>(text) == sample()
  expect json.try_decode<Workload>(text.replace(`"id":3`, `"id":0`)) is none
  expect json.try_decode<Workload>(text.replace(`"minimum":0`, `"minimum":2`)) is none
}

test "saved text is refused if it names a third pool" {
  expect read_workload(json.encode(sample()).replace(`"pool":1`, `"pool":2`)) is not none
  expect read_workload(json.encode(sample()).replace(`"pool":1`, `"pool":3`)) is none
}
