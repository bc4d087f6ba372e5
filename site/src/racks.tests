import ./helpers { Sketch, job_for, service, services_from }
import ./packer { pack }

test "the racks hold every machine of the fleet, once" (sketches: List<Sketch>, is_large: Bool) {
  var services = services_from(sketches, 5)
  if is_large { services.push(service(19, 3, 1, 40)) }
  fleet = pack(job_for(services, 4, 8))
  var drawn = List<(Int, List<Size>)>()
  for zone in 0..3 {
    for rack in racks_in(fleet, zone) { drawn.grow_by(rack.count, (zone, rack.machine.residents)) }
  }

  expect drawn == fleet.machines.map(it => (Int(it.zone), it.residents.sorted())).sorted()
}

test "only a large fleet has its identical machines merged" {
  expect racks_in(pack(job_for([service(0, 1, 1, 30)], 1, 1, zones: 1)), 0).size == 30
  expect racks_in(pack(job_for([service(0, 1, 1, 31)], 1, 1, zones: 1)), 0).size == 1
}

test "only machines with the very same copies are merged" {
  loads: List<List<Size>> = [[0, 1], [1, 1], [0, 1], [0, 1], [0, 1, 1]]
  machines = loads.map(residents => Machine { zone: 0, residents })
  expect racked(machines, true).map(rack => rack.count) == [1, 1, 2, 1]
}

test "a machine's contents name each service that's there once, in the list's order" {
  services = [service(7, 1, 1, 9), service(3, 1, 1, 9), service(5, 1, 1, 9)]
  expect contents(Machine { zone: 0, residents: [2, 0, 2, 2] }, services)
    == ["service 7", "service 5\u{a0}×\u{a0}3"]
}
