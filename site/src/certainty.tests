import ./catalog { MachineType, machine_types }
import ./examples { Example }
import ./helpers { job_for, quote_named, service, with_spares }
import ./quotes { quotes_for }
import ./shortlist { rank }

test "the winner is sure if another type could at best match it, whatever its own floor" {
  // These take three machines of the first type, whose floor is two, and one of the second.
  job = job_for([service(0, 3, 1, 1), service(1, 4, 1, 1), service(2, 3, 1, 1)], 5, 64)
  large = MachineType { ..job.machine_type, name: "Large", vcpus: 10, monthly_price: 20 }
  dearer = MachineType { ..large, monthly_price: 20.01 }
  dearest = MachineType { ..large, monthly_price: 31 }
  verdicts = [large, dearer, dearest].map(other => {
    ranked = rank(quotes_for(job.workload, [job.machine_type, other]), Filters {})
    "{ranked[0].name()} {is_surely_cheapest(ranked[0], ranked, Filters {})}"
  })

  expect verdicts == ["Large true", "Large false", "Test true"]
}

test "a type is ruled out by a limit that its spares alone would break" {
  best =
    quote_named(quotes_for(with_spares(Example.messaging.workload()), machine_types), "Pelican 4")
  expect might_pass(best, Filters { budget: 2856, most_machines: 17 })
  expect not might_pass(best, Filters { budget: 2855 })
  expect not might_pass(best, Filters { most_machines: 16 })
}
