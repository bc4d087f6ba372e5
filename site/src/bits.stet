// Sets of services, as a u32 with a bit for each position in the list.
import ./workload { Service, max_services, must_stay_apart }

// Raising max_services past this fails `bit`'s proof.
pub const most_bits = 32

pub spec fn has_bit(set: u32, at: Int) -> Bool { 0 <= at < most_bits and (set >> at) & 1 == 1 }

pub fn bit(at: Size) -> u32 {
  proved require at < max_services
  claim every other in 0..most_bits { has_bit(result, other) == (other == at) }
  claim never panics

  u32(1) << at
}

// Those that this one has to stay apart from, which can include itself.
pub fn rival_bits(services: [Service], at: Size) -> u32 {
  proved require at < services.size <= max_services
  claim every other, service in services {
    has_bit(result, other) == must_stay_apart(services[at], service)
  }

  claim never panics

  var rivals: u32 = 0
  for other, service in services {
    invariant every it in 0..most_bits {
      has_bit(rivals, it) == (it < other and must_stay_apart(services[at], services[it]))
    }

    if must_stay_apart(services[at], service) { rivals |= bit(other) }
  }

  rivals
}
