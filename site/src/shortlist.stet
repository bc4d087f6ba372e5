// Narrows and ranks the quotes, for the catalog, the headline and the tray.
import ./catalog { MachineType }
import ./filters { Filters, is_filtered_out }
import ./fleet { Fleet, price_of, size_of }
import ./outage { keeps_every_minimum }
import ./quotes { Quote }

// The cheaper fleet ranks first, and fewer machines win a tie.
spec fn may_rank_before(a: Fleet, b: Fleet) -> Bool {
  price_of(a) < price_of(b) or (price_of(a) == price_of(b) and size_of(a) <= size_of(b))
}

// The quotes that pass the filters, cheapest first.
pub fn rank(quotes: [Quote], filters: Filters) -> List<Quote> {
  claim is_permutation(result, quotes.filter(quote => not is_filtered_out(quote.fleet, filters)))
  claim every later in 0..result.size {
    every earlier in 0..later { may_rank_before(result[earlier].fleet, result[later].fleet) }
  }

  claim every quote in quotes {
    is_filtered_out(quote.fleet, filters)
      or (result.size > 0 and price_of(result[0].fleet) <= price_of(quote.fleet))
  }

  claim if filters.must_survive {
    every quote in result { keeps_every_minimum(quote.fleet) }
  }

  var ranked = quotes.filter(quote => filters.admits(quote))
  ranked.sort_by(quote => (quote.cost().units, quote.size()))
  ranked
}

// The finalists in the ranking's order, whatever the filters. Those that have no price go last.
pub fn line_up(finalists: [MachineType], quotes: [Quote]) -> List<MachineType> {
  theirs = quotes.filter(quote => finalists.has(quote.machine_type()))
  priced = rank(theirs, Filters { must_survive: false }).map(quote => quote.fleet.job.machine_type)
  priced + finalists.filter(it => not priced.has(it))
}

// The type that a price list would suggest. Of several at one price, it's the best ranked.
pub fn cheapest_per_vcpu(ranked: [Quote]) -> Quote? {
  claim (result is none) == ranked.is_empty()
  claim if result is some(lure) {
    ranked.has(lure) and every other in ranked {
      lure.fleet.job.machine_type.price_per_vcpu() <= other.fleet.job.machine_type.price_per_vcpu()
    }
  }

  ranked.min_by(quote => quote.machine_type().price_per_vcpu().units)
}
