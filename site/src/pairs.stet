// Prices a split list with a type for each pool, and narrows and ranks those pairs.
import ./catalog { MachineType, Usd }
import ./fleet { Fleet }
import ./outage { keeps_every_minimum }
import ./shortlist { Filters, Quote, price_of, quotes_for }
import ./workload { Pool, Workload }

const most_listed = 5

// Like a quote, a pair has no price of its own. Each quote is in dozens of pairs, so they share it.
pub data Pair { first: Frozen<Quote>, second: Frozen<Quote> }

pub fn Pair.quote(self, pool: Pool) -> read Quote {
  if pool == 1 { @first.value } else { @second.value }
}

spec fn total_price(pair: Pair) -> Int { price_of(pair.first.fleet) + price_of(pair.second.fleet) }

spec fn total_machines(pair: Pair) -> Int {
  pair.first.fleet.machines.size + pair.second.fleet.machines.size
}

pub fn Pair.cost(self) -> Usd {
  claim result.units == total_price(self)

  @first.value.cost() + @second.value.cost()
}

pub fn Pair.size(self) -> Int { @first.value.size() + @second.value.size() }
pub fn Pair.survives(self) -> Bool { @first.survives and @second.survives }

// Every way to choose a type for each pool. A list that isn't split has none.
pub fn pairs_for(workload: Workload, machine_types: [MachineType]) -> List<Pair> {
  if not workload.is_split() { return [] }
  firsts = quotes_for(workload.in_pool(1), machine_types).map(quote => Frozen.of(quote))
  seconds = quotes_for(workload.in_pool(2), machine_types).map(quote => Frozen.of(quote))
  firsts.flat_map(first => seconds.map(second => Pair { first, second }))
}

fn passes(pair: Pair, filters: Filters) -> Bool {
  for_each_pool = Filters { ..filters, most_machines: none, budget: none }
  for_each_pool.admits(pair.first.value)
    and for_each_pool.admits(pair.second.value)
    and (filters.most_machines is not some(most) or pair.size() <= most)
    and (filters.budget is not some(budget) or pair.cost() <= budget)
}

// The best few of the pairs that pass the filters, cheapest first.
pub fn best_pairs(pairs: [Pair], filters: Filters) -> List<Pair> {
  var ranked = pairs.filter(pair => passes(pair, filters))
  ranked.sort_by(pair => (pair.cost().units, pair.size(), pair.first.value.cost().units))
  ranked.truncate(most_listed)
  ranked
}
