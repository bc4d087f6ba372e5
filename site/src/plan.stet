// The page's state: the team's workload, and all that follows from it.
import storage
import ./catalog { machine_types }
import ./examples { Example }
import ./shortlist { Filters, Quote, quotes_for, rank }

live saved = storage.slot("workload", Example.messaging.workload())

pub live workload = @saved.value
pub var filters = Filters {}

// With no services every fleet is empty, and there's nothing to rank.
pub live quotes = if @workload.services.is_empty() {
  []
} else {
  quotes_for(@workload, machine_types)
}

pub live ranked = rank(@quotes, @filters)

pub fn quote_named(name: Str) -> Quote? { @quotes.first_where(quote => quote.name() == name) }
