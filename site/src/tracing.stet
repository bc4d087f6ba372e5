// Pointing at a service, or tabbing to it, picks out its copies in every drawing, for when colors
// aren't enough.
import ./plan
import ./workload { ServiceId }

var pointed_at: ServiceId? = none
var tabbed_to: ServiceId? = none

// A row can be removed from under the pointer, and it's then never told that the pointer left.
live traced = [@tabbed_to, @pointed_at].filter_map(id => plan.workload.find(try id)?.id).first()

pub fn start(id: ServiceId) { (@pointed_at, @tabbed_to) = (id, none) }
pub fn stop() { @pointed_at = none }

pub fn leave(id: ServiceId) {
  if @pointed_at == id { stop() }
}

pub fn tab_to(id: ServiceId) { @tabbed_to = id }
pub fn tab_away() { @tabbed_to = none }
pub fn is_dimmed(id: ServiceId) -> Bool { @traced is some(other) and other != id }
