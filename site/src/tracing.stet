// Pointing at a service picks out its copies in every drawing, for when colors aren't enough.
import ./plan
import ./workload { ServiceId }

var pointed_at: ServiceId? = none

// A row can be removed from under the pointer, and it's then never told that the pointer left.
live traced = if @pointed_at is some(id) { plan.workload.find(id)?.id } else { none }

pub fn start(id: ServiceId) { @pointed_at = id }
pub fn stop() { @pointed_at = none }
pub fn is_dimmed(id: ServiceId) -> Bool { @traced is some(other) and other != id }
