// Whether a zone has room for a trace's locked pages.
import ./rules
import ./strips { TickCount }
import ./traces { Tick, Trace }
import ./zones { Settings }

// The first of these ticks on which a fault would find no page to evict, since locked pages have
// taken all but `min`. They never leave, so this can be told without a replay.
pub fn runs_out_on(trace: Trace, settings: Settings, ticks: TickCount) -> Tick? {
  claim (result is none) == rules.has_room(trace.is_locked, trace.pages_before(ticks), settings)

  // Most runs lock few pages or none, and needn't pay for a pass over the accesses.
  room = settings.size - settings.min
  if trace.is_locked.count(is_locked => is_locked) < room { return none }

  var is_held = List.filled(trace.page_count, false), held_count = 0
  for access in trace.accesses {
    if access.tick >= ticks { break }
    if is_held[access.page] { continue }
    if held_count == room { return access.tick }
    if trace.is_locked[access.page] {
      is_held[access.page] = true
      held_count += 1
    }
  }

  none
}
