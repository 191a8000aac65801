// Whether a zone has room for a trace's locked pages.
import ./rules
import ./strips { TickCount }
import ./traces { Tick, Trace }
import ./zones { Settings }

// The first of these ticks on which a fault would find no page to evict, since locked pages have
// taken all but `min`. They never leave, so this can be told without a replay.
pub fn runs_out_on(trace: Trace, settings: Settings, ticks: TickCount) -> Tick? {
  claim (result is none) == rules.has_room(trace.is_locked, trace.pages_before(ticks), settings)

  var is_held = List.filled(trace.page_count, false), held_count = 0
  for access in trace.accesses {
    if access.tick >= ticks { break }
    if is_held[access.page] { continue }
    if held_count == settings.size - settings.min { return access.tick }
    if trace.is_locked[access.page] {
      is_held[access.page] = true
      held_count += 1
    }
  }

  none
}
