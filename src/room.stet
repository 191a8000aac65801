// Whether a zone has room for a trace's locked pages.
import ./rules
import ./strips { TickCount }
import ./traces { Tick, Trace }
import ./zones { Settings, Zone }

// The first of these ticks on which a fault would find no page to evict.
pub fn runs_out_on(trace: Trace, settings: Settings, ticks: TickCount) -> Tick? {
  claim (result is none) == rules.has_room(trace.is_locked, trace.pages_before(ticks), settings)

  // Most runs lock few pages or none, and needn't pay for a pass over the accesses.
  if trace.is_locked.count(is_locked => is_locked) < settings.size - settings.min { return none }

  Zone.new(settings, trace.is_locked).first_without_room(trace.accesses_before(ticks))?.tick
}
