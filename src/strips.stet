// Replays a whole trace through a zone.
import ./traces { Trace }
import ./zones { Column, Settings, Zone }

// A column for each tick.
pub type Strip = List<Frozen<Column>>

pub type TickCount = Int where 0 <= it <= traces.max_ticks

pub fn replay(trace: Trace, settings: Settings, ticks: TickCount) -> Strip {
  var zone = Zone.new(settings, trace.page_count), strip = Strip()
  for tick in 0..ticks {
    strip.push(Frozen.of(zone.step(tick, trace.accesses_at(tick))))
  }

  strip
}
