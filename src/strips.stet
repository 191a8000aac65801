// Replays a whole trace through a zone.
import ./traces { Tick, Trace }
import ./zones { Column, Settings, Zone }

// A column for each tick. The ticks of an idle run share one.
pub type Strip = List<Frozen<Column>>

pub type TickCount = Int where 0 <= it <= traces.max_ticks

// Steps through every tick. This defines the strip, and the program runs `replay` in its place.
pub fn plain_replay(trace: Trace, settings: Settings, ticks: TickCount) -> Strip {
  var zone = Zone.new(settings, trace.page_count), strip = Strip()
  for tick in 0..ticks {
    strip.push(Frozen.of(zone.step(tick, trace.accesses_at(tick))))
  }

  strip
}

// Skips each run of ticks in which nothing happens.
pub fn replay(trace: Trace, settings: Settings, ticks: TickCount) -> Strip {
  tested claim same as plain_replay

  var zone = Zone.new(settings, trace.page_count), strip = Strip(), tick = 0
  while tick < ticks {
    end = idle_until(trace, zone, tick, ticks)
    if end > tick {
      strip.grow_by(end - tick, Frozen.of(zone.idle_column()))
      tick = end
    } else {
      strip.push(Frozen.of(zone.step(tick, trace.accesses_at(tick))))
      tick += 1
    }
  }

  strip
}

// The first tick from `tick` on in which something happens, or `ticks` if that's sooner.
fn idle_until(trace: Trace, zone: Zone, tick: Tick, ticks: TickCount) -> Int {
  next_access: Int = trace.next_access(tick) else ticks
  min(min(next_access, zone.next_change(tick) else ticks), ticks)
}
