// Replays a whole trace through a zone.
import ./aging { Page }
import ./room
import ./rules
import ./traces { Tick, TickCount, Trace }
import ./zones { Column, Settings, Zone }

// A column for each tick. The ticks of an idle run share one.
pub type Strip = List<Frozen<Column>>

// A strip, and the settings that gave it.
pub data Replay { settings: Settings, strip: Strip }

// Replays the trace in a fresh zone for each set of watermarks.
pub fn replay_each(trace: Trace, sets: [Settings], ticks: TickCount) -> List<Replay> {
  proved require room.all_have_room(trace, sets, ticks)

  claim result.size == sets.size and every each in result { each.strip.size == ticks }
  claim every at, settings in sets {
    result[at].settings == settings and identical(result[at].strip, replay(trace, settings, ticks))
  }

  sets.map(settings => Replay { settings, strip: replay(trace, settings, ticks) })
}

// Steps through every tick. This defines the strip, and the program runs `replay` in its place.
pub fn plain_replay(trace: Trace, settings: Settings, ticks: TickCount) -> Strip {
  proved require room.has_room(trace, settings, ticks)
  claim result.size == ticks
  claim every tick in 0..ticks { rules.hold_on(tick, result, trace, settings) }

  // Once a locked page has been accessed, it's in memory on every tick.
  claim every access in trace.accesses {
    every tick in access.tick..ticks {
      if trace.is_lockable[access.page] { result[tick].pages[access.page] is :locked }
    }
  }

  claim terminates
  claim never panics  // `same as` says nothing of the calls on which this function panics.

  var zone = Zone.new(settings, trace.is_lockable), strip = Strip()
  for tick in 0..ticks {
    invariant zone.is_kswapd_awake
      == (tick > 0 and rules.stays_awake(strip[tick - 1].value, settings))
    invariant zone.table.pages
      == if tick > 0 {
        strip[tick - 1].pages
      } else {
        List.filled(trace.page_count, Page.untouched)
      }

    invariant zone.table.uses == trace.pages_before(tick)
      and zone.table.is_lockable == trace.is_lockable
    invariant every done in 0..tick { rules.hold_on(done, strip, trace, settings) }

    proof traces.pages_through(trace, tick)
    proof room.room_earlier(trace, tick + 1, ticks, settings)
    strip.push(Frozen.of(zone.step(tick, trace.accesses_at(tick))))
    proof aging.keeps_recent_pages(zone.table)
  }

  proof traces.stays_among_pages(trace, ticks)
  strip
}

// Skips each run of ticks in which nothing happens.
pub fn replay(trace: Trace, settings: Settings, ticks: TickCount) -> Strip {
  proved require room.has_room(trace, settings, ticks)
  claim same as plain_replay
  claim result.size == ticks

  var zone = Zone.new(settings, trace.is_lockable), strip = Strip(), tick = 0
  while tick < ticks {
    invariant 0 <= tick <= ticks and strip.size == tick
    invariant identical(zone, plain_replay.after(tick).zone)
    invariant identical(strip, plain_replay.after(tick).strip)
    invariant zone.table.uses == trace.pages_before(tick)
      and zone.table.is_lockable == trace.is_lockable

    end = idle_until(trace, zone, tick, ticks)
    if end > tick {
      column = Frozen.of(zone.idle_column())

      // On each skipped tick, the plain run leaves the zone alone and adds this same column.
      prove every i in tick..end + 1 { identical(plain_replay.after(i).zone, zone) }
      prove every i in tick..end + 1 {
        identical(plain_replay.after(i).strip, extended(strip, column, i - tick))
      }

      spec grown = extended(strip, column, end - tick)
      strip.grow_by(end - tick, column)
      prove identical(strip[..], grown)
      tick = end
    } else {
      proof traces.pages_through(trace, tick)
      proof room.room_earlier(trace, tick + 1, ticks, settings)
      strip.push(Frozen.of(zone.step(tick, trace.accesses_at(tick))))
      tick += 1
    }
  }

  strip
}

// The strip with `count` more copies of a column.
spec fn extended(strip: [Frozen<Column>], column: Frozen<Column>, count: Int) -> [Frozen<Column>] {
  claim result.size == strip.size + max(count, 0)
  claim every i in 0..result.size {
    identical(result[i], if i < strip.size { strip[i] } else { column })
  }

  if count <= 0 { strip } else { extended(strip, column, count - 1) + [column] }
}

// The first tick from `tick` on in which something happens, or `ticks` if that's sooner.
fn idle_until(trace: Trace, zone: Zone, tick: Tick, ticks: TickCount) -> Int {
  claim result <= ticks
  claim every i in tick..result { zone.rests_on(i) and trace.accesses_at(i).is_empty() }
  claim if result < ticks {
    result >= tick and not (zone.rests_on(result) and trace.accesses_at(result).is_empty())
  }

  next_access: Int = trace.next_access(tick) else ticks
  min(min(next_access, zone.next_change(tick) else ticks), ticks)
}
