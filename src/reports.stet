// The numbers for one set of watermarks: kswapd's bursts, and the totals.
part report_lemmas

import ./aging { Page }
import ./room
import ./rules
import ./strips
import ./traces { Access, Tick, TickCount, Trace }
import ./zones { Activity, Column, Settings, Zone }

// The ticks from the one on which kswapd wakes to the one on which it reaches `high`.
pub data Burst {
  first: Tick,
  last: Tick,
  free: Size,  // What kswapd found on waking.
  reclaimed: Size = 0,
  returned: Size = 0,  // The evictions that were followed by an access to their page.
  stalls: Size = 0,
  is_unfinished: Bool = true,
}

pub data Report {
  bursts: List<Burst> = [],
  accesses: Size = 0,
  faults: Size = 0,
  refaults: Size = 0,
  stalls: Size = 0,
  reclaimed: Size = 0,
  resident: Size = 0,
}

// Each burst ends before the next begins, and before tick `end`.
spec fn are_in_order(bursts: [Burst], end: Int) -> Bool {
  every at, burst in bursts {
    burst.first <= burst.last < end
      and every later in at + 1..bursts.size { burst.last < bursts[later].first }
  }
}

spec fn covers(bursts: [Burst], tick: Int) -> Bool {
  any burst in bursts { burst.first <= tick <= burst.last }
}

// Replays the trace in a fresh zone. It makes no aging passes, which would cost time on idle ticks.
// They change no number, since the page that has been idle longest is always among the oldest.
pub fn replay(trace: Trace, settings: Settings, ticks: TickCount) -> Report {
  proved require room.has_room(trace, settings, ticks)
  claim result.accesses == trace.pages_before(ticks).size
  claim result.refaults <= result.faults <= result.accesses

  // Every page is accounted for.
  claim result.faults == result.reclaimed + result.stalls + result.resident
  claim result.bursts.sum(burst => burst.reclaimed) == result.reclaimed
  claim every burst in result.bursts {
    burst.returned <= burst.reclaimed <= result.reclaimed and burst.stalls <= result.stalls
  }

  // The bursts never overlap, and cover just the ticks on which kswapd works in the picture.
  claim are_in_order(result.bursts, ticks)
  claim if strips.plain_replay(trace, settings, ticks) returns drawn {
    every tick in 0..ticks { covers(result.bursts, tick) == drawn[tick].kswapd_ran }
  }

  // A strip may be too large for any memory, and then there's nothing to compare with.
  spec has_strip = strips.plain_replay(trace, settings, ticks) returns _
  spec strip = strips.plain_replay(trace, settings, ticks)
  last_ticks = last_access_ticks(trace, ticks)
  var zone = Zone.new(settings, trace.is_lockable), report = Report {}, tick = 0
  while tick < ticks {
    invariant 0 <= tick <= ticks
    invariant zone.settings == settings and zone.table.pages.size == trace.page_count
    invariant zone.table.uses == trace.pages_before(tick)
      and zone.table.is_lockable == trace.is_lockable
    invariant report.refaults <= report.faults <= report.accesses == zone.table.uses.size
    invariant report.faults == report.reclaimed + report.stalls + settings.size - zone.free
    invariant report.bursts.sum(burst => burst.reclaimed) == report.reclaimed
    invariant every burst in report.bursts {
      burst.returned <= burst.reclaimed <= report.reclaimed and burst.stalls <= report.stalls
    }

    invariant if has_strip { follows(zone, tick, strip, trace) }
    invariant zone.is_kswapd_awake == (report.bursts.last() is some(burst) and burst.is_unfinished)
    invariant if zone.is_kswapd_awake { report.bursts[report.bursts.size - 1].last == tick - 1 }
    invariant are_in_order(report.bursts, tick)
    invariant if has_strip {
      every done in 0..tick { covers(report.bursts, done) == strip[done].kswapd_ran }
    }

    accesses = trace.accesses_at(tick)
    if accesses.is_empty() and not zone.is_kswapd_due() {
      next_access: Int = trace.next_access(tick) else ticks
      proof if has_strip {
        follows_idle(zone, tick, min(next_access, ticks), strip, trace)
      }

      tick = min(next_access, ticks)

      // If kswapd is awake, only locked pages are left, and its burst goes on.
      if zone.is_kswapd_awake { report.bursts[report.bursts.size - 1].last = tick - 1 }
      continue
    }

    spec before = zone
    proof traces.pages_through(trace, tick)
    proof room.room_earlier(trace, tick + 1, ticks, settings)
    activity = zone.advance(accesses)
    proof if has_strip {
      follows_tick(before, zone, zone.column(activity), tick, strip, trace)
    }

    report.accesses += accesses.size
    report.faults += activity.faults
    report.refaults += activity.refaults
    report.stalls += activity.stalls
    report.reclaimed += activity.reclaimed.size
    if activity.kswapd_ran {
      // kswapd runs after the tick's accesses, so only a later tick's can bring a page back.
      returned = activity.reclaimed.count(page => last_ticks[page] > tick)
      add_to_burst(edit report.bursts, tick, zone, activity, returned)
    }

    tick += 1
  }

  report.resident = aging.resident_count(zone.table.pages)
  report
}

// For each page, the last of these ticks on which it's accessed, or -1 if there's none.
fn last_access_ticks(trace: Trace, ticks: TickCount) -> List<Int> {
  claim result.size == trace.page_count

  var last_ticks = List.filled(trace.page_count, -1)
  for access in trace.accesses {
    if access.tick < ticks { last_ticks[access.page] = access.tick }
  }

  last_ticks
}

// Adds a tick on which kswapd worked to the burst that's under way, or else to a new one.
inline fn add_to_burst(
  edit bursts: List<Burst>,
  tick: Tick,
  zone: Zone,
  activity: Activity,
  returned: Size,
) {
  if bursts.last()?.is_unfinished != true {
    bursts.push(Burst { first: tick, last: tick, free: zone.free - activity.reclaimed.size })
  }

  edit burst = bursts[bursts.size - 1]
  burst.last = tick
  burst.reclaimed += activity.reclaimed.size
  burst.returned += returned
  burst.stalls += activity.stalls
  burst.is_unfinished = zone.is_kswapd_awake
}

// A heading for the set with this number, a line for each burst, and the total.
pub fn Report.text(self, number: Int, settings: Settings) -> Text {
  var text = "set {number}: min {settings.min}, low {settings.low}, high {settings.high}\n"
  for burst in @bursts {
    text.add("burst {burst.first}-{burst.last}: free {burst.free}, reclaimed {burst.reclaimed},")
    text.add(" returned {burst.returned}, stalls {burst.stalls}")
    text.add(if burst.is_unfinished { ", unfinished\n" } else { "\n" })
  }

  text.add("total: accesses {@accesses}, faults {@faults}, refaults {@refaults}, stalls {@stalls},")
  text.add(" bursts {@bursts.size}, reclaimed {@reclaimed}, resident {@resident}\n")
  text
}
