import sim
import ./locking { Lock }
import ./model { any_accesses, any_settings }
import ./parser
import ./traces { WrittenAccess }

// If the locks leave no room on some tick, this compares the ticks before it.
fn expect_same_as_model(
  accesses: [WrittenAccess],
  settings: Settings,
  most_ticks: TickCount,
  locks: [Lock] = [],
) {
  ticks: Int = model.stuck_on(accesses, settings, most_ticks, locks) else most_ticks
  strip = replay(Trace.new(accesses, locks), settings, ticks)
  expect strip.size == ticks
  for tick, column in model.columns(accesses, settings, ticks, locks) {
    expect strip[tick].value == column
  }
}

test "a replay matches the model, whether it ends before the trace or after" (bursts: u8) {
  accesses = any_accesses(bursts % 32)
  length = Trace.new(accesses).length()
  expect_same_as_model(accesses, any_settings(), max(length + Sim.below(40) - 10, 0))
}

test "a replay with locked pages matches the model" (bursts: u8) {
  expect_same_as_model(any_accesses(bursts % 32), any_settings(), Sim.below(200), model.any_locks())
}

test "a replay matches the model for every small set of watermarks" {
  trace = parser.parse("0 0 1 2\n1 3 0\n2 4 5 6 7\n3 1\n20 2 3\n21 0 7 6\n24 5")
  locks = each<List<Lock>>([], [Lock { first: 0, last: 0 }], [Lock { first: 1, last: 3 }])
  model.for_small_settings(
    settings => expect_same_as_model(model.as_written(trace), settings, 40, locks)
  )
}

// Generated zones are small. This one has hundreds of pages, large batches and every generation.
test "a replay of a large zone matches the model" {
  settings = Settings {
    size: 600,
    min: 20,
    low: 90,
    high: 300,
    batch: each(7, 130),
    age_every: each(1, 9),
    generations: 64,
  }

  accesses = model.busy_accesses()
  expect_same_as_model(accesses, settings, 170)

  // The comparison has to take in stalls, whole batches, and sleep after a burst.
  strip = replay(Trace.new(accesses), settings, 170)
  expect strip.any(column => column.stalls > 1)
  expect strip.any(column => column.reclaimed == settings.batch)
  expect strip.any(column => column.reclaimed == 0 and column.pages.has(:evicted))
}

// A replay that never skipped would give the right strip too, so this checks that it does skip.
test "an idle run lasts until an access, an aging pass that matters, or the end" {
  trace = parser.parse("0 1\n500 1")
  settings = Settings { size: 4, min: 0, low: 1, high: 2, batch: 1, age_every: 10, generations: 2 }
  var zone = Zone.new(settings, trace.is_lockable)
  expect idle_until(trace, zone, 0, 900) == 0
  _ = zone.step(0, trace.accesses_at(0))
  expect idle_until(trace, zone, 1, 900) == 10
  expect idle_until(trace, zone, 10, 900) == 10
  _ = zone.step(10, [])
  expect idle_until(trace, zone, 11, 900) == 500
  expect idle_until(trace, zone, 11, 300) == 300
  expect idle_until(trace, zone, 501, 900) == 900
}

test "ticks are idle while kswapd is awake with only locked pages left" {
  trace = parser.parse("0 1 2 3 4\n500 4", [Lock { first: 1, last: 2 }])
  settings = Settings { size: 4, min: 0, low: 1, high: 3, batch: 1, age_every: 10, generations: 2 }
  var zone = Zone.new(settings, trace.is_lockable)
  _ = zone.step(0, trace.accesses_at(0))
  expect idle_until(trace, zone, 1, 900) == 1
  _ = zone.step(1, [])
  expect zone.is_kswapd_awake and idle_until(trace, zone, 2, 900) == 500
}
