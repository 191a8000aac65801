import sim
import ./locking { Lock }
import ./model { any_accesses, any_settings }
import ./parser
import ./traces { WrittenAccess }

const small = Settings { size: 6, min: 1, low: 2, high: 4, batch: 2, age_every: 8, generations: 8 }

// If the locks leave no room on some tick, this compares the ticks before it.
fn expect_same_as_model(
  accesses: [WrittenAccess],
  settings: Settings,
  most_ticks: TickCount,
  locks: [Lock] = [],
) {
  ticks: Int = model.stuck_on(accesses, settings, most_ticks, locks) else most_ticks
  expect replay(Trace.new(accesses, locks), settings, ticks)
    == model.report(accesses, settings, ticks, locks)
}

test "a report matches the model, whether it ends before the trace or after" (bursts: u8) {
  accesses = any_accesses(bursts % 32)
  length = Trace.new(accesses).length()
  expect_same_as_model(accesses, any_settings(), max(length + Sim.below(40) - 30, 0))
}

test "a report with locked pages matches the model" (bursts: u8) {
  expect_same_as_model(any_accesses(bursts % 32), any_settings(), Sim.below(200), model.any_locks())
}

test "a report matches the model for every small set of watermarks, wherever it ends" {
  trace = parser.parse("0 0 1 2\n1 3 0\n2 4 5 6 7 4\n3 1\n10 2 3\n11 0 7 6\n14 5")
  locks = each<List<Lock>>([], [Lock { first: 0, last: 0 }], [Lock { first: 1, last: 3 }])
  model.for_small_settings(settings => {
    for ticks in 1..=22 {
      expect_same_as_model(model.as_written(trace), settings, ticks, locks)
    }
  })
}

test "a report on a large zone matches the model" {
  settings = Settings { ..small, size: 600, min: 20, low: 90, high: 300, batch: each(7, 130) }
  accesses = model.busy_accesses()
  expect_same_as_model(accesses, settings, 170)
  bursts = replay(Trace.new(accesses), settings, 170).bursts
  expect bursts.size > 1 and bursts.any(burst => burst.stalls > 0 and burst.returned > 0)
}

test "a burst that's short of high after the last tick is unfinished" {
  trace = parser.parse("0 1 2 3\n4 4 5\n9 1")
  expect replay(trace, small, 5).bursts
    == [Burst { first: 4, last: 4, free: 1, reclaimed: 2, is_unfinished: true }]
  expect replay(trace, small, 6).bursts
    == [Burst { first: 4, last: 5, free: 1, reclaimed: 3, is_unfinished: false }]
}

test "a page only counts as returned if it's accessed within the ticks" {
  trace = parser.parse("0 1 2 3\n4 4 5\n9 1")
  expect replay(trace, small, 9).bursts[0].returned == 0
  expect replay(trace, small, 10).bursts[0].returned == 1
}

test "a burst can start on the very last tick that a trace may have" {
  report = replay(parser.parse("2147483646 1 2 3 4 5"), small, 2_147_483_647)
  expect report.text(7, small)
    == "set 7: min 1, low 2, high 4\n"
      + "burst 2147483646-2147483646: free 1, reclaimed 2, returned 0, stalls 0, unfinished\n"
      + "total: accesses 5, faults 5, refaults 0, stalls 0, bursts 1, reclaimed 2, resident 3\n"
}

test "a burst that locked pages keep from high lasts to the end, and its idle ticks are skipped" {
  trace = parser.parse("0 1 2 3\n4 4 5\n1000000000 4 1", [Lock { first: 1, last: 3 }])
  expect replay(trace, small, 2_147_483_647).bursts == [
    Burst {
      first: 4,
      last: 2_147_483_646,
      free: 1,
      reclaimed: 3,
      returned: 1,
      is_unfinished: true,
    },
  ]
}
