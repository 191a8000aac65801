import sim
import ./locking { Lock }
import ./model
import ./parser

// Three pages fit above min.
const small = Settings { size: 4, min: 1, low: 2, high: 4, batch: 2, age_every: 8, generations: 8 }

fn with_locks(text: Str) -> Trace { parser.parse(text, [Lock { first: 10, last: 19 }]) }

test "room runs out when a page, locked or not, needs a place that locked pages hold" {
  trace = with_locks("0 10 11 10\n2 12\n5 {each(1, 13)}\n7 2")
  expect runs_out_on(trace, small, 8) == 5
  expect runs_out_on(trace, Settings { ..small, min: 2 }, 8) == 2
}

test "locked pages may fill the zone, if no other page comes after them" {
  expect runs_out_on(with_locks("0 1 2 3 10 11 4 12\n1 10 11 12"), small, 2) is none
  expect runs_out_on(with_locks("0 1 2 3 10 11 12 4\n1 10 11 12"), small, 2) == 0
}

test "accesses after the last tick need no room" {
  trace = with_locks("0 10 11 12\n5 13 14 15")
  expect runs_out_on(trace, small, 5) is none
  expect runs_out_on(trace, small, 6) == 5
}

test "room runs out just when the model's fault finds nothing to evict" (bursts: u8) {
  accesses = model.any_accesses(bursts % 32)
  settings = model.any_settings()
  locks = model.any_locks()
  ticks = Sim.below(200)
  expect runs_out_on(Trace.new(accesses, locks), settings, ticks)
    == model.stuck_on(accesses, settings, ticks, locks)
}
