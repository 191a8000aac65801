// Facts about a trace's order that the proofs of a replay need.
part of traces

// A tick's accesses come straight after those of the ticks before it.
pub proof fn pages_through(trace: Trace, tick: Tick) {
  claim trace.pages_before(tick + 1)
    == trace.pages_before(tick) + trace.accesses_at(tick).map(access => access.page)

  prove trace.accesses.filter(access => access.tick < tick)
    == trace.accesses[..trace.count_before(tick)]
  prove trace.accesses.filter(access => access.tick < tick + 1)
    == trace.accesses[..trace.count_before(tick + 1)]
}

// The accesses before a tick are at the front of the trace.
pub proof fn pages_in_front(trace: Trace, tick: Int) {
  claim trace.pages_before(tick).size <= trace.accesses.size
  claim every at, access in trace.accesses {
    (at < trace.pages_before(tick).size) == (access.tick < tick)
  }

  claim every at, page in trace.pages_before(tick) { page == trace.accesses[at].page }

  prove trace.accesses.filter(access => access.tick < tick)
    == trace.accesses[..trace.accesses.partition_point(access => access.tick < tick)]
}

// An access's page is among those of every later tick.
pub proof fn stays_among_pages(trace: Trace, ticks: Int) {
  claim every access in trace.accesses {
    every tick in access.tick..ticks { trace.pages_before(tick + 1).has(access.page) }
  }
}
