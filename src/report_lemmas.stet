// Why a zone that makes no aging passes keeps the same pages as the one that's drawn.
part of reports

// The same pages are evictable, locked and untouched, whatever their generations.
spec fn is_alike(a: [Page], b: [Page]) -> Bool {
  a.size == b.size and every page in 0..a.size {
    (a[page] is :evictable(_)) == (b[page] is :evictable(_))
      and (a[page] is :locked) == (b[page] is :locked)
      and (a[page] is :untouched) == (b[page] is :untouched)
  }
}

// The zone stands as the strip does before this tick, apart from generations.
spec fn follows(zone: Zone, tick: Int, strip: [Frozen<Column>], trace: Trace) -> Bool {
  if tick <= 0 {
    is_alike(zone.table.pages, List.filled(trace.page_count, Page.untouched))
      and zone.free == zone.settings.size
      and not zone.is_kswapd_awake
  } else {
    strip.get(tick - 1) is some(column)
      and is_alike(zone.table.pages, column.pages)
      and zone.free == column.free
      and zone.is_kswapd_awake == rules.stays_awake(column.value, zone.settings)
  }
}

// Two zones that are alike, and obey the rules on the same accesses, end with as many pages free.
proof fn same_counts(
  before: [Page],
  after: Column,
  other_before: [Page],
  other_after: Column,
  was_awake: Bool,
  is_pass_due: Bool,
  accesses: [Access],
  settings: Settings,
) {
  require is_alike(before, other_before)
  require after.pages.count(page => page is :locked)
    == other_after.pages.count(page => page is :locked)
  require rules.is_balanced(after, settings) and rules.is_balanced(other_after, settings)
  require rules.obeys_watermarks(was_awake, after, settings)
  require rules.obeys_watermarks(was_awake, other_after, settings)
  require rules.evicts_only_when_due(before, after, accesses, settings)
  require rules.evicts_only_when_due(other_before, other_after, accesses, settings)
  require rules.ages_in_order(before, after.pages, false, accesses, settings)
  require rules.ages_in_order(other_before, other_after.pages, is_pass_due, accesses, settings)
  claim after.free == other_after.free and after.kswapd_ran == other_after.kswapd_ran
  claim every page in 0..before.size {
    (after.pages[page] is :untouched) == (other_after.pages[page] is :untouched)
  }

  rules.kept_or_lost(before, after.pages, accesses)
  rules.kept_or_lost(other_before, other_after.pages, accesses)
  prove rules.wanted_count(before, accesses) == rules.wanted_count(other_before, accesses)
}

// After a tick that it runs, the zone still follows the strip.
proof fn follows_tick(
  before: Zone,
  after: Zone,
  column: Column,
  tick: Tick,
  strip: [Frozen<Column>],
  trace: Trace,
) {
  require tick < strip.size and rules.hold_on(tick, strip, trace, before.settings)
  require follows(before, tick, strip, trace) and after.settings == before.settings
  require column.pages == after.table.pages and column.free == after.free
  require rules.is_balanced(column, before.settings)
  require rules.obeys_watermarks(before.is_kswapd_awake, column, before.settings)
  require after.is_kswapd_awake == rules.stays_awake(column, before.settings)
  require rules.evicts_only_when_due(
    before.table.pages,
    column,
    trace.accesses_at(tick),
    before.settings,
  )
  require rules.ages_in_order(
    before.table.pages,
    column.pages,
    false,
    trace.accesses_at(tick),
    before.settings,
  )
  require after.table.uses == trace.pages_before(tick + 1)
    and after.table.is_lockable == trace.is_lockable
  claim follows(after, tick + 1, strip, trace) and strip[tick].kswapd_ran == column.kswapd_ran

  rules.same_locked_count(column.pages, strip[tick].pages)
  same_counts(
    before.table.pages,
    column,
    if tick > 0 { strip[tick - 1].pages } else { List.filled(trace.page_count, Page.untouched) },
    strip[tick].value,
    before.is_kswapd_awake,
    tick % before.settings.age_every == 0,
    trace.accesses_at(tick),
    before.settings,
  )

  aging.keeps_same_pages(after.table, strip[tick].pages)
}

// The strip evicts nothing on the ticks that the zone skips.
proof fn follows_idle(zone: Zone, start: Tick, end: Int, strip: [Frozen<Column>], trace: Trace) {
  require start <= end <= strip.size <= traces.max_ticks
  require every tick in start..end {
    rules.hold_on(tick, strip, trace, zone.settings) and trace.accesses_at(tick).is_empty()
  }

  require follows(zone, start, strip, trace) and zone.table.uses == trace.pages_before(start)
  require not zone.is_kswapd_due() and zone.table.is_lockable == trace.is_lockable
  claim follows(zone, end, strip, trace) and zone.table.uses == trace.pages_before(end)
  claim every tick in start..end { strip[tick].kswapd_ran == zone.is_kswapd_awake }
  decreases end - start

  if end > start {
    follows_idle(zone, start, end - 1, strip, trace)
    traces.pages_through(trace, end - 1)
    follows_tick(zone, zone, zone.idle_column(), end - 1, strip, trace)
  }
}
