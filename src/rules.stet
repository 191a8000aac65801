// The spec's rules, as statements about a strip and its columns. Only claims use them.
part rule_lemmas

import ./aging { Page }
import ./traces { Access, Tick, Trace }
import ./zones { Column, Settings }

// Every rule holds on this tick. Before the first, kswapd is asleep and no page has been touched.
pub spec fn hold_on(tick: Tick, strip: [Frozen<Column>], trace: Trace, settings: Settings) -> Bool {
  column = strip[tick].value
  is_pass_due = tick % settings.age_every == 0
  was_awake = tick > 0 and stays_awake(strip[tick - 1].value, settings)
  before = if tick > 0 {
    strip[tick - 1].pages
  } else {
    List.filled(trace.page_count, Page.untouched)
  }

  is_balanced(column, settings)
    and spares_pages(column.pages, column.free, settings)
    and obeys_watermarks(was_awake, column, settings)
    and evicts_only_when_due(before, column, trace.accesses_at(tick), settings)
    and ages_in_order(before, column.pages, is_pass_due, trace.accesses_at(tick), settings)
    and keeps_recent(column.pages, trace.pages_before(tick + 1))
    and keeps_locks(column.pages, trace.is_lockable, trace.pages_before(tick + 1))
}

// The harm that reclaim mustn't do: it takes no page while memory is plentiful, and none at all if
// the whole trace fits in the zone with `low` pages to spare.
pub spec fn spares_pages(pages: [Page], free: Int, settings: Settings) -> Bool {
  is_plentiful = free > settings.high or pages.size <= settings.size - settings.low
  not is_plentiful or every page in pages { page is not :evicted }
}

// Whether a page is in memory. The code has its own test, so that a slip there breaks a claim.
pub spec fn is_resident(page: Page) -> Bool { page is :evictable(_) | :locked }

pub spec fn resident_count(pages: [Page]) -> Int { pages.count(page => is_resident(page)) }

// Resident pages plus free pages equal the zone's size, and at least `min` are free.
pub spec fn is_balanced(column: Column, settings: Settings) -> Bool {
  resident_count(column.pages) + column.free == settings.size
    and column.free - column.reclaimed >= settings.min
}

// kswapd goes back to sleep only when free pages reach `high`.
pub spec fn stays_awake(column: Column, settings: Settings) -> Bool {
  column.kswapd_ran and column.free < settings.high
}

// kswapd works just when it was already awake or finds fewer than `low` pages free. It then evicts
// a whole batch, or what it takes to reach `high`, or all that isn't locked, whichever is least. A
// fault only stalls at `min`.
pub spec fn obeys_watermarks(was_awake: Bool, column: Column, settings: Settings) -> Bool {
  found_free = column.free - column.reclaimed
  must_work = was_awake or found_free < settings.low
  evictable = settings.size - found_free - column.pages.count(page => page is :locked)
  column.kswapd_ran == must_work
    and column.reclaimed
      == if must_work {
        min(min(settings.batch, settings.high - found_free), evictable)
      } else {
        0
      }
    and (column.stalls == 0 or found_free == settings.min)
}

// Whether a page would be in memory after a tick's accesses, if nothing were evicted.
pub spec fn is_wanted(before: [Page], accesses: [Access], page: Int) -> Bool {
  (before.get(page) is some(was) and is_resident(was))
    or any access in accesses { access.page == page }
}

pub spec fn wanted_count(before: [Page], accesses: [Access]) -> Int {
  range_list(0, before.size).count(page => is_wanted(before, accesses, page))
}

// The pages that were in memory at some point in a tick, and aren't at its end.
pub spec fn lost_count(before: [Page], after: [Page], accesses: [Access]) -> Int {
  range_list(0, before.size).count(page => {
    is_wanted(before, accesses, page) and not (after.get(page) is some(now) and is_resident(now))
  })
}

// A tick loses the pages that kswapd reclaims, and those that don't fit above `min`, and no others.
// Faults stall just when some don't fit. There may be more stalls than such pages, since a page can
// be evicted and faulted back in on the same tick.
pub spec fn evicts_only_when_due(
  before: [Page],
  column: Column,
  accesses: [Access],
  settings: Settings,
) -> Bool {
  excess = max(wanted_count(before, accesses) - (settings.size - settings.min), 0)
  lost_count(before, column.pages, accesses) == column.reclaimed + excess
    and (column.stalls > 0) == (excess > 0)
    and excess <= column.stalls <= accesses.size
}

// A page's generation after a tick, unless it's evicted. It has none if it isn't in memory at all.
pub spec fn generation_due(
  before: [Page],
  page: Int,
  is_pass_due: Bool,
  accesses: [Access],
  settings: Settings,
) -> Int? {
  if any access in accesses { access.page == page } { return 0 }
  if before.get(page) is some(:locked) { return 0 }
  some(:evictable(was)) = before.get(page) else return none
  if is_pass_due { min(was + 1, settings.generations - 1) } else { Int(was) }
}

// Each page has the generation that it's due, or else was evicted while no older page stayed.
pub spec fn ages_in_order(
  before: [Page],
  after: [Page],
  is_pass_due: Bool,
  accesses: [Access],
  settings: Settings,
) -> Bool {
  after.size == before.size and every page in 0..after.size {
    if generation_due(before, page, is_pass_due, accesses, settings) is some(due) {
      match after[page] {
        :evictable(now) => now == due
        :locked => due == 0
        :evicted => every other in after {
          if other is :evictable(kept) { kept <= due }
        }
        :untouched => false
      }
    } else {
      after[page] == before[page]
    }
  }
}

// Eviction takes the evictable page that has been idle longest. `uses` has the page of each access
// so far, in order, and every evictable page comes after the last use of every evicted one.
pub spec fn keeps_recent(pages: [Page], uses: [Int]) -> Bool {
  every at, used in uses {
    every kept in 0..pages.size {
      if pages.get(used) is some(:evicted) and pages[kept] is :evictable(_) {
        any later in at + 1..uses.size { uses[later] == kept }
      }
    }
  }
}

// A lockable page is locked just when it has been used, so it's never evicted. No other is locked.
pub spec fn keeps_locks(pages: [Page], is_lockable: [Bool], uses: [Int]) -> Bool {
  is_lockable.size == pages.size and every page in 0..pages.size {
    if is_lockable[page] {
      if uses.has(page) { pages[page] is :locked } else { pages[page] is :untouched }
    } else {
      pages[page] is not :locked
    }
  }
}

// The pages that are locked after these uses.
pub spec fn locked_count(is_lockable: [Bool], uses: [Int]) -> Int {
  range_list(0, is_lockable.size).count(page => is_lockable[page] and uses.has(page))
}
