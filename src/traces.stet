// A trace: which pages are accessed on each tick.
part trace_lemmas

import ./locking { Lock }
import ./page_numbers { PageNumber }

// A tick is a column of the picture, and PPM readers keep a picture's width in an i32.
pub const max_ticks = 2_147_483_647

pub type Tick = Int where 0 <= it < max_ticks
pub type TickCount = Int where 0 <= it <= max_ticks

// The ticks that a run replays, for a picture or a report.
pub type RunLength = Int where 1 <= it <= max_ticks

pub data WrittenAccess { tick: Tick, page: PageNumber }

// In a Trace, the pages are renumbered 0, 1, 2 and so on, so a page is also its row in the picture.
pub data Access { tick: Tick, page: Int }

pub type Trace {
  pub readonly accesses: List<Access>,
  pub readonly page_count: Size,
  pub readonly is_lockable: List<Bool>,  // Whether --lock names each page.
}
  claim @is_lockable.size == @page_count
  claim every access in @accesses { 0 <= access.page < @page_count }
  claim every i in 0..@accesses.size {
    every j in i..@accesses.size { @accesses[i].tick <= @accesses[j].tick }
  }

// The accesses may come in any order. Those of one tick keep theirs.
pub fn Trace.new(take written: List<WrittenAccess>, locks: [Lock] = []) -> Trace {
  // Locks on pages that aren't accessed lock nothing.
  claim result.is_lockable.has(true)
    == any access in old written { locking.is_in(locks, access.page) }

  written.sort_by_int(access => access.tick)
  var numbers = written.map(access => access.page)
  numbers.sort()
  numbers.dedup()
  numbers.shrink_to_fit()  // Or this would still take room for every access, beside the two lists.
  accesses = written.map(access => {
    Access { tick: access.tick, page: numbers.partition_point(number => number < access.page) }
  })

  prove every access in old written { numbers.has(access.page) }
  prove every number in numbers {
    any access in old written { access.page == number }
  }

  Trace { accesses, page_count: numbers.size, is_lockable: locking.mark_lockable(numbers, locks) }
}

// The number of ticks up to and including the last access.
pub fn Trace.length(self) -> Size {
  claim every access in @accesses { access.tick < result }
  claim result == 0 or any access in @accesses { access.tick == result - 1 }

  last = @accesses.last() else return 0
  last.tick + 1
}

// The accesses that are made on this tick, in order.
pub fn Trace.accesses_at(self, tick: Tick) -> [Access] {
  claim result == @accesses.filter(access => access.tick == tick)
  claim every access in result { access.tick == tick and @accesses.has(access) }
  claim every access in @accesses {
    if access.tick == tick { result.has(access) }
  }

  @accesses[@count_before(tick)..@count_before(tick + 1)]
}

pub fn Trace.accesses_before(self, tick: Int) -> [Access] {
  claim result == @accesses.filter(access => access.tick < tick)

  @accesses[..@count_before(tick)]
}

// The page of each access that's made before this tick, in order.
pub spec fn Trace.pages_before(self, tick: Int) -> [Int] {
  @accesses.filter(access => access.tick < tick).map(access => access.page)
}

// The first tick from this one on that has an access.
pub fn Trace.next_access(self, tick: Tick) -> Tick? {
  claim if result is some(next) {
    next >= tick and any access in @accesses { access.tick == next }
  }

  claim every access in @accesses {
    if access.tick >= tick { result is some(next) and next <= access.tick }
  }

  access = try @accesses.get(@count_before(tick))
  access.tick
}

fn Trace.count_before(self, tick: Int) -> Size {
  @accesses.partition_point(access => access.tick < tick)
}
