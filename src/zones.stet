// A memory zone with its watermarks and kswapd, one tick at a time.
import ./aging { Page, PageTable, resident_count }
import ./room
import ./rules
import ./traces { Access, Tick }

pub type Positive = Int where it >= 1
pub type GenerationCount = Int where 2 <= it <= aging.max_generations

// The size and the watermarks are in pages.
pub data Settings {
  size: Size,
  min: Size,
  low: Size,
  high: Size,
  batch: Positive,      // The most that kswapd evicts in a tick.
  age_every: Positive,  // The ticks from one aging pass to the next.
  generations: GenerationCount,
} where min <= low <= high <= size, min < size

// How the zone stands at the end of a tick, and what was evicted during it.
pub data Column {
  pages: List<Page>,
  free: Size,
  kswapd_ran: Bool = false,  // Whether it was awake for any part of the tick.
  reclaimed: Size = 0,       // By kswapd.
  stalls: Size = 0,          // Faults that had to evict a page themselves.
}

// What a tick's accesses and kswapd did.
pub data Activity {
  faults: Size,
  refaults: Size,
  stalls: Size,
  kswapd_ran: Bool,
  reclaimed: List<Size>,  // The pages that kswapd evicted.
}

pub type Zone {
  pub readonly settings: Settings,
  pub readonly table: PageTable,
  pub readonly free: Size,
  pub readonly is_kswapd_awake: Bool = false,
}
  claim resident_count(@table.pages) + @free == @settings.size
  claim @free >= @settings.min
  claim if @is_kswapd_awake { @free < @settings.high }
  claim if @is_kswapd_awake { @table.pages.size > @settings.size - @settings.low }
  claim rules.spares_pages(@table.pages, @free, @settings)
  claim room.uses_fit(@table.is_lockable, @table.uses, @settings)
  claim @table.oldest == @settings.generations - 1

pub fn Zone.new(settings: Settings, is_lockable: [Bool]) -> Zone {
  Zone {
    settings,
    table: PageTable.new(is_lockable, u8(settings.generations - 1)),
    free: settings.size,
  }
}

// The column for a tick on which nothing happens.
pub fn Zone.idle_column(self) -> Column {
  Column { pages: @table.pages, free: @free, kswapd_ran: @is_kswapd_awake }
}

// The first tick from this one on that would change the zone without any access.
pub fn Zone.next_change(self, tick: Tick) -> Int? {
  if @is_kswapd_due() { return tick }
  if not @table.can_age() { return none }
  since_pass = tick % @settings.age_every
  if since_pass == 0 { tick } else { tick - since_pass + @settings.age_every }
}

fn Zone.needs_kswapd(self) -> Bool { @is_kswapd_awake or @free < @settings.low }

// Whether kswapd would wake or evict on a tick with no accesses. It may be awake and do neither.
pub fn Zone.is_kswapd_due(self) -> Bool {
  if @is_kswapd_awake { @evictable_count() > 0 } else { @free < @settings.low }
}

// Whether a tick with no accesses leaves the zone as it is.
pub spec fn Zone.rests_on(self, tick: Int) -> Bool {
  not @is_kswapd_due() and (tick % @settings.age_every != 0 or not @table.can_age())
}

// Runs one tick: an aging pass if one is due, then the tick's accesses, and then kswapd.
pub fn Zone.step(edit self, tick: Tick, accesses: [Access]) -> Column {
  require every access in accesses { 0 <= access.page < @table.pages.size }

  // `room.check` has passed before any replay, so this never fails. It still has to be tested at
  // run time. If it were a `proved require`, the prover couldn't follow the loop in
  // `strips.plain_replay`, and so couldn't show that skipping idle ticks changes nothing.
  require room.first_without_room(self, accesses) is none
  claim @table.is_lockable == old @table.is_lockable
  claim @settings == old @settings and result.pages == @table.pages
  claim rules.is_balanced(result, @settings) and result.free == @free
  claim rules.obeys_watermarks(old @is_kswapd_awake, result, @settings)
  claim @is_kswapd_awake == rules.stays_awake(result, @settings)
  claim rules.evicts_only_when_due(old @table.pages, result, accesses, @settings)
  claim rules.ages_in_order(
    old @table.pages,
    result.pages,
    tick % @settings.age_every == 0,
    accesses,
    @settings,
  )
  claim @table.uses == old @table.uses + accesses.map(access => access.page)
  claim if accesses.is_empty() and (old self).rests_on(tick) {
    identical(self, old self) and identical(result, @idle_column())
  }

  if tick % @settings.age_every == 0 { @table.age() }
  activity = @advance(accesses)
  @column(activity)
}

// The column for the tick that has just run.
pub fn Zone.column(self, activity: Activity) -> Column {
  Column {
    pages: @table.pages,
    free: @free,
    kswapd_ran: activity.kswapd_ran,
    reclaimed: activity.reclaimed.size,
    stalls: activity.stalls,
  }
}

// Runs the rest of a tick: its accesses, and then kswapd. Unlike an aging pass or a column, this
// doesn't visit every page.
pub fn Zone.advance(edit self, accesses: [Access]) -> Activity {
  require every access in accesses { 0 <= access.page < @table.pages.size }
  proved require room.accesses_fit(self, accesses)
  claim @table.is_lockable == old @table.is_lockable
  claim @settings == old @settings
  claim rules.is_balanced(@column(result), @settings)
  claim rules.obeys_watermarks(old @is_kswapd_awake, @column(result), @settings)
  claim @is_kswapd_awake == rules.stays_awake(@column(result), @settings)
  claim rules.evicts_only_when_due(old @table.pages, @column(result), accesses, @settings)
  claim rules.ages_in_order(old @table.pages, @table.pages, false, accesses, @settings)
  claim @table.uses == old @table.uses + accesses.map(access => access.page)
  claim result.refaults <= result.faults <= accesses.size
  claim result.faults == result.reclaimed.size + result.stalls + old @free - @free
  claim every page in result.reclaimed { page < @table.pages.size }
  claim if accesses.is_empty() and not (old self).is_kswapd_due() {
    identical(self, old self)
      and result.reclaimed.is_empty()
      and result.stalls == 0
      and result.kswapd_ran == @is_kswapd_awake
  }

  var faults = 0, refaults = 0, stalls = 0
  spec usable = @settings.size - @settings.min
  for at, access in accesses {
    invariant @table.uses == old @table.uses + accesses[..at].map(each => each.page)
    invariant @table.is_lockable == old @table.is_lockable
    invariant rules.ages_in_order(old @table.pages, @table.pages, false, accesses[..at], @settings)

    // Until the first stall, every page that's wanted is resident. After it, `usable` of them are.
    invariant resident_count(@table.pages)
      == min(rules.wanted_count(old @table.pages, accesses[..at]), usable)
    invariant (stalls > 0) == (rules.wanted_count(old @table.pages, accesses[..at]) > usable)
    invariant stalls >= rules.wanted_count(old @table.pages, accesses[..at]) - usable
    invariant stalls > 0 or every page in 0..@table.pages.size {
      rules.is_resident(@table.pages[page])
        == rules.is_wanted(old @table.pages, accesses[..at], page)
    }

    proof rules.wanted_after(old @table.pages, accesses, at)
    proof room.has_room_at(old self, accesses, at)
    if not @table.pages[access.page].is_resident() { faults += 1 }
    if @table.pages[access.page] is :evicted { refaults += 1 }
    if @access(access.page) { stalls += 1 }
  }

  kswapd_ran = @needs_kswapd()
  reclaimed = @run_kswapd()
  proof rules.kept_or_lost(old @table.pages, @table.pages, accesses)
  Activity { faults, refaults, stalls, kswapd_ran, reclaimed }
}

// Returns true if the access stalled, since it needed a page and only `min` were free.
fn Zone.access(edit self, page: Size) -> Bool {
  proved require page < @table.pages.size
  proved require @table.pages[page] is :locked
    or @table.locked_count < @settings.size - @settings.min
  claim result == ((old @table.pages)[page] is :untouched | :evicted and old @free == @settings.min)

  // Any other access evicts nothing.
  claim if not result {
    @table.pages == (old @table.pages).with_item_at(page, @table.when_touched(page))
  }

  proof rules.locked_or_not(@table.pages)
  proof room.room_after(@table.is_lockable, @table.uses, page, @settings)
  is_fault = not @table.pages[page].is_resident()
  must_stall = is_fault and @free == @settings.min
  if must_stall { _ = @table.evict_oldest() } else if is_fault { @free -= 1 }

  @table.touch(page)
  must_stall
}

fn Zone.evictable_count(self) -> Int {
  claim result == aging.evictable_count(@table.pages)

  @settings.size - @free - @table.locked_count
}

// Returns the pages that kswapd evicted. If only locked pages are left, it stays awake.
fn Zone.run_kswapd(edit self) -> List<Size> {
  claim @is_kswapd_awake == ((old self).needs_kswapd() and @free < @settings.high)
  claim @free == old @free + result.size
  claim every page in result { page < @table.pages.size }
  claim result.size
    == if (old self).needs_kswapd() {
      min(min(@settings.batch, @settings.high - old @free), (old self).evictable_count())
    } else {
      0
    }

  if not @needs_kswapd() { return [] }
  count = min(min(@settings.batch, @settings.high - @free), @evictable_count())
  var evicted = List<Size>()
  evicted.reserve(count)
  for _ in 0..count {
    evicted.push(@table.evict_oldest())
    @free += 1
  }

  @is_kswapd_awake = @free < @settings.high
  evicted
}
