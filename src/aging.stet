// Which pages are resident, how old each one is, and which is the next to be evicted.
import ./rules

// With more generations than this, the picture couldn't give each a color of its own.
pub const max_generations = 64

pub type Generation = u8 where it < max_generations  // 0 is the youngest.

// A page is resident, or in memory, if it's evictable or locked. A page that --lock names is
// lockable. It's untouched until its first access, and from then on it's locked and never ages.
pub type Page = untouched | evictable(Generation) | locked | evicted

pub fn Page.is_resident(self) -> Bool { self is :evictable(_) | :locked }

pub fn evictable_count(pages: [Page]) -> Size { pages.count(page => page is :evictable(_)) }

pub fn resident_count(pages: [Page]) -> Size { pages.count(page => page.is_resident()) }

// `uses` lists every access so far, and `last_use` has each page's latest place in it. So the page
// that has been idle longest is the first in `uses` that's evictable and wasn't used again. `hand`
// is where the search for it resumes, which makes an eviction take constant time on average.
pub type PageTable {
  pub readonly pages: List<Page>,
  pub readonly is_lockable: List<Bool>,
  pub readonly locked_count: Size = 0,
  pub readonly oldest: Generation,
  pub readonly uses: List<Size> = [],
  last_use: List<Size>,
  hand: Size = 0,
}
  claim @last_use.size == @pages.size and @hand <= @uses.size
  claim every used in @uses { used < @pages.size }
  claim rules.keeps_locks(@pages, @is_lockable, @uses)
  claim @locked_count == @pages.count(page => page is :locked)
  claim @locked_count == rules.locked_count(@is_lockable, @uses)
  claim every p in 0..@pages.size {
    if @pages[p] is :evictable(generation) {
      generation <= @oldest and @hand <= @last_use[p] < @uses.size and @uses[@last_use[p]] == p
    }
  }

  // Every use of an evicted page is behind the hand, or under it.
  claim every at, used in @uses {
    at <= @last_use[used] and (rules.is_resident(@pages[used]) or at <= @hand)
  }

  // A page that was used earlier is at least as old.
  claim every p in 0..@pages.size {
    every q in 0..@pages.size {
      if @pages[p] is :evictable(a)
          and @pages[q] is :evictable(b)
          and @last_use[p] <= @last_use[q] {
        a >= b
      }
    }
  }

// Each evictable page has been used since the last use of any page that's evicted.
pub proof fn keeps_recent_pages(table: PageTable) {
  claim rules.keeps_recent(table.pages, table.uses)
}

// So the uses decide which pages are resident, given how many are, and the generations don't. If
// each side kept a page that the other had evicted, each would have been used after the other.
pub proof fn keeps_same_pages(table: PageTable, other: [Page]) {
  require other.size == table.pages.size and rules.keeps_recent(other, table.uses)
  require rules.resident_count(other) == resident_count(table.pages)
  require every p in 0..other.size { (other[p] is :locked) == (table.pages[p] is :locked) }
  require every p in 0..other.size { (other[p] is :untouched) == (table.pages[p] is :untouched) }
  claim every p in 0..other.size {
    (other[p] is :evictable(_)) == (table.pages[p] is :evictable(_))
  }

  rules.locked_or_not(other)
  rules.locked_or_not(table.pages)
  rules.same_locked_count(other, table.pages)
}

pub fn PageTable.new(is_lockable: [Bool], oldest: Generation) -> PageTable {
  PageTable {
    pages: List.filled(is_lockable.size, Page.untouched),
    is_lockable,
    oldest,
    last_use: List.filled(is_lockable.size, Size(0)),
  }
}

// Makes the page resident: locked if it's lockable, and otherwise in the youngest generation.
pub fn PageTable.touch(edit self, page: Size) {
  require page < @pages.size
  claim @pages == (old @pages).with_item_at(page, @when_touched(page))
  claim @uses == old @uses + [page]

  proof rules.locked_after(@is_lockable, @uses, page)
  touched = @when_touched(page)
  if touched is :locked and @pages[page] is :untouched { @locked_count += 1 }
  @pages[page] = touched
  @last_use[page] = @uses.size
  @uses.push(page)
}

pub fn PageTable.when_touched(self, page: Size) -> Page {
  require page < @is_lockable.size

  if @is_lockable[page] { :locked } else { :evictable(0) }
}

// Whether an aging pass would change anything.
pub fn PageTable.can_age(self) -> Bool {
  @pages.any(page => page is :evictable(generation) and generation < @oldest)
}

// Makes one aging pass.
pub fn PageTable.age(edit self) {
  claim @pages.size == old @pages.size and resident_count(@pages) == resident_count(old @pages)
  claim @is_lockable == old @is_lockable
  claim if not (old self).can_age() { identical(self, old self) }
  claim every p in 0..@pages.size {
    match (old @pages)[p] {
      :evictable(was) => @pages[p] is :evictable(now) and now == min(was + 1, @oldest)
      else => @pages[p] == (old @pages)[p]
    }
  }

  for edit page in @pages {
    if page is :evictable(generation) and generation < @oldest { page = :evictable(generation + 1) }
  }
}

// Evicts a page of the oldest generation that has any: the one that has been idle longest. It
// passes over locked pages.
pub fn PageTable.evict_oldest(edit self) -> Size {
  proved require evictable_count(@pages) > 0
  claim result < @pages.size and @pages == (old @pages).with_item_at(result, :evicted)
  claim (old @pages)[result] is :evictable(evicted) and every page in @pages {
    if page is :evictable(kept) { kept <= evicted }
  }

  loop {
    page = @uses[@hand]
    if @pages[page] is :evictable(_) and @last_use[page] == @hand {
      @pages[page] = :evicted
      return page
    }

    @hand += 1
  }
}
