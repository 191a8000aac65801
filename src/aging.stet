// Which pages are resident, how old each one is, and which is the next to be evicted.
import ./rules

// With more generations than this, the picture couldn't give each a color of its own.
pub const max_generations = 64

pub type Generation = u8 where it < max_generations  // 0 is the youngest.
pub type Page = untouched | resident(Generation) | evicted

pub fn resident_count(pages: [Page]) -> Size { pages.count(page => page is :resident(_)) }

// `uses` lists every access so far, and `last_use` has each page's latest place in it. So the page
// that has been idle longest is the first in `uses` that's resident and wasn't used again. `hand`
// is where the search for it resumes, which makes an eviction take constant time on average.
pub type PageTable {
  pub readonly pages: List<Page>,
  pub readonly oldest: Generation,
  pub readonly uses: List<Size> = [],
  last_use: List<Size>,
  hand: Size = 0,
}
  claim @last_use.size == @pages.size and @hand <= @uses.size
  claim every used in @uses { used < @pages.size }
  claim every p in 0..@pages.size {
    if @pages[p] is :resident(generation) {
      generation <= @oldest and @hand <= @last_use[p] < @uses.size and @uses[@last_use[p]] == p
    }
  }

  // Every use of an evicted page is behind the hand, or under it.
  claim every at, used in @uses {
    at <= @last_use[used] and (@pages[used] is :resident(_) or at <= @hand)
  }

  // A page that was used earlier is at least as old.
  claim every p in 0..@pages.size {
    every q in 0..@pages.size {
      if @pages[p] is :resident(a) and @pages[q] is :resident(b) and @last_use[p] <= @last_use[q] {
        a >= b
      }
    }
  }

// Each resident page has been used since the last use of any page that's evicted.
pub proof fn keeps_recent_pages(table: PageTable) {
  claim rules.keeps_recent(table.pages, table.uses)
}

// So the uses decide which pages are resident, given how many are, and the generations don't. If
// each side kept a page that the other had evicted, each would have been used after the other.
pub proof fn keeps_same_pages(table: PageTable, other: [Page]) {
  require other.size == table.pages.size and rules.keeps_recent(other, table.uses)
  require other.count(page => page is :resident(_)) == resident_count(table.pages)
  require every p in 0..other.size { (other[p] is :untouched) == (table.pages[p] is :untouched) }
  claim every p in 0..other.size {
    (other[p] is :resident(_)) == (table.pages[p] is :resident(_))
  }
}

pub fn PageTable.new(page_count: Size, oldest: Generation) -> PageTable {
  PageTable {
    pages: List.filled(page_count, Page.untouched),
    oldest,
    last_use: List.filled(page_count, Size(0)),
  }
}

// Makes the page resident, in the youngest generation.
pub fn PageTable.touch(edit self, page: Size) {
  require page < @pages.size
  claim @pages == (old @pages).with_item_at(page, :resident(0))
  claim @uses == old @uses + [page]

  @pages[page] = :resident(0)
  @last_use[page] = @uses.size
  @uses.push(page)
}

// Whether an aging pass would change anything.
pub fn PageTable.can_age(self) -> Bool {
  @pages.any(page => page is :resident(generation) and generation < @oldest)
}

// Makes one aging pass.
pub fn PageTable.age(edit self) {
  claim @pages.size == old @pages.size and resident_count(@pages) == resident_count(old @pages)
  claim if not (old self).can_age() { identical(self, old self) }
  claim every p in 0..@pages.size {
    match (old @pages)[p] {
      :resident(was) => @pages[p] is :resident(now) and now == min(was + 1, @oldest)
      else => @pages[p] == (old @pages)[p]
    }
  }

  for edit page in @pages {
    if page is :resident(generation) and generation < @oldest { page = :resident(generation + 1) }
  }
}

// Evicts a page of the oldest generation that has any: the one that has been idle longest.
pub fn PageTable.evict_oldest(edit self) -> Size {
  proved require resident_count(@pages) > 0
  claim result < @pages.size and @pages == (old @pages).with_item_at(result, :evicted)
  claim (old @pages)[result] is :resident(evicted) and every page in @pages {
    if page is :resident(kept) { kept <= evicted }
  }

  loop {
    page = @uses[@hand]
    if @pages[page] is :resident(_) and @last_use[page] == @hand {
      @pages[page] = :evicted
      return page
    }

    @hand += 1
  }
}
