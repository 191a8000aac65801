// Facts about the rules that the proof of a tick needs.
part of rules

// One more access adds its page to those that are wanted, unless it's among them.
pub proof fn wanted_after(before: [Page], accesses: [Access], at: Int) {
  require 0 <= at < accesses.size and 0 <= accesses[at].page < before.size
  claim wanted_count(before, accesses[..at + 1])
    == wanted_count(before, accesses[..at])
      + Int(not is_wanted(before, accesses[..at], accesses[at].page))

  count_differs_at(
    range_list(0, before.size),
    accesses[at].page,
    page => is_wanted(before, accesses[..at + 1], page),
    page => is_wanted(before, accesses[..at], page),
  )
}

// Each page that's wanted is either kept or lost.
pub proof fn kept_or_lost(before: [Page], after: [Page], accesses: [Access]) {
  require after.size == before.size
  require every page in 0..after.size {
    if after[page] is :resident(_) | :locked { is_wanted(before, accesses, page) }
  }

  claim lost_count(before, after, accesses) + after.count(page => page is :resident(_) | :locked)
    == wanted_count(before, accesses)
}

// The pages in memory are those that are locked and those that can be evicted.
pub proof fn locked_or_not(pages: [Page]) {
  claim pages.count(page => page is :resident(_) | :locked)
    == pages.count(page => page is :resident(_)) + pages.count(page => page is :locked)
}

pub proof fn same_locked_count(a: [Page], b: [Page]) {
  require a.size == b.size
    and every page in 0..a.size { (a[page] is :locked) == (b[page] is :locked) }
  claim a.count(page => page is :locked) == b.count(page => page is :locked)
}

// One more use adds its page to those that are held, if it's locked and isn't among them.
pub proof fn held_after(is_locked: [Bool], uses: [Int], used: Int) {
  require 0 <= used < is_locked.size
  claim held_count(is_locked, uses + [used])
    == held_count(is_locked, uses) + Int(is_locked[used] and not uses.has(used))

  count_differs_at(
    range_list(0, is_locked.size),
    used,
    page => is_locked[page] and (uses + [used]).has(page),
    page => is_locked[page] and uses.has(page),
  )
}
