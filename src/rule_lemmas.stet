// Facts about the rules that the proof of a tick needs.
part of rules

// One more access adds its page to those that are wanted, unless it's among them.
pub proof fn wanted_after(before: [Page], accesses: [Access], at: Int) {
  require 0 <= at < accesses.size and 0 <= accesses[at].page < before.size
  claim wanted_count(before, accesses[..at + 1])
    == wanted_count(before, accesses[..at])
      + Int(not is_wanted(before, accesses[..at], accesses[at].page))

  count_differs_at(
    range_list(0, before.size),
    accesses[at].page,
    page => is_wanted(before, accesses[..at + 1], page),
    page => is_wanted(before, accesses[..at], page),
  )
}

// Each page that's wanted is either kept or lost.
pub proof fn kept_or_lost(before: [Page], after: [Page], accesses: [Access]) {
  require after.size == before.size
  require every page in 0..after.size {
    if is_resident(after[page]) { is_wanted(before, accesses, page) }
  }

  claim lost_count(before, after, accesses) + resident_count(after)
    == wanted_count(before, accesses)
}

// The resident pages are those that are locked and those that are evictable.
pub proof fn locked_or_not(pages: [Page]) {
  claim resident_count(pages)
    == pages.count(page => page is :evictable(_)) + pages.count(page => page is :locked)
}

pub proof fn same_locked_count(a: [Page], b: [Page]) {
  require a.size == b.size
    and every page in 0..a.size { (a[page] is :locked) == (b[page] is :locked) }
  claim a.count(page => page is :locked) == b.count(page => page is :locked)
}

// One more use adds its page to those that are locked, if it's lockable and isn't among them.
pub proof fn locked_after(is_lockable: [Bool], uses: [Int], used: Int) {
  require 0 <= used < is_lockable.size
  claim locked_count(is_lockable, uses + [used])
    == locked_count(is_lockable, uses) + Int(is_lockable[used] and not uses.has(used))

  count_differs_at(
    range_list(0, is_lockable.size),
    used,
    page => is_lockable[page] and (uses + [used]).has(page),
    page => is_lockable[page] and uses.has(page),
  )
}
