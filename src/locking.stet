// The values of --lock, and the pages that they name.
import ./page_numbers { PageNumber }

// The pages to lock, from `first` to `last`, by the numbers that they have in the trace's text.
pub data Lock { first: PageNumber, last: PageNumber }

pub spec fn is_in(locks: [Lock], number: PageNumber) -> Bool {
  any lock in locks { lock.first <= number <= lock.last }
}

// Why a value isn't a lock.
pub table Problem | message: LogLine {
  too_large       | "goes past the last page, {page_numbers.last}"
  malformed       | "must be a page, or FIRST-LAST with FIRST <= LAST"
}

// Reads one page, or a range such as 0-0x2a, which mustn't run backward.
pub fn parse(value: Str) -> Lock {
  claim if succeeds { result.first <= result.last }

  ends = value.split('-').map(page_numbers.parse)
  match ends {
    [:number(page)] => Lock { first: page, last: page }
    [:number(first), :number(last)] if first <= last => Lock { first, last }
    else => fail if ends.has(:too_large) { Problem.too_large } else { Problem.malformed }
  }
}

// Whether each of these pages is in any lock. No page is marked twice, however the locks overlap.
pub fn mark_lockable(numbers: [PageNumber], locks: [Lock]) -> List<Bool> {
  proved require numbers.is_sorted()
  claim result.size == numbers.size
  claim every at, number in numbers { result[at] == is_in(locks, number) }

  var is_lockable = List.filled(numbers.size, false), at = 0
  in_order = locks.sorted_by(lock => lock.first)
  for done, lock in in_order {
    invariant every i, number in numbers { is_lockable[i] == is_in(in_order[..done], number) }

    // No page that has been passed is still to be marked.
    invariant every i in 0..at {
      is_lockable[i] or every later in done..in_order.size { numbers[i] < in_order[later].first }
    }

    at = max(at, numbers.partition_point(number => number < lock.first))
    while at < numbers.size and numbers[at] <= lock.last {
      invariant 0 <= at <= numbers.size and is_lockable.size == numbers.size
      invariant every i, number in numbers {
        is_lockable[i]
          == (is_in(in_order[..done], number) or (i < at and lock.first <= number <= lock.last))
      }

      is_lockable[at] = true
      at += 1
    }
  }

  is_lockable
}
