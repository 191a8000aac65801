// Page-access traces, and the text that they're read from.

// A tick is a column of the picture, and PPM readers keep a picture's width in an i32.
pub const max_ticks = 2_147_483_647

pub type Tick = Int where 0 <= it < max_ticks

// A page's number in a trace's text, which may be a kernel address.
pub type PageNumber = u64

pub data WrittenAccess { tick: Tick, page: PageNumber }

// In a Trace, the pages are renumbered 0, 1, 2 and so on, so a page is also its row in the picture.
pub data Access { tick: Tick, page: Int }

// The pages to lock, from `first` to `last`, by the numbers that they have in the trace's text.
pub data Lock { first: PageNumber, last: PageNumber }

spec fn is_in(locks: [Lock], number: PageNumber) -> Bool {
  any lock in locks { lock.first <= number <= lock.last }
}

pub type Trace {
  pub readonly accesses: List<Access>,
  pub readonly page_count: Size,
  pub readonly is_lockable: List<Bool>,  // Whether --lock names each page.
}
  claim @is_lockable.size == @page_count
  claim every access in @accesses { 0 <= access.page < @page_count }
  claim every i in 0..@accesses.size {
    every j in i..@accesses.size { @accesses[i].tick <= @accesses[j].tick }
  }

// The accesses may come in any order. Those of one tick keep theirs.
pub fn Trace.new(take written: List<WrittenAccess>, locks: [Lock] = []) -> Trace {
  // Locks on pages that aren't accessed lock nothing.
  claim result.is_lockable.has(true) == any access in old written { is_in(locks, access.page) }

  written.sort_by_int(access => access.tick)
  var numbers = written.map(access => access.page)
  numbers.sort()
  numbers.dedup()
  numbers.shrink_to_fit()  // Or this would still take room for every access, beside the two lists.
  accesses = written.map(access => {
    Access { tick: access.tick, page: numbers.partition_point(number => number < access.page) }
  })

  prove every access in old written { numbers.has(access.page) }
  prove every number in numbers {
    any access in old written { access.page == number }
  }

  Trace { accesses, page_count: numbers.size, is_lockable: mark_lockable(numbers, locks) }
}

// Whether each of these pages is in any lock. No page is marked twice, however the locks overlap.
fn mark_lockable(numbers: [PageNumber], locks: [Lock]) -> List<Bool> {
  proved require numbers.is_sorted()
  claim result.size == numbers.size
  claim every at, number in numbers { result[at] == is_in(locks, number) }

  var is_lockable = List.filled(numbers.size, false), at = 0
  in_order = locks.sorted_by(lock => lock.first)
  for done, lock in in_order {
    invariant every i, number in numbers { is_lockable[i] == is_in(in_order[..done], number) }

    // No page that has been passed is still to be marked.
    invariant every i in 0..at {
      is_lockable[i] or every later in done..in_order.size { numbers[i] < in_order[later].first }
    }

    at = max(at, numbers.partition_point(number => number < lock.first))
    while at < numbers.size and numbers[at] <= lock.last {
      invariant 0 <= at <= numbers.size and is_lockable.size == numbers.size
      invariant every i, number in numbers {
        is_lockable[i]
          == (is_in(in_order[..done], number) or (i < at and lock.first <= number <= lock.last))
      }

      is_lockable[at] = true
      at += 1
    }
  }

  is_lockable
}

// The number of ticks up to and including the last access.
pub fn Trace.length(self) -> Size {
  claim every access in @accesses { access.tick < result }
  claim result == 0 or any access in @accesses { access.tick == result - 1 }

  last = @accesses.last() else return 0
  last.tick + 1
}

// The accesses that are made on this tick, in order.
pub fn Trace.accesses_at(self, tick: Tick) -> [Access] {
  claim result == @accesses.filter(access => access.tick == tick)
  claim every access in result { access.tick == tick and @accesses.has(access) }
  claim every access in @accesses {
    if access.tick == tick { result.has(access) }
  }

  @accesses[@count_before(tick)..@count_before(tick + 1)]
}

pub fn Trace.accesses_before(self, tick: Int) -> [Access] {
  claim result == @accesses.filter(access => access.tick < tick)

  @accesses[..@count_before(tick)]
}

// The page of each access that's made before this tick, in order.
pub spec fn Trace.pages_before(self, tick: Int) -> [Int] {
  @accesses.filter(access => access.tick < tick).map(access => access.page)
}

// A tick's accesses come straight after those of the ticks before it.
pub proof fn pages_through(trace: Trace, tick: Tick) {
  claim trace.pages_before(tick + 1)
    == trace.pages_before(tick) + trace.accesses_at(tick).map(access => access.page)

  prove trace.accesses.filter(access => access.tick < tick)
    == trace.accesses[..trace.count_before(tick)]
  prove trace.accesses.filter(access => access.tick < tick + 1)
    == trace.accesses[..trace.count_before(tick + 1)]
}

// The accesses before a tick are at the front of the trace.
pub proof fn pages_in_front(trace: Trace, tick: Int) {
  claim trace.pages_before(tick).size <= trace.accesses.size
  claim every at, access in trace.accesses {
    (at < trace.pages_before(tick).size) == (access.tick < tick)
  }

  claim every at, page in trace.pages_before(tick) { page == trace.accesses[at].page }

  prove trace.accesses.filter(access => access.tick < tick)
    == trace.accesses[..trace.accesses.partition_point(access => access.tick < tick)]
}

// The first tick from this one on that has an access.
pub fn Trace.next_access(self, tick: Tick) -> Tick? {
  claim if result is some(next) {
    next >= tick and any access in @accesses { access.tick == next }
  }

  claim every access in @accesses {
    if access.tick >= tick { result is some(next) and next <= access.tick }
  }

  access = try @accesses.get(@count_before(tick))
  access.tick
}

fn Trace.count_before(self, tick: Int) -> Size {
  @accesses.partition_point(access => access.tick < tick)
}

pub table Problem | message: LogLine {
  bad_tick        | "expected a tick from 0 to 2147483646"
  no_pages        | "expected at least one page after the tick"
  bad_page        | "expected a page number, such as 42 or 0x2a"
  page_too_large  | "expected a page number up to 0xffffffffffffffff"
}

pub data InvalidLine { line_number: Int, problem: Problem }

// Each line is a tick and then the pages that are accessed on it. A # starts a comment.
pub fn parse(text: Str, locks: [Lock] = []) -> Trace {
  // `lines` doesn't end a line at a CR by itself, and `words` would take that for a space.
  with_lf = text.replace("\r\n", "\n").replace("\r", "\n")
  var accesses = List<WrittenAccess>()
  for index, line in with_lf.lines() {
    parse_line(line, edit accesses) catch problem {
      fail InvalidLine { line_number: index + 1, problem }
    }
  }

  Trace.new(accesses, locks)
}

fn parse_line(line: Str, edit accesses: List<WrittenAccess>) {
  (content, _) = line.cut('#')
  words = content.words().list()
  first = words.first() else return
  tick = parse_tick(first) else fail Problem.bad_tick
  if words.size == 1 { fail Problem.no_pages }
  for word in words[1..] {
    page = parse_page(word)
      else fail if is_too_large(word) { Problem.page_too_large } else { Problem.bad_page }
    accesses.push(WrittenAccess { tick, page })
  }
}

fn parse_tick(word: Str) -> Tick? { Tick.of(try word.parse_digits(10)) }

type Radix = Int where it == 10 or it == 16

// A page number's digits, without any 0x or 0X.
fn digits_of(word: Str) -> (Str, Radix) {
  if (word.strip_prefix("0x") else word.strip_prefix("0X")) is some(digits) { return (digits, 16) }
  (word, 10)
}

fn parse_page(word: Str) -> PageNumber? {
  (digits, radix) = digits_of(word)
  digits.parse_digits_u64(radix)
}

// Whether this is written as a page number, but is above the last.
pub fn is_too_large(word: Str) -> Bool {
  (digits, radix) = digits_of(word)
  not digits.is_empty()
    and digits.bytes.all(byte => byte.to_digit(radix) is not none)
    and parse_page(word) is none
}

// Reads one page, or a range such as 0-0x2a, which mustn't run backward.
pub fn parse_lock(value: Str) -> Lock? {
  claim if result is some(lock) { lock.first <= lock.last }

  (before, after) = value.cut('-')
  first = try parse_page(before)
  last = try parse_page(after else before)
  if first <= last { Lock { first, last } } else { none }
}
