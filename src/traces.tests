import sim

fn read_pairs(text: Str) -> List<(Int, Int)> {
  parse(text).accesses.map(access => (Int(access.tick), access.page))
}

test "pages are renumbered in order of their numbers" {
  expect read_pairs("0 900 7\n3 0x10 16 7") == [(0, 2), (0, 0), (3, 1), (3, 1), (3, 0)]
  expect parse("0 900 7\n3 0x10 16 7").page_count == 3
}

test "lines may be in any order, and a tick's accesses keep theirs" {
  expect read_pairs("5 2\n1 0\n5 1 0") == [(1, 0), (5, 2), (5, 1), (5, 0)]
}

test "comments, blank lines, tabs and CR LF are allowed" {
  expect read_pairs("# a trace\r\n\r\n  2\t5 # and not 6\r\n") == [(2, 0)]
}

test "a CR by itself ends a line, and any comment on it" {
  expect read_pairs("0 7 8\r5 7\r") == [(0, 0), (0, 1), (5, 0)]
  expect read_pairs("0 7 # first\r5 8\r") == [(0, 0), (5, 1)]
}

test "a trace lasts until its last access" {
  expect parse("").length() == 0
  expect parse("9 1\n0 1").length() == 10
  expect parse("2147483646 1").length() == max_ticks
}

test "a mistake is reported with its line" {
  expect parse("0 1\n\n{each("x", "-1", "1.5", "0x1", "2147483647")} 1") fails InvalidLine {
    line_number: 3,
    problem: :bad_tick,
  }

  expect parse("4 # 1") fails InvalidLine { line_number: 1, problem: :no_pages }
  expect parse(
    "4 1 {each("x", "-1", "0x", "0X", "0x0x1", "1,2", "99999999999999999999x")}"
  ) fails InvalidLine { line_number: 1, problem: :bad_page }

  expect parse("4 1 {each("18446744073709551616", "0x10000000000000000")}") fails InvalidLine {
    line_number: 1,
    problem: :page_too_large,
  }
}

type Few = Int where 0 <= it <= 5

test "each tick has just the accesses that were written for it" (written: List<(Few, Few)>) {
  trace = parse(written.map(((tick, page)) => "{tick} {page}").join("\n"))
  numbers = Set.of(written.map(((_, page)) => page)).keys().sorted()
  for wanted in 0..7 {
    expect trace.accesses_at(wanted).map(access => numbers[access.page])
      == written.filter(((tick, _)) => tick == wanted).map(((_, page)) => page)
  }
}

// Writes a line for each access, with any mix of spacing, notation, comments and line endings.
fn in_any_style(written: [(Few, Few)]) -> Text {
  var text = sim.one_of<Text>(["", "\u{feff}"])
  for (tick, page) in written {
    text.add(sim.one_of(["{tick} ", "  {tick}\t", "00{tick} \t "]))
    text.add(sim.one_of(["{page}", "0x{page}", "0X{page}", "0x00{page} "]))
    text.add(sim.one_of<Text>(["", "#", "# 4 4", " # é # 0x"]))
    text.add(sim.one_of<Text>(["\n", "\r\n", "\r"]))
  }

  text
}

test "a trace reads the same in any style" (written: List<(Few, Few)>) {
  expected = Trace.new(written.map(((tick, page)) => WrittenAccess { tick, page: u64(page) }))
  expect parse(in_any_style(written)).accesses == expected.accesses
}

test "a mistake has the same line number in any style" (written: List<(Few, Few)>) {
  expect parse(in_any_style(written) + "oops") fails InvalidLine {
    line_number: written.size + 1,
    problem: :bad_tick,
  }
}

test "any text is read or refused" (text: Text) {
  lone_crs = text.count("\r") - text.count("\r\n")
  _ = parse(text) catch e { expect 1 <= e.line_number <= text.lines().size + lone_crs }
}

test "a lock is one page or a range, with its numbers written as in a trace" {
  expect parse_lock(each("42", "0x2a", "042-0X2A")) == Lock { first: 42, last: 42 }
  expect parse_lock("0-0xffffffffffffffff") == Lock { first: 0, last: u64.max_value() }
  expect parse_lock(each("", "-", "-1", "1-", "1--2", "1-2-3", "3-1", "0x10-15")) is none
  expect parse_lock(each("1,2", "+1", " 1", "1 - 2", "0x", "0X", "0-18446744073709551616")) is none
}

test "locks go by the numbers in the text, and ignore pages that it never names" {
  locks = [Lock { first: 900, last: u64.max_value() }, Lock { first: 0, last: 7 }]
  expect parse("0 900 7 8 899", locks).is_lockable == [true, false, false, true]
}

test "a page is lockable just when some lock has it, in any order" (ends: List<(u8, Few)>) {
  numbers = List.filled_by(40, at => u64(at * 3))
  locks = ends.map(((first, more)) => Lock { first, last: u64(first) + u64(more * more) })
  expect Trace.new(numbers.map(page => WrittenAccess { tick: 0, page }), locks).is_lockable
    == numbers.map(page => locks.any(lock => lock.first <= page <= lock.last))
}
