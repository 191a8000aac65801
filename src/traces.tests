import ./parser { parse }

pub fn read_pairs(text: Str) -> List<(Int, Int)> {
  parse(text).accesses.map(access => (Int(access.tick), access.page))
}

test "pages are renumbered in order of their numbers" {
  expect read_pairs("0 900 7\n3 0x10 16 7") == [(0, 2), (0, 0), (3, 1), (3, 1), (3, 0)]
  expect parse("0 900 7\n3 0x10 16 7").page_count == 3
}

test "lines may be in any order, and a tick's accesses keep theirs" {
  expect read_pairs("5 2\n1 0\n5 1 0") == [(1, 0), (5, 2), (5, 1), (5, 0)]
}

test "a trace lasts until its last access" {
  expect parse("").length() == 0
  expect parse("9 1\n0 1").length() == 10
  expect parse("2147483646 1").length() == max_ticks
}

pub type Few = Int where 0 <= it <= 5

test "each tick has just the accesses that were written for it" (written: List<(Few, Few)>) {
  trace = parse(written.map(((tick, page)) => "{tick} {page}").join("\n"))
  numbers = Set.of(written.map(((_, page)) => page)).keys().sorted()
  for wanted in 0..7 {
    expect trace.accesses_at(wanted).map(access => numbers[access.page])
      == written.filter(((tick, _)) => tick == wanted).map(((_, page)) => page)
  }
}
