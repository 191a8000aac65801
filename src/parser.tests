import sim
import ./traces { Few, read_pairs }

test "comments, blank lines, tabs and CR LF are allowed" {
  expect read_pairs("# a trace\r\n\r\n  2\t5 # and not 6\r\n") == [(2, 0)]
}

test "a CR by itself ends a line, and any comment on it" {
  expect read_pairs("0 7 8\r5 7\r") == [(0, 0), (0, 1), (5, 0)]
  expect read_pairs("0 7 # first\r5 8\r") == [(0, 0), (5, 1)]
}

test "a mistake is reported with its line" {
  expect parse("0 1\n\n{each("x", "-1", "1.5", "0x1", "2147483647")} 1") fails InvalidLine {
    line_number: 3,
    problem: :bad_tick,
  }

  expect parse("4 # 1") fails InvalidLine { line_number: 1, problem: :no_pages }
  expect parse(
    "4 1 {each("x", "-1", "0x", "0X", "0x0x1", "1,2", "99999999999999999999x")}"
  ) fails InvalidLine { line_number: 1, problem: :bad_page }

  expect parse("4 1 {each("18446744073709551616", "0x10000000000000000")}") fails InvalidLine {
    line_number: 1,
    problem: :page_too_large,
  }
}

// Writes a line for each access, with any mix of spacing, notation, comments and line endings.
fn in_any_style(written: [(Few, Few)]) -> Text {
  var text = sim.one_of<Text>(["", "\u{feff}"])
  for (tick, page) in written {
    text.add(sim.one_of(["{tick} ", "  {tick}\t", "00{tick} \t "]))
    text.add(sim.one_of(["{page}", "0x{page}", "0X{page}", "0x00{page} "]))
    text.add(sim.one_of<Text>(["", "#", "# 4 4", " # é # 0x"]))
    text.add(sim.one_of<Text>(["\n", "\r\n", "\r"]))
  }

  text
}

test "a trace reads the same in any style" (written: List<(Few, Few)>) {
  expected = Trace.new(written.map(((tick, page)) => WrittenAccess { tick, page: u64(page) }))
  expect parse(in_any_style(written)).accesses == expected.accesses
}

test "a mistake has the same line number in any style" (written: List<(Few, Few)>) {
  expect parse(in_any_style(written) + "oops") fails InvalidLine {
    line_number: written.size + 1,
    problem: :bad_tick,
  }
}

test "any text is read or refused" (text: Text) {
  lone_crs = text.count("\r") - text.count("\r\n")
  _ = parse(text) catch e { expect 1 <= e.line_number <= text.lines().size + lone_crs }
}
