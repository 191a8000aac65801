// Turns a trace's text into a Trace.
import ./locking { Lock }
import ./page_numbers
import ./traces { Tick, Trace, WrittenAccess }

pub table Problem | message: LogLine {
  bad_tick        | "expected a tick from 0 to 2147483646"
  no_pages        | "expected at least one page after the tick"
  bad_page        | "expected a page number, such as 42 or 0x2a"
  page_too_large  | "expected a page number up to {page_numbers.last}"
}

pub data InvalidLine { line_number: Int, problem: Problem }

// Each line is a tick and then the pages that are accessed on it. A # starts a comment.
pub fn parse(text: Str, locks: [Lock] = []) -> Trace {
  // `lines` doesn't end a line at a CR by itself, and `words` would take that for a space.
  with_lf = text.replace("\r\n", "\n").replace("\r", "\n")
  var accesses = List<WrittenAccess>()
  for index, line in with_lf.lines() {
    parse_line(line, edit accesses) catch problem {
      fail InvalidLine { line_number: index + 1, problem }
    }
  }

  Trace.new(accesses, locks)
}

fn parse_line(line: Str, edit accesses: List<WrittenAccess>) {
  (content, _) = line.cut('#')
  words = content.words().list()
  first = words.first() else return
  tick = parse_tick(first) else fail Problem.bad_tick
  if words.size == 1 { fail Problem.no_pages }
  for word in words[1..] {
    match page_numbers.parse(word) {
      :number(page) => accesses.push(WrittenAccess { tick, page })
      :too_large => fail Problem.page_too_large
      :malformed => fail Problem.bad_page
    }
  }
}

fn parse_tick(word: Str) -> Tick? { Tick.of(try word.parse_digits(10)) }
