import ./parser
import ./traces { Few, Trace, WrittenAccess }

test "a lock is one page or a range, with its numbers written as in a trace" {
  expect parse(each("42", "0x2a", "042-0X2A")) == Lock { first: 42, last: 42 }
  expect parse("0-0xffffffffffffffff") == Lock { first: 0, last: u64.max_value() }
  expect parse(each("", "-", "-1", "1-", "1--2", "1-2-3", "3-1", "0x10-15")) fails :malformed
  expect parse(each("1,2", "+1", " 1", "1 - 2", "0x", "0X")) fails :malformed
  expect parse("0-18446744073709551616") fails :too_large
}

test "locks go by the numbers in the text, and ignore pages that it never names" {
  locks = [Lock { first: 900, last: u64.max_value() }, Lock { first: 0, last: 7 }]
  expect parser.parse("0 900 7 8 899", locks).is_lockable == [true, false, false, true]
}

test "a page is lockable just when some lock has it, in any order" (ends: List<(u8, Few)>) {
  numbers = List.filled_by(40, at => u64(at * 3))
  locks = ends.map(((first, more)) => Lock { first, last: u64(first) + u64(more * more) })
  expect Trace.new(numbers.map(page => WrittenAccess { tick: 0, page }), locks).is_lockable
    == numbers.map(page => locks.any(lock => lock.first <= page <= lock.last))
}
