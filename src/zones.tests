const small = Settings { size: 8, min: 1, low: 3, high: 6, batch: 1, age_every: 2, generations: 3 }

// Runs a tick for each list of pages.
fn run(settings: Settings, ticks: [List<Int>], lockable: [Int] = []) -> List<Column> {
  is_lockable = List.filled_by(10, page => lockable.has(page))
  var zone = Zone.new(settings, is_lockable), columns = List<Column>()
  for tick, pages in ticks {
    columns.push(zone.step(tick, pages.map(page => Access { tick, page })))
  }

  columns
}

test "kswapd wakes below low, not at it, and works on until high" {
  columns = run(small, [[0, 1, 2, 3, 4], [5], [], [], [], [], [6, 7, 8]])
  expect columns.map(column => column.free) == [3, 3, 4, 5, 6, 6, 3]
  expect columns.map(column => column.reclaimed) == [0, 1, 1, 1, 1, 0, 0]
}

test "kswapd stops at high in the middle of a batch" {
  columns = run(Settings { ..small, batch: 3 }, [[0, 1, 2, 3, 4, 5], [], []])
  expect columns.map(column => column.reclaimed) == [3, 1, 0]
}

test "a fault at min evicts a page itself, and a hit doesn't" {
  column = run(small, [[0, 1, 2, 3, 4, 5, 6, 0, 7, 8]])[0]
  expect (column.stalls, column.reclaimed, column.free) == (2, 1, 2)
  expect column.pages[..5] == [:evictable(0), :evicted, :evicted, :evicted, :evictable(0)]
}

test "a page that's evicted and faulted back in on one tick stalls twice, and one page is lost" {
  settings = Settings { ..small, size: 3, low: 1, high: 2 }
  column = run(settings, [[0, 1], [2, 0]])[1]
  expect (column.stalls, column.reclaimed, column.free) == (2, 0, 1)
  expect column.pages[..3] == [:evictable(0), :evicted, :evictable(0)]
}

test "a page that's accessed on an aging tick ends it youngest" {
  columns = run(small, [[0, 1], [], [1], [], [], [], []])
  expect columns.map(column => column.pages[0])
    == [0, 0, 1, 1, 2, 2, 2].map(generation => Page.evictable(u8(generation)))
  expect columns[2].pages[1] == :evictable(0)
}

test "a zone of one page can be emptied on every tick" {
  settings = Settings { ..small, size: 1, min: 0, low: 1, high: 1 }
  column = run(settings, [[0, 1]])[0]
  expect (column.stalls, column.reclaimed, column.free) == (1, 1, 1)
  expect column.pages[..2] == [:evicted, :evicted]
}

test "a tick's activity counts its faults, and names the pages that kswapd evicted" {
  var zone = Zone.new(Settings { ..small, size: 4, low: 2, high: 3, batch: 2 }, [false; 10])
  first = [5, 6, 5, 7].map(page => Access { tick: 0, page })
  expect zone.advance(first)
    == Activity { faults: 3, refaults: 0, stalls: 0, kswapd_ran: true, reclaimed: [6, 5] }

  // Page 7 is evicted by a stall, and faulted back in on the same tick.
  second = [5, 8, 9, 7].map(page => Access { tick: 1, page })
  expect zone.advance(second)
    == Activity { faults: 4, refaults: 2, stalls: 2, kswapd_ran: true, reclaimed: [8, 9] }
}

test "kswapd and a stalled fault both pass over a locked page" {
  column = run(small, [[0, 1, 2, 3, 4, 5, 6, 7]], lockable: [0, 2])[0]
  expect (column.stalls, column.reclaimed, column.free) == (1, 1, 2)
  expect column.pages[..5] == [:locked, :evicted, :locked, :evicted, :evictable(0)]
}

test "kswapd stays awake if locked pages keep it from high, and evicts whatever else comes" {
  columns = run(Settings { ..small, batch: 2 }, [[0, 1, 2, 3, 4, 5], [], [], [6], []], [0, 1, 2])
  expect columns.map(column => column.reclaimed) == [2, 1, 0, 1, 0]
  expect columns.map(column => column.free) == [4, 5, 5, 5, 5]
  expect columns.all(column => column.kswapd_ran)
}

test "kswapd wakes below low even if every page is locked" {
  columns = run(small, [[0, 1, 2, 3, 4], [5], []], lockable: [0, 1, 2, 3, 4, 5])
  expect columns.map(column => column.kswapd_ran) == [false, true, true]
  expect columns.all(column => column.reclaimed == 0)
}
