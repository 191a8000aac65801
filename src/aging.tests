test "an idle page rises one generation a pass, up to the oldest" {
  var table = PageTable.new([false; 3], 2)
  table.touch(0)
  table.age()
  table.touch(1)
  expect table.pages == [:evictable(1), :evictable(0), :untouched]
  table.age()
  table.age()
  expect table.pages == [:evictable(2), :evictable(2), :untouched]
}

test "an access makes an old or evicted page the youngest" {
  var table = PageTable.new([false; 2], 3)
  table.touch(0)
  table.touch(1)
  table.age()
  expect table.evict_oldest() == 0
  expect table.pages == [:evicted, :evictable(1)]
  table.touch(0)
  table.touch(1)
  expect table.pages == [:evictable(0), :evictable(0)]
}

test "within a generation, the page that has been idle longest goes first" {
  var table = PageTable.new([false; 3], 3)
  for page in [2, 0, 1, 2] { table.touch(page) }
  expect table.evict_oldest() == 0
  expect table.evict_oldest() == 1
  expect table.evict_oldest() == 2
}

test "a lockable page is untouched until it's used, and then neither ages nor is evicted" {
  var table = PageTable.new([true, false, true, false], 3)
  for page in [0, 3, 0, 1] { table.touch(page) }
  table.age()
  expect table.pages == [:locked, :evictable(1), :untouched, :evictable(1)]
  expect table.evict_oldest() == 3
  expect table.evict_oldest() == 1
  expect table.locked_count == 1 and resident_count(table.pages) == 1 and not table.can_age()
}
