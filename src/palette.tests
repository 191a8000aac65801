fn brightness(pixel: Pixel) -> Int {
  2126 * Int(pixel[0]) + 7152 * Int(pixel[1]) + 722 * Int(pixel[2])
}

test "each generation is darker than the one before, and only an evicted page is black" {
  for count in 2..=aging.max_generations {
    colors = PageColors.new(count)
    ramp = List.filled_by(count, generation => colors.pixel(:evictable(u8(generation))))
    expect ramp[0] == [0xff, 0xf3, 0xb0]
    expect ramp[count - 1] == [0x4b, 0x2a, 0x9c]
    for at in 1..count { expect brightness(ramp[at]) < brightness(ramp[at - 1]) }
    expect colors.pixel(:untouched) == [0x2b, 0x2b, 0x2b]
    expect colors.pixel(:evicted) == [0, 0, 0]
  }
}

test "a locked page is green, and no generation is" {
  colors = PageColors.new(each(2..=aging.max_generations))
  expect colors.pixel(:locked) == [63, 185, 80] and not colors.generations.has([63, 185, 80])
}

test "the ramp goes through cream, orange, pink and violet" {
  expect PageColors.new(5).generations == [
    [0xff, 0xf3, 0xb0],
    [0xfc, 0xb0, 0x3c],
    [0xf0, 0x64, 0x3f],
    [0xb5, 0x36, 0x7a],
    [0x4b, 0x2a, 0x9c],
  ]
}

test "the awake band brightens as free pages fall toward min" {
  settings = Settings { size: 9, min: 1, low: 4, high: 8, batch: 1, age_every: 1, generations: 2 }
  var previous = kswapd_pixel(Column { pages: [], free: 8 }, settings)
  expect previous == [0x16, 0x26, 0x3a]
  for free in reverse 2..=8 {
    pixel = kswapd_pixel(Column { pages: [], free, kswapd_ran: true, reclaimed: 1 }, settings)
    expect brightness(pixel) > brightness(previous)
    previous = pixel
  }

  expect previous == [0xa8, 0xff, 0xf2]
}

test "the awake band shows what kswapd found free, however much it then reclaimed" {
  settings = Settings { size: 9, min: 1, low: 4, high: 8, batch: 7, age_every: 1, generations: 2 }
  for found_free in 1..8 {
    after_one = kswapd_pixel(
      Column { pages: [], free: found_free + 1, kswapd_ran: true, reclaimed: 1 },
      settings,
    )
    for free in found_free + 1..=8 {
      expect kswapd_pixel(
        Column { pages: [], free, kswapd_ran: true, reclaimed: free - found_free },
        settings,
      ) == after_one
    }
  }
}

test "the awake band is teal in a zone of any size" {
  high = each(1, 2, 20, 1000, 1 << 24, 1 << 56)
  least = each(0, high / 2, high - 1)
  settings = Settings {
    size: high,
    min: least,
    low: high,
    high,
    batch: 1,
    age_every: 1,
    generations: 2,
  }

  found_free = each(least, (least + high) / 2, high - 1)
  column = Column { pages: [], free: high, kswapd_ran: true, reclaimed: high - found_free }
  [red, green, blue] = kswapd_pixel(column, settings)
  expect 0x0f <= red <= 0xa8 and green >= 0x8f and 0x9e <= blue <= 0xf2
}

test "a tick with any number of stalls has a red mark" {
  expect stall_pixel(Column { pages: [], free: 0 }) == [0x16, 0x26, 0x3a]
  expect stall_pixel(Column { pages: [], free: 0, stalls: each(1, 2, 1000) }) == [0xff, 0x2d, 0x3d]
}
