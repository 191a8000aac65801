fn brightness(pixel: Pixel) -> Int {
  2126 * Int(pixel[0]) + 7152 * Int(pixel[1]) + 722 * Int(pixel[2])
}

test "each generation is darker than the one before, and only an evicted page is black" {
  for count in 2..=aging.max_generations {
    colors = PageColors.new(count)
    ramp = List.filled_by(count, generation => colors.pixel(:resident(u8(generation))))
    expect ramp[0] == [0xff, 0xf3, 0xb0]
    expect ramp[count - 1] == [0x4b, 0x2a, 0x9c]
    for at in 1..count { expect brightness(ramp[at]) < brightness(ramp[at - 1]) }
    expect colors.pixel(:untouched) == [0x2b, 0x2b, 0x2b]
    expect colors.pixel(:evicted) == [0, 0, 0]
  }
}

test "the awake band brightens as free pages fall toward min" {
  settings = Settings { size: 9, min: 1, low: 4, high: 8, batch: 1, age_every: 1, generations: 2 }
  var previous = kswapd_pixel(Column { pages: [], free: 8 }, settings)
  expect previous == [0x16, 0x26, 0x3a]
  for free in reverse 2..=8 {
    pixel = kswapd_pixel(Column { pages: [], free, reclaimed: 1 }, settings)
    expect brightness(pixel) > brightness(previous)
    previous = pixel
  }

  expect previous == [0xa8, 0xff, 0xf2]
}
