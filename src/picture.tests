import sim
import ./parser
import ./zones { Settings }

const settings = Settings {
  size: 3,
  min: 0,
  low: 1,
  high: 2,
  batch: 1,
  age_every: 2,
  generations: 2,
}

table letter_for(color: u32) -> Str {
  0x16263a => "_"  // A quiet band.
  0xa8fff2 => "K"  // kswapd, with free pages at min.
  0xff2d3d => "S"  // A stall.
  0xfff3b0 => "0"
  0x4b2a9c => "1"
  0x2b2b2b => "."
  0x000000 => "#"
  0xffffff => "="
  else     => "k"
}

// Draws a trace's first 6 ticks, checks the header, and returns the rows with a letter a pixel.
fn sketch(text: Str, scale: Scale, header: Str, sets: List<Settings> = [settings]) -> List<Text> {
  trace = parser.parse(text)
  layout = Layout.of(6, trace.page_count, scale, StripCount(sets.size))
  var file = List<u8>()
  draw(strips.replay_each(trace, sets, 6), layout, piece => file.extend(piece))
  pixels = file.strip_prefix(header) else panic("the header is wrong")
  pixels.chunks(6 * scale * 3).map(row => {
    row.chunks(3).map(p => letter_for(u32(p[0]) * 65_536 + u32(p[1]) * 256 + p[2])).join("")
  })
}

test "the bands are above a row for each page" {
  expect sketch("0 10 20\n3 30 40", 1, "P6\n6 10\n255\n") == [
    "___Kk_",
    "___Kk_",
    "___Kk_",
    "___Kk_",
    "___S__",
    "___S__",
    "001###",
    "001###",
    "...0##",
    "...011",
  ]
}

test "a scale enlarges every cell" {
  rows = sketch("1 7", 2, "P6\n12 14\n255\n")
  expect rows == List<Text>.filled(12, "____________") + ["..0011111111", "..0011111111"]
}

test "each set has a strip with its own bands, and two white rows are between neighbors" {
  eager = Settings { ..settings, low: 3, high: 3 }
  expect sketch("1 7", 1, "P6\n6 16\n255\n", [settings, eager]) == [
    "______",
    "______",
    "______",
    "______",
    "______",
    "______",
    ".01111",
    "======",
    "======",
    "_k____",
    "_k____",
    "_k____",
    "_k____",
    "______",
    "______",
    ".#####",
  ]
}

test "a scale enlarges the white rows too" {
  alone = sketch("1 7", 2, "P6\n12 14\n255\n")
  white = List<Text>.filled(4, "============")
  expect sketch("1 7", 2, "P6\n12 50\n255\n", [settings, settings, settings])
    == alone + white + alone + white + alone
}

test "a size is refused just when it's over the limit, however large it is" {
  expect Layout.of(25_000_000, 4, 1, 1).width == 25_000_000
  expect Layout.of(1, 249_999_994, 1, 1).height == 250_000_000
  expect Layout.of(1, 249_999_995, 1, 1) fails TooLarge { width: 1, height: 250_000_001 }
  expect Layout.of(1_073_741_824, 1, 2, 1) fails TooLarge { width: 2_147_483_648, height: 14 }
  expect Layout.of(2_147_483_647, 1 << 56, 2_147_483_647, 1) fails TooLarge { .. }
}

test "the limit is on the whole picture, with every strip and the rows between them" {
  expect Layout.of(10_000_000, 1, 1, 3).height == 25
  expect Layout.of(10_000_001, 1, 1, 3) fails TooLarge { width: 10_000_001, height: 25 }
  expect Layout.of(2_147_483_647, 1 << 56, 2_147_483_647, 2_147_483_647) fails TooLarge { .. }
}

// A save only notices a signal as it's given a piece.
test "rows of any size come whole, in pieces that are quick to write" (more: u8) {
  scale = sim.one_of([1, 2, 3, 100, 1000])
  ticks = (1 + Int(more) * 400).ceil_div(scale)
  count = if scale > 3 { 1 } else { 1 + Sim.below(4) }
  strip = List.filled_by(ticks, tick => Frozen.of(Column { pages: [], free: tick }))
  pixel_at = List.filled_by(ticks, tick => [u8.wrap(tick), u8.wrap(tick >> 8), u8.wrap(tick >> 16)])
  var row = List<u8>()
  for pixel in pixel_at {
    for _ in 0..scale { row.extend(pixel) }
  }

  var sent = 0
  draw_rows(
    strip,
    scale,
    count,
    piece => {
      expect piece.size <= 65_536
      at = sent % row.size
      expect piece == row[at..at + piece.size]
      sent += piece.size
    },
    column => pixel_at[column.free],
  )

  expect sent == row.size * count * scale
}
