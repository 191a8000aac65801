// Draws strips, one above another, as a binary PPM.
import ./palette { PageColors, Pixel }
import ./strips { Replay, Strip }
import ./traces { RunLength }
import ./zones { Column }

// The heights, in cells, of the two bands that are above the pages.
const kswapd_rows = 4
const stall_rows = 2

// The height, in cells, of the gap between one strip and the next.
const separator_rows = 2

// About how many pixels are drawn and passed on at once. A save can stop between these pieces.
const piece_pixels = 16_384

// The most pixels that a picture may have, with the bands and after scaling.
const max_pixels = 250_000_000

// The pixels along each side of a cell.
pub type Scale = Int where 1 <= it <= 2_147_483_647

// This is limited so that the height of any picture, even one that's refused, fits in an i128.
pub type StripCount = Int where 1 <= it <= 2_147_483_647

// Rows of cells that are drawn alike. kswapd's band has the most.
type RowCount = Int where 1 <= it <= kswapd_rows

// A cell is one page on one tick, and is `scale` pixels square.
pub type Layout { page_count: Size, scale: Scale, width: Side, height: Side }

type Side = Int where 1 <= it <= max_pixels

// The size in pixels of a picture that was refused, which may not fit in an Int.
pub data TooLarge { width: i128, height: i128 }

pub fn TooLarge.message(self) -> LogLine {
  var message: LogLine = "the picture would be {@width} by {@height} pixels,"
  message.add(" and the limit is {max_pixels} in all: lower --ticks or --scale")
  message
}

// The height in pixels of a whole picture.
pub spec fn height_of(page_count: Int, scale: Int, strip_count: Int) -> Int {
  (strip_count * (6 + page_count) + (strip_count - 1) * 2) * scale
}

pub fn Layout.of(
  ticks: RunLength,
  page_count: Size,
  scale: Scale,
  strip_count: StripCount,
) -> Layout {
  claim if ticks * scale * height_of(page_count, scale, strip_count) > 250_000_000 {
    fails TooLarge { width: ticks * scale, height: height_of(page_count, scale, strip_count) }
  } else {
    succeeds
      and result.width == ticks * scale
      and result.height == height_of(page_count, scale, strip_count)
      and result.page_count == page_count
      and result.scale == scale
  }

  width = i128(ticks) * scale
  strip_rows = i128(kswapd_rows + stall_rows + page_count)
  height = (strip_rows * strip_count + separator_rows * (strip_count - 1)) * scale

  // This divides, since the product may not fit even in an i128.
  if width > max_pixels / height { fail TooLarge { width, height } }
  Layout { page_count, scale, width: Int(width), height: Int(height) }
}

// Passes the file to `add` in small pieces. Only one row of the picture is in memory at a time.
pub fn draw<E>(replays: [Replay], layout: Layout, add: fn([u8]) fails E) {
  require every replay in replays { replay.strip.size * layout.scale == layout.width }

  add("P6\n{layout.width} {layout.height}\n255\n")
  for at, replay in replays {
    if at > 0 {
      draw_rows(replay.strip, layout.scale, separator_rows, add, _ => palette.separator)
    }

    draw_strip(replay, layout, add)
  }
}

fn draw_strip<E>(replay: Replay, layout: Layout, add: fn([u8]) fails E) {
  require replay.strip.size * layout.scale == layout.width

  Replay { settings, strip } = replay
  draw_rows(strip, layout.scale, kswapd_rows, add, column => palette.kswapd_pixel(column, settings))
  draw_rows(strip, layout.scale, stall_rows, add, column => palette.stall_pixel(column))
  colors = PageColors.new(settings.generations)
  for page in 0..layout.page_count {
    draw_rows(strip, layout.scale, 1, add, column => {
      colors.pixel(column.pages.get(page) else panic("every column has every page"))
    })
  }
}

// Draws `count` rows of cells that are all alike. The first row of pixels is passed on as it's
// drawn, and the others repeat it.
fn draw_rows<E>(
  strip: Strip,
  scale: Scale,
  count: RowCount,
  add: fn([u8]) fails E,
  pixel_in: fn(Column) -> Pixel,
) {
  var row = List<u8>()
  row.reserve(strip.size * scale * 3)
  for columns in strip.chunks(piece_pixels.ceil_div(scale)) {
    start = row.size
    for column in columns {
      pixel = pixel_in(column.value)
      for _ in 0..scale { row.extend(pixel) }
    }

    add(row[start..])
  }

  for _ in 1..count * scale {
    for piece in row.chunks(piece_pixels * 3) { add(piece) }
  }
}
