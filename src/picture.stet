// Draws a strip as a binary PPM.
import ./palette { PageColors, Pixel }
import ./strips { Strip }
import ./zones { Column, Settings }

// The heights, in cells, of the two bands that are above the pages.
const kswapd_rows = 4
const stall_rows = 2

// A length in pixels. PPM readers keep one in an i32.
pub type Side = Int where 1 <= it <= 2_147_483_647

// A cell is one page on one tick, and is `scale` pixels square.
pub type Layout { page_count: Size, scale: Side, width: Side, height: Side }

// Returns none if a PPM can't have that size.
pub fn Layout.of(ticks: Int, page_count: Size, scale: Side) -> Layout? {
  claim (result is not none)
    == (1 <= ticks * scale < 1 << 31 and (6 + page_count) * scale < 1 << 31)
  claim if result is some(layout) {
    layout.width == ticks * scale
      and layout.height == (6 + page_count) * scale
      and layout.page_count == page_count
      and layout.scale == scale
  }

  width = try Side.of(try ticks.checked_mul(scale))
  height = try Side.of(try (kswapd_rows + stall_rows + page_count).checked_mul(scale))
  Layout { page_count, scale, width, height }
}

// Passes the file to `add` a row at a time, so that the whole picture is never in memory.
pub fn draw<E>(strip: Strip, settings: Settings, layout: Layout, add: fn([u8]) fails E) {
  require strip.size * layout.scale == layout.width

  add("P6\n{layout.width} {layout.height}\n255\n")
  draw_rows(strip, layout.scale, kswapd_rows, add, column => palette.kswapd_pixel(column, settings))
  draw_rows(strip, layout.scale, stall_rows, add, column => palette.stall_pixel(column))
  colors = PageColors.new(settings.generations)
  for page in 0..layout.page_count {
    draw_rows(strip, layout.scale, 1, add, column => {
      colors.pixel(column.pages.get(page) else panic("every column has every page"))
    })
  }
}

// Draws `count` rows of cells that are all alike.
fn draw_rows<E>(
  strip: Strip,
  scale: Side,
  count: Int,
  add: fn([u8]) fails E,
  pixel_in: fn(Column) -> Pixel,
) {
  var row = List<u8>()
  row.reserve(strip.size * scale * 3)
  for column in strip {
    pixel = pixel_in(column.value)
    for _ in 0..scale { row.extend(pixel) }
  }

  for _ in 0..count * scale { add(row) }
}
