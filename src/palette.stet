// The picture's colors.
import shading { Rgb, black, srgb }
import ./aging { Page }
import ./zones { Column, GenerationCount, Settings }

// Red, green and blue, in sRGB.
pub type Pixel = [u8; 3]

// From the youngest generation to the oldest. Each is darker than the last, so the order can be
// seen without telling hues apart, and none is dark enough to pass for an eviction.
const heat = [srgb(0xfff3b0), srgb(0xfcb03c), srgb(0xf0643f), srgb(0xb5367a), srgb(0x4b2a9c)]

const kswapd_near_high = srgb(0x0f8f9e)
const kswapd_at_min = srgb(0xa8fff2)

// These are converted at build time, since converting a color to sRGB is slow.
const untouched = pixel_of(srgb(0x2b2b2b))
const locked = pixel_of(srgb(0x3fb950))
const evicted = pixel_of(black)
const quiet_band = pixel_of(srgb(0x16263a))
const stalled = pixel_of(srgb(0xff2d3d))
pub const separator = pixel_of(srgb(0xffffff))

fn pixel_of(color: Rgb) -> Pixel {
  [red, green, blue, _] = color.opaque().to_packed().le_bytes()
  [red, green, blue]
}

// `age` goes from 0 for the youngest generation to 1 for the oldest.
fn heat_at(age: F32) -> Rgb {
  position = age * F32(heat.size - 1)
  below = position.to_int_clamped(0, heat.size - 2)
  heat[below].mix(heat[below + 1], position - F32(below))
}

// The generations' colors, worked out once for a picture.
pub type PageColors { generations: List<Pixel> }

pub fn PageColors.new(count: GenerationCount) -> PageColors {
  PageColors {
    generations: List.filled_by(count, at => pixel_of(heat_at(F32(at) / F32(count - 1)))),
  }
}

pub fn PageColors.pixel(self, page: Page) -> Pixel {
  claim match page {
    :evictable(generation) => result == @generations[generation]
    :locked => result == [63, 185, 80]
    :untouched => result == untouched
    :evicted => result == [0, 0, 0]
  }

  match page {
    :evictable(generation) => @generations.get(generation) else panic("no page outlives the ramp")
    :locked => locked
    :untouched => untouched
    :evicted => evicted
  }
}

// The band is drawn however many pages kswapd reclaimed.
pub fn kswapd_pixel(column: Column, settings: Settings) -> Pixel {
  claim if not column.kswapd_ran { result == quiet_band }
  claim if column.kswapd_ran { result == awake_pixel(column, settings) }

  if column.kswapd_ran { awake_pixel(column, settings) } else { quiet_band }
}

// The awake band is brighter the fewer pages kswapd found free.
fn awake_pixel(column: Column, settings: Settings) -> Pixel {
  found_free = column.free - column.reclaimed
  pressure = F32(settings.high - found_free) / F32(settings.high - settings.min)
  pixel_of(kswapd_near_high.mix(kswapd_at_min, pressure * pressure))
}

pub fn stall_pixel(column: Column) -> Pixel {
  claim (result == stalled) == (column.stalls > 0)
  claim (result == quiet_band) == (column.stalls == 0)

  if column.stalls > 0 { stalled } else { quiet_band }
}
