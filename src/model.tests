// What the other tests compare the program with, and inputs for them to try.
import random
import sim
import ./aging { Page }
import ./locking { Lock }
import ./page_numbers { PageNumber }
import ./palette { PageColors, Pixel }
import ./reports { Burst, Report }
import ./traces { Trace, WrittenAccess }
import ./zones { Column, Settings }

// A slow, obvious zone that's written from the rules, and shares no code with the real one.
type Model {
  settings: Settings,
  locks: List<Lock>,
  resident: List<(PageNumber, Int)> = [],  // Pages and their generations, in order of last use.
  seen: Set<PageNumber> = Set(),
  is_awake: Bool = false,
  events: List<(Int, Event)> = [],  // All that has happened, in order, with its tick.
}

type Event =
  | accessed(PageNumber)
  | faulted
  | refaulted
  | stalled
  | stuck
  | woke(Int)
  | reclaimed(PageNumber)
  | slept

fn Model.free(self) -> Int { @settings.size - @resident.size }

fn is_in(locks: [Lock], page: PageNumber) -> Bool {
  locks.any(lock => lock.first <= page <= lock.last)
}

fn Model.evict(edit self) -> PageNumber? {
  others = @resident.filter(entry => not is_in(@locks, entry.0))
  oldest = try others.map(entry => entry.1).max()
  at = @resident.find_where(entry => entry.1 == oldest and others.has(entry))
    else panic("it was just found")
  @resident.remove(at).0
}

fn Model.step(edit self, tick: Int, accesses: [WrittenAccess], rows: [PageNumber]) -> Column {
  if tick % @settings.age_every == 0 {
    for edit entry in @resident {
      if not is_in(@locks, entry.0) { entry.1 = min(entry.1 + 1, @settings.generations - 1) }
    }
  }

  var stalls = 0, reclaimed = 0
  for access in accesses.filter(each => each.tick == tick) {
    @events.push((tick, :accessed(access.page)))
    if not @resident.any(entry => entry.0 == access.page) {
      @events.push((tick, :faulted))
      if @seen.has(access.page) { @events.push((tick, :refaulted)) }
    }

    @resident.retain(entry => entry.0 != access.page)
    if @free() - 1 < @settings.min {
      if @evict() is none {
        @events.push((tick, :stuck))
        continue
      }

      @events.push((tick, :stalled))
      stalls += 1
    }

    @resident.push((access.page, 0))
    @seen.add(access.page)
  }

  if @free() < @settings.low and not @is_awake {
    @is_awake = true
    @events.push((tick, :woke(@free())))
  }

  kswapd_ran = @is_awake
  while @is_awake and reclaimed < @settings.batch {
    page = @evict() else break
    @events.push((tick, :reclaimed(page)))
    reclaimed += 1
    if @free() >= @settings.high {
      @is_awake = false
      @events.push((tick, :slept))
    }
  }

  generations = Map.of_pairs(@resident)
  pages = rows.map(page => {
    if generations.get(page) is some(generation) {
      return if is_in(@locks, page) { Page.locked } else { Page.evictable(u8(generation)) }
    }

    if @seen.has(page) { Page.evicted } else { Page.untouched }
  })

  Column { pages, free: @free(), kswapd_ran, reclaimed, stalls }
}

// A trace's accesses, with its rows for page numbers.
pub fn as_written(trace: Trace) -> List<WrittenAccess> {
  trace.accesses.map(access => WrittenAccess { tick: access.tick, page: u64(access.page) })
}

// Takes the accesses as they were written, in any order and with the pages' own numbers.
pub fn columns(
  accesses: [WrittenAccess],
  settings: Settings,
  ticks: Int,
  locks: [Lock] = [],
) -> List<Column> {
  rows = Set.of(accesses.map(access => access.page)).keys().sorted()
  var model = Model { settings, locks }, all = List<Column>()
  for tick in 0..ticks { all.push(model.step(tick, accesses, rows)) }
  all
}

// The first tick on which a stalled fault finds nothing to evict.
pub fn stuck_on(accesses: [WrittenAccess], settings: Settings, ticks: Int, locks: [Lock]) -> Int? {
  var model = Model { settings, locks }
  for tick in 0..ticks { _ = model.step(tick, accesses, []) }
  model.events.first_where(entry => entry.1 is :stuck)?.0
}

// Steps through every tick, with its aging, and then reads the numbers off the events.
pub fn report(
  accesses: [WrittenAccess],
  settings: Settings,
  ticks: Int,
  locks: [Lock] = [],
) -> Report {
  var model = Model { settings, locks }, bursts = List<Burst>()
  for tick in 0..ticks { _ = model.step(tick, accesses, []) }
  events = model.events
  for start, (first, event) in events {
    :woke(free) = event else continue
    sleep = events[start..].first_where(later => later.1 is :slept)
    last: Int = sleep?.0 else ticks - 1
    var burst = Burst { first, last, free, is_unfinished: sleep is none }
    for at, (tick, during) in events {
      if not (first <= tick <= last) { continue }
      if during is :stalled { burst.stalls += 1 }
      :reclaimed(page) = during else continue
      burst.reclaimed += 1
      if events[at..].any(later => later.1 == :accessed(page)) { burst.returned += 1 }
    }

    bursts.push(burst)
  }

  Report {
    bursts,
    accesses: events.count(entry => entry.1 is :accessed(_)),
    faults: events.count(entry => entry.1 is :faulted),
    refaults: events.count(entry => entry.1 is :refaulted),
    stalls: events.count(entry => entry.1 is :stalled),
    reclaimed: events.count(entry => entry.1 is :reclaimed(_)),
    resident: model.resident.size,
  }
}

// Checks every pixel of a PPM against the model's columns and README.md's key to the colors. The
// generations' shades come from the palette, which has tests of its own.
pub fn expect_picture(
  file: [u8],
  accesses: [WrittenAccess],
  settings: Settings,
  ticks: Int,
  scale: Int,
  locks: [Lock] = [],
) {
  strip = columns(accesses, settings, ticks, locks)
  width = ticks * scale
  height = (6 + strip[0].pages.size) * scale
  pixels = file.strip_prefix("P6\n{width} {height}\n255\n") else panic("the header is wrong")
  expect pixels.size == width * height * 3
  colors = PageColors.new(settings.generations)
  for y in 0..height {
    for x in 0..width {
      at = (y * width + x) * 3
      expect is_right(
        [pixels[at], pixels[at + 1], pixels[at + 2]],
        y / scale,
        strip[x / scale],
        settings,
        colors,
      )
    }
  }
}

fn is_right(
  pixel: Pixel,
  row: Int,
  column: Column,
  settings: Settings,
  colors: PageColors,
) -> Bool {
  if row < 4 and column.kswapd_ran {
    if column.free - column.reclaimed == settings.min { return pixel == [0xa8, 0xff, 0xf2] }
    return pixel[0] <= 0xa8 and pixel[1] >= 0x8f and pixel[2] >= 0x9e
  }

  if 4 <= row < 6 and column.stalls > 0 { return pixel == [0xff, 0x2d, 0x3d] }
  if row < 6 { return pixel == [0x16, 0x26, 0x3a] }
  match column.pages[row - 6] {
    :untouched => pixel == [0x2b, 0x2b, 0x2b]
    :locked => pixel == [63, 185, 80]
    :evicted => pixel == [0, 0, 0]
    :evictable(generation) => pixel == colors.pixel(:evictable(generation))
  }
}

// README.md's rule for what's a PPM, applied to the words that are left without the comments.
pub fn is_ppm(file: [u8]) -> Bool {
  rest = (file.strip_prefix("P6") else file.strip_prefix("P3")) else return false
  spaced = rest.replace("\r", "\n").replace("\u{b}", " ").replace("#", " #")
  bare = spaced.split('\n').map(line => copy line.cut('#').0).join(" ".bytes)
  [width, height, most, ..] = bare.words().list() else return false
  bare[0].is_space() and (width + height).all(byte => byte.is_digit()) and most[0].is_digit()
}

// A PPM's header in any style, which is often cut short or has a part that's wrong or missing.
pub fn any_header() -> Text {
  var parts: List<Text> = [sim.one_of<Text>(["P6", "P3"])]
  for _ in 0..3 {
    for _ in 0..=Sim.below(2) {
      parts.push(sim.one_of<Text>([
        " ",
        "\n",
        "\t",
        "\r\n",
        "\u{b}",
        "\u{c}",
        "#\n",
        "# 1 2 # é\r",
        "#{"1 ".repeat(40_000)}\n",
      ]))
    }

    parts.push(sim.one_of<Text>(["0", "1", "255", "007", "99999999999999999999999"]))
  }

  at = Sim.below(parts.size)
  match Sim.below(4) {
    0 => parts.truncate(at)
    1 => parts[at] = sim.one_of<Text>(["", "x", "-1", "1.5", "0x1", "#", " ", "P5", "p6", "\u{0}"])
    else => {}
  }

  parts.join("")
}

// The watermarks are often equal, and high is sometimes the whole zone.
pub fn any_settings() -> Settings {
  least = Sim.below(3)
  low = least + Sim.below(3)
  high = low + Sim.below(5)
  Settings {
    size: max(high, least + 1) + Sim.below(6),
    min: least,
    low,
    high,
    batch: 1 + Sim.below(3),
    age_every: 1 + Sim.below(7),
    generations: 2 + Sim.below(4),
  }
}

// From one to four sets that differ only in their watermarks, and are sometimes the same.
pub fn any_sets() -> List<Settings> {
  first = any_settings()
  var sets: List<Settings> = [first]
  for _ in 0..Sim.below(4) {
    least = Sim.below(first.size)
    low = least + Sim.below(first.size - least + 1)
    high = low + Sim.below(first.size - low + 1)
    sets.push(if Sim.below(5) == 0 { first } else { Settings { ..first, min: least, low, high } })
  }

  sets
}

// Bursts of accesses, with short and long gaps between them.
pub fn any_accesses(bursts: Int) -> List<WrittenAccess> {
  var accesses = List<WrittenAccess>(), tick = 0
  for _ in 0..bursts {
    tick += sim.one_of([0, 1, 1, 2, 5, 31])
    for _ in 0..=Sim.below(5) {
      accesses.push(WrittenAccess { tick, page: u64(Sim.below(16)) })
    }
  }

  accesses
}

// Two bursts that each overfill a zone of 600 pages, in no order. In the pause between them, kswapd
// sleeps and the pages grow old.
pub fn busy_accesses() -> List<WrittenAccess> {
  var accesses = List<WrittenAccess>(), rng = random.new(1)
  for tick in List.filled_by(60, at => if at < 30 { at } else { at + 100 }) {
    count = if tick % 10 == 9 { 400 } else { 20 }
    for _ in 0..count {
      accesses.push(WrittenAccess { tick, page: u64(rng.below(900) << 40) })
    }
  }

  rng.shuffle(edit accesses)
  accesses
}

// A trace's text, with a line for each access.
pub fn as_text(accesses: [WrittenAccess]) -> Text {
  accesses.map(access => "{access.tick} {access.page}\n").join("")
}

// Locks on a few of `any_accesses`' pages or on many, which may overlap or name others.
pub fn any_locks() -> List<Lock> {
  var locks = List<Lock>()
  for _ in 0..=Sim.below(3) {
    first = u64(Sim.below(18))
    locks.push(Lock { first, last: first + sim.one_of<u64>([0, 0, 1, 2, 6]) })
  }

  locks
}

// Page numbers in rising order, from anywhere up to the limit, and often at a power of two.
pub fn any_numbers(count: Int) -> List<u64> {
  var numbers = Set<u64>(), rng = random.new(Sim.below(1000))
  while numbers.size < count {
    edge = u64(1) <<% rng.below(64)
    near = u64(rng.below(4))
    numbers.add(match rng.below(5) {
      0 => near
      1 => u64.max_value() - near
      2 => u64(1 << 63) + near - 2
      3 => edge +% near -% 2
      else => edge *% u64(rng.below(1 << 62))
    })
  }

  numbers.keys().sorted()
}

pub fn in_any_notation(number: u64) -> Text {
  sim.one_of([
    "{number}",
    number.zero_pad(25),
    "0x{number.hex(1)}",
    "0X{number.hex(20).upper_ascii()}",
  ])
}

// Calls `check` with every set of watermarks for a zone of up to 6 pages.
pub fn for_small_settings(check: fn(Settings)) {
  for size in 1..=6 {
    for high in 0..=size {
      for low in 0..=high {
        for least in 0..=min(low, size - 1) {
          check(Settings { size, min: least, low, high, batch: 1, age_every: 3, generations: 3 })
        }
      }
    }
  }
}
