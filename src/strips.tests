import sim
import ./traces { Access }

// A slow, obvious zone that's written from the rules, and shares no code with the real one.
type Model {
  settings: Settings,
  resident: List<(Int, Int)> = [],  // Pages and their generations, in order of last use.
  seen: Set<Int> = Set(),
  is_awake: Bool = false,
}

fn Model.free(self) -> Int { @settings.size - @resident.size }

fn Model.evict(edit self) {
  oldest = @resident.map(entry => entry.1).max() else panic("nothing is resident")
  at = @resident.find_where(entry => entry.1 == oldest) else panic("it was just found")
  _ = @resident.remove(at)
}

fn Model.step(edit self, tick: Int, accesses: [Access], page_count: Int) -> Column {
  if tick % @settings.age_every == 0 {
    for edit entry in @resident { entry.1 = min(entry.1 + 1, @settings.generations - 1) }
  }

  var stalls = 0, reclaimed = 0
  for access in accesses.filter(each => each.tick == tick) {
    @resident.retain(entry => entry.0 != access.page)
    if @free() - 1 < @settings.min {
      @evict()
      stalls += 1
    }

    @resident.push((access.page, 0))
    @seen.add(access.page)
  }

  if @free() < @settings.low { @is_awake = true }
  while @is_awake and reclaimed < @settings.batch {
    @evict()
    reclaimed += 1
    if @free() >= @settings.high { @is_awake = false }
  }

  var pages = List.filled(page_count, Page.untouched)
  for page in @seen { pages[page] = :evicted }
  for (page, generation) in @resident { pages[page] = :resident(u8(generation)) }
  Column { pages, free: @free(), reclaimed, stalls }
}

fn expect_same_as_model(trace: Trace, settings: Settings, ticks: TickCount) {
  strip = replay(trace, settings, ticks)
  expect strip.size == ticks
  var model = Model { settings }
  for tick in 0..ticks {
    expect strip[tick].value == model.step(tick, trace.accesses, trace.page_count)
  }
}

// The watermarks are often equal, and high is sometimes the whole zone.
fn any_settings() -> Settings {
  least = Sim.below(3)
  low = least + Sim.below(3)
  high = low + Sim.below(5)
  Settings {
    size: max(high, least + 1) + Sim.below(6),
    min: least,
    low,
    high,
    batch: 1 + Sim.below(3),
    age_every: 1 + Sim.below(7),
    generations: 2 + Sim.below(4),
  }
}

// Bursts of accesses, with short and long gaps between them.
fn any_trace(bursts: Int) -> Trace {
  var accesses = List<Access>(), tick = 0
  for _ in 0..bursts {
    tick += sim.one_of([0, 1, 1, 2, 5, 31])
    for _ in 0..=Sim.below(5) { accesses.push(Access { tick, page: Sim.below(16) }) }
  }

  Trace.new(accesses)
}

test "a replay matches the model, whether it ends before the trace or after" (bursts: u8) {
  trace = any_trace(bursts % 32)
  expect_same_as_model(trace, any_settings(), max(trace.length() + Sim.below(40) - 10, 0))
}

test "a replay matches the model for every small set of watermarks" {
  trace = traces.parse("0 0 1 2\n1 3 0\n2 4 5 6 7\n3 1\n20 2 3\n21 0 7 6\n24 5")
  for size in 1..=6 {
    for high in 0..=size {
      for low in 0..=high {
        for least in 0..=min(low, size - 1) {
          expect_same_as_model(
            trace,
            Settings { size, min: least, low, high, batch: 1, age_every: 3, generations: 3 },
            40,
          )
        }
      }
    }
  }
}

// A replay that never skipped would give the right strip too, so this checks that it does skip.
test "an idle run lasts until an access, an aging pass that matters, or the end" {
  trace = traces.parse("0 1\n500 1")
  settings = Settings { size: 4, min: 0, low: 1, high: 2, batch: 1, age_every: 10, generations: 2 }
  var zone = Zone.new(settings, 1)
  expect idle_until(trace, zone, 0, 900) == 0
  _ = zone.step(0, trace.accesses_at(0))
  expect idle_until(trace, zone, 1, 900) == 10
  expect idle_until(trace, zone, 10, 900) == 10
  _ = zone.step(10, [])
  expect idle_until(trace, zone, 11, 900) == 500
  expect idle_until(trace, zone, 11, 300) == 300
  expect idle_until(trace, zone, 501, 900) == 900
}
