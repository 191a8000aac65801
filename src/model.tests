// What the other tests compare the program with, and inputs for them to try.
import sim
import ./aging { Page }
import ./traces { Access }
import ./zones { Column, Settings }

// A slow, obvious zone that's written from the rules, and shares no code with the real one.
type Model {
  settings: Settings,
  resident: List<(Int, Int)> = [],  // Pages and their generations, in order of last use.
  seen: Set<Int> = Set(),
  is_awake: Bool = false,
}

fn Model.free(self) -> Int { @settings.size - @resident.size }

fn Model.evict(edit self) {
  oldest = @resident.map(entry => entry.1).max() else panic("nothing is resident")
  at = @resident.find_where(entry => entry.1 == oldest) else panic("it was just found")
  _ = @resident.remove(at)
}

fn Model.step(edit self, tick: Int, accesses: [Access], rows: [Int]) -> Column {
  if tick % @settings.age_every == 0 {
    for edit entry in @resident { entry.1 = min(entry.1 + 1, @settings.generations - 1) }
  }

  var stalls = 0, reclaimed = 0
  for access in accesses.filter(each => each.tick == tick) {
    @resident.retain(entry => entry.0 != access.page)
    if @free() - 1 < @settings.min {
      @evict()
      stalls += 1
    }

    @resident.push((access.page, 0))
    @seen.add(access.page)
  }

  if @free() < @settings.low { @is_awake = true }
  while @is_awake and reclaimed < @settings.batch {
    @evict()
    reclaimed += 1
    if @free() >= @settings.high { @is_awake = false }
  }

  generations = Map.of_pairs(@resident)
  pages = rows.map(page => {
    if generations.get(page) is some(generation) { return Page.resident(u8(generation)) }
    if @seen.has(page) { Page.evicted } else { Page.untouched }
  })

  Column { pages, free: @free(), reclaimed, stalls }
}

// Takes the accesses as they were written, in any order and with the pages' own numbers.
pub fn columns(accesses: [Access], settings: Settings, ticks: Int) -> List<Column> {
  rows = Set.of(accesses.map(access => access.page)).keys().sorted()
  var model = Model { settings }, all = List<Column>()
  for tick in 0..ticks { all.push(model.step(tick, accesses, rows)) }
  all
}

// The watermarks are often equal, and high is sometimes the whole zone.
pub fn any_settings() -> Settings {
  least = Sim.below(3)
  low = least + Sim.below(3)
  high = low + Sim.below(5)
  Settings {
    size: max(high, least + 1) + Sim.below(6),
    min: least,
    low,
    high,
    batch: 1 + Sim.below(3),
    age_every: 1 + Sim.below(7),
    generations: 2 + Sim.below(4),
  }
}

// Bursts of accesses, with short and long gaps between them.
pub fn any_accesses(bursts: Int) -> List<Access> {
  var accesses = List<Access>(), tick = 0
  for _ in 0..bursts {
    tick += sim.one_of([0, 1, 1, 2, 5, 31])
    for _ in 0..=Sim.below(5) { accesses.push(Access { tick, page: Sim.below(16) }) }
  }

  accesses
}
