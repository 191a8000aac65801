// Whether a zone has room for the pages that get locked. Once they have taken all but `min`, a
// fault on any other page has nothing to evict, so such a run is refused before it's replayed.
part room_lemmas

import ./rules
import ./traces { Access, Tick, TickCount, Trace }
import ./zones { Settings, Zone }

// Each use's page fits above `min`, together with the pages that are locked by then.
pub spec fn uses_fit(is_lockable: [Bool], uses: [Int], settings: Settings) -> Bool {
  every at, page in uses {
    rules.locked_count(is_lockable, uses[..at + 1]) + Int(is_lockable.get(page) != true)
      <= settings.size - settings.min
  }
}

// These accesses fit after those that the zone has already had.
pub spec fn accesses_fit(zone: Zone, accesses: [Access]) -> Bool {
  uses = zone.table.uses + accesses.map(access => access.page)
  uses_fit(zone.table.is_lockable, uses, zone.settings)
}

// The trace's accesses on these ticks fit in a fresh zone.
pub spec fn has_room(trace: Trace, settings: Settings, ticks: Int) -> Bool {
  uses_fit(trace.is_lockable, trace.pages_before(ticks), settings)
}

pub spec fn all_have_room(trace: Trace, sets: [Settings], ticks: Int) -> Bool {
  every settings in sets { has_room(trace, settings, ticks) }
}

// The first set that has no room, counting from 1, and the tick of its fault.
pub data NoRoom { set: Int, tick: Tick }

pub fn NoRoom.message(self) -> LogLine {
  var message: LogLine = "--lock leaves set {@set} no page to evict on tick {@tick}:"
  message.add(" lock fewer pages or raise --size")
  message
}

// Every set is checked before any is drawn or printed, so that a refusal writes nothing.
pub fn check(trace: Trace, sets: [Settings], ticks: TickCount) {
  claim succeeds == all_have_room(trace, sets, ticks)

  for at, settings in sets {
    if runs_out_on(trace, settings, ticks) is some(tick) { fail NoRoom { set: at + 1, tick } }
  }
}

// The first of these ticks on which a fault would find no page to evict.
fn runs_out_on(trace: Trace, settings: Settings, ticks: TickCount) -> Tick? {
  claim (result is none) == has_room(trace, settings, ticks)

  // Most runs lock few pages or none, and needn't pay for a pass over the accesses.
  if trace.is_lockable.count(lockable => lockable) < settings.size - settings.min { return none }

  first_without_room(Zone.new(settings, trace.is_lockable), trace.accesses_before(ticks))?.tick
}

// The first of these accesses that would find no page to evict. Locked pages never leave, so this
// can be told without making the accesses.
pub fn first_without_room(zone: Zone, accesses: [Access]) -> Access? {
  require every access in accesses { 0 <= access.page < zone.table.pages.size }
  claim (result is none) == accesses_fit(zone, accesses)

  spec all = zone.table.uses + accesses.map(access => access.page)
  spec var uses = all[..zone.table.uses.size]
  var arrived = Set<Int>()
  for at, access in accesses {
    invariant uses == all[..zone.table.uses.size + at]
      and uses_fit(zone.table.is_lockable, uses, zone.settings)
    invariant zone.table.locked_count + arrived.size
      == rules.locked_count(zone.table.is_lockable, uses)
    invariant every page in 0..zone.table.pages.size {
      (zone.table.pages[page] is :locked or arrived.has(page))
        == (zone.table.is_lockable[page] and uses.has(page))
    }

    invariant zone.table.locked_count + arrived.size <= zone.settings.size - zone.settings.min

    proof rules.locked_after(zone.table.is_lockable, uses, access.page)
    proof room_after(zone.table.is_lockable, uses, access.page, zone.settings)
    spec uses = uses + [access.page]
    proof room_for_fewer(zone.table.is_lockable, all, uses, zone.settings)
    if zone.table.pages[access.page] is :locked or arrived.has(access.page) { continue }
    if zone.table.locked_count + arrived.size >= zone.settings.size - zone.settings.min {
      return access
    }

    if zone.table.is_lockable[access.page] { arrived.add(access.page) }
  }

  none
}
