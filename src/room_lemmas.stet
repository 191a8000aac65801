// Facts about room that the proofs of a tick and of a replay need.
part of room

// There's room for one more use just when its page is locked already, or some place isn't.
pub proof fn room_after(is_lockable: [Bool], uses: [Int], used: Int, settings: Settings) {
  require 0 <= used < is_lockable.size
  claim uses_fit(is_lockable, uses + [used], settings)
    == (uses_fit(is_lockable, uses, settings)
      and rules.locked_count(is_lockable, uses) + Int(not (is_lockable[used] and uses.has(used)))
        <= settings.size - settings.min)

  rules.locked_after(is_lockable, uses, used)
}

// If there's room for some uses, there's room for the first of them.
proof fn room_for_fewer(is_lockable: [Bool], uses: [Int], fewer: [Int], settings: Settings) {
  require fewer.size <= uses.size and fewer == uses[..fewer.size]
  claim if uses_fit(is_lockable, uses, settings) { uses_fit(is_lockable, fewer, settings) }
}

// If there's room up to some tick, there's room up to each one before it.
pub proof fn room_earlier(trace: Trace, tick: Int, ticks: Int, settings: Settings) {
  require tick <= ticks
  claim if has_room(trace, settings, ticks) { has_room(trace, settings, tick) }

  traces.pages_in_front(trace, tick)
  traces.pages_in_front(trace, ticks)
}

// Each access finds its page locked, or else room that locked pages haven't taken.
pub proof fn has_room_at(zone: Zone, accesses: [Access], at: Int) {
  require accesses_fit(zone, accesses) and 0 <= at < accesses.size
  require every access in accesses { 0 <= access.page < zone.table.pages.size }

  spec uses = zone.table.uses + accesses[..at].map(access => access.page)
  spec page = accesses[at].page
  claim (zone.table.is_lockable[page] and uses.has(page))
    or rules.locked_count(zone.table.is_lockable, uses) < zone.settings.size - zone.settings.min

  room_after(zone.table.is_lockable, uses, page, zone.settings)
}
