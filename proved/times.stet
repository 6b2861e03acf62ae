// How the time in an identifier relates to the clock that issued it.

part of proved

// Sorting records by their keys never puts a later time before an earlier one.
pub proof fn times_sort_as_identifiers_do(layout: Layout, a: Id<Order>, b: Id<Order>) {
  require a <= b
  claim if layout.time_of(b) is some(later) { layout.time_of(a) is some(time) and time <= later }
}

// A record is never dated a whole tick before it was made, whatever the clock did earlier.
pub proof fn an_identifier_is_never_backdated(generator: Generator<Order>, now: Moment) {
  claim if generator.next(now) returns issued and generator.layout.time_of(issued.0) is some(time) {
    now - time < generator.layout.tick_length
  }
}

// Nor is it dated after the clock, unless the worker had already used the clock's tick or a later
// one.
pub proof fn running_ahead_ends_when_the_clock_catches_up(
  generator: Generator<Order>,
  now: Moment,
) {
  require if generator.last is some(last) { last.tick < generator.layout.tick_at(now) }
  claim if generator.next(now) returns issued {
    generator.layout.time_of(issued.0) is some(time) and time <= now
  }
}

// README.md's way to scan keys from a time on misses none that was issued at that time or later.
pub proof fn a_scan_misses_nothing(generator: Generator<Order>, from: Moment, now: Moment) {
  require from <= now

  spec start = Parts { tick: max(generator.layout.tick_at(from), 0), worker: 0, counter: 0 }
  claim if generator.next(now) returns issued {
    generator.layout.pack<Order>(start) returns first and first <= issued.0
  }
}
