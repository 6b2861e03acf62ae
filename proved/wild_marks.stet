// What README.md's two ways to spot a wild mark pass, and how large a jump `is_wild` can miss.

part of proved

// README.md's check for a wild mark. test/readme.sh sees that the two are the same.
pub fn is_wild<Kind>(
  id_layout: Layout,
  mark: Id<Kind>,
  saved: Id<Kind>,
  span: Duration,
  longest_gap: Duration,
) -> Bool {
  time = id_layout.time_of(mark) else return true
  saved_time = id_layout.time_of(saved) else return true
  time - saved_time > longest_gap + span + id_layout.tick_length
}

// All that this knows of the saved mark is that it covers the last label. So it may be a closing
// mark, a plain worker's last identifier, or a mark that was asked for at any time, with any span.
pub proof fn is_wild_passes_a_steady_clock(
  before: Generator<Order>,
  labelled_at: Moment,
  saved: Id<Order>,
  after: ReservingGenerator<Order>,
  now: Moment,
  longest_gap: Duration,
) {
  spec layout = before.layout

  require after.plain.layout == layout
  require longest_gap >= 0s, now - labelled_at <= longest_gap

  claim if before.next(labelled_at) returns issued
      and issued.0 <= saved
      and has_nothing_above(after, saved)
      and after.mark_to_save(now) returns mark
      and layout.time_of(saved) is not none
      and layout.time_of(mark) is not none {
    not is_wild(layout, mark, saved, after.span, longest_gap)
  }

  if before.next(labelled_at) returns issued
      and issued.0 <= saved
      and layout.unpack(issued.0) is some(label)
      and layout.unpack(saved) is some(from) {
    layout.number_keeps_order(from, label)
    prove labelled_at.micros() < layout.start_micros(from.tick + 1)
  }

  how_far_a_mark_reaches(after, saved, now)
}

// How late a reading the check can pass. A mark in the layout's last tick may not reach a whole
// span ahead, so it can hide a span more.
pub proof fn a_large_jump_is_always_called_wild(
  sensor: ReservingGenerator<Order>,
  saved: Id<Order>,
  now: Moment,
  longest_gap: Duration,
) {
  spec layout = sensor.plain.layout

  require longest_gap >= 0s

  claim if sensor.mark_to_save(now) returns mark
      and not is_wild(layout, mark, saved, sensor.span, longest_gap) {
    layout.time_of(saved) is some(saved_time)
      and layout.unpack(mark) is some(parts)
      and now.micros() - saved_time.micros()
        < longest_gap.micros()
          + 2 * layout.tick_length.micros()
          + (if parts.tick == layout.capacity(:time) - 1 { sensor.span.micros() } else { 0 })
  }
}

// README.md's stricter comparison, for a worker that can time how long ago it asked for the saved
// mark, never rejects a mark from a clock that kept time or stepped back.
pub proof fn the_stricter_comparison_passes_a_steady_clock(
  before: ReservingGenerator<Order>,
  asked_at: Moment,
  after: ReservingGenerator<Order>,
  now: Moment,
  elapsed: Duration,
) {
  spec layout = before.plain.layout

  require after.plain.layout == layout, after.span == before.span
  require elapsed >= 0s, now - asked_at <= elapsed

  claim if before.mark_to_save(asked_at) returns saved
      and has_nothing_above(after, saved)
      and after.mark_to_save(now) returns mark
      and layout.time_of(saved) is some(saved_time)
      and layout.time_of(mark) is some(time) {
    time - saved_time <= elapsed + layout.tick_length
  }

  if before.mark_to_save(asked_at) returns saved { how_far_a_mark_reaches(after, saved, now) }
}

// Whether the worker has issued, confirmed and resumed from nothing above the saved mark.
spec fn has_nothing_above(sensor: ReservingGenerator<Order>, saved: Id<Order>) -> Bool {
  (if sensor.confirmed is some(confirmed) { confirmed <= saved })
    and (if sensor.plain.last is some(last) { sensor.plain.layout.number(last) <= saved.bits })
}

// Such a worker's mark is at most a tick past the saved one, or else within a span of the clock.
proof fn how_far_a_mark_reaches(sensor: ReservingGenerator<Order>, saved: Id<Order>, now: Moment) {
  spec layout = sensor.plain.layout

  claim if has_nothing_above(sensor, saved)
      and sensor.mark_to_save(now) returns mark
      and layout.unpack(saved) is some(from)
      and layout.unpack(mark) is some(to) {
    to.tick <= from.tick + 1 or layout.start_micros(to.tick) <= now.micros() + sensor.span.micros()
  }

  if layout.unpack(saved) is some(from) {
    if sensor.confirmed is some(confirmed) and layout.unpack(confirmed) is some(parts) {
      layout.number_keeps_order(from, parts)
    }

    if sensor.plain.last is some(last) { layout.number_keeps_order(from, last) }
  }
}
