// What the mark to save covers, and that confirming it lets a reserving worker carry on.

part of proved

// This holds even if any other mark is confirmed in the meantime.
pub fn confirming_ends_a_refusal(
  edit sensor: ReservingGenerator<Order>,
  now: Moment,
  other: Id<Order>,
) -> Bool {
  claim result

  _ = sensor.issue(now) catch refusal {
    :unreserved(mark) = refusal else return true
    proof a_mark_covers_the_next_identifier(sensor, now)
    sensor.confirm(other) catch _ {}
    sensor.confirm(mark) catch _ { return false }
    _ = sensor.issue(now) catch _ { return false }
  }

  true
}

pub proof fn a_mark_covers_the_next_identifier(sensor: ReservingGenerator<Order>, now: Moment) {
  claim if sensor.plain.next(now) returns issued { issued.0 <= sensor.mark_to_save(now) }

  layout = sensor.plain.layout
  if sensor.plain.next(now) returns issued and layout.unpack(issued.0) is some(next) {
    if layout.unpack(sensor.mark_to_save(now)) is some(parts) {
      layout.number_keeps_order(parts, next)
    }
  }
}

// The mark to save is never below the confirmed one, or what the worker issued or resumed from.
pub proof fn a_mark_covers_all_that_came_before(sensor: ReservingGenerator<Order>, now: Moment) {
  claim if sensor.mark_to_save(now) returns mark {
    (if sensor.confirmed is some(confirmed) { confirmed <= mark }) and not has_passed(sensor, mark)
  }

  layout = sensor.plain.layout
  if sensor.mark_to_save(now) returns mark and layout.unpack(mark) is some(parts) {
    if sensor.plain.last is some(last) { layout.number_keeps_order(last, parts) }
  }
}
