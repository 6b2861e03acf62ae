import ./proved { is_wild }

type Reading {}

const epoch = Moment.from_seconds(1_000_000)

// It has 256 ticks of 1 s, 4 workers, and 4 identifiers in each tick.
const small = Layout.new(epoch, 8, 2, 2, tick_length: 1s)
const longest_span = Duration.from_ms(Int.max_value())

// One of worker 1's identifiers.
fn own(tick: Int, counter: Int) -> Id<Reading> { small.pack(Parts { tick, worker: 1, counter }) }

fn new_sensor(span: Duration = 10s) -> ReservingGenerator<Reading> {
  ReservingGenerator.new(small, 1, span)
}

fn resumed(last: Id<Reading>, max_lead: Lead? = none) -> ReservingGenerator<Reading> {
  ReservingGenerator.resume(small, 1, last, 10s, max_lead)
}

// Returns the mark that the worker asks for when it's refused, which has to change nothing.
fn refusal_at(edit sensor: ReservingGenerator<Reading>, elapsed: Duration) -> Id<Reading> {
  before = sensor
  _ = sensor.issue(epoch + elapsed) catch :unreserved(mark) {
    expect sensor == before
    return mark
  }

  panic("it should have been refused")
}

// Issues an identifier, once the worker has been refused with this mark and has confirmed it.
fn issue_under(
  edit sensor: ReservingGenerator<Reading>,
  mark: Id<Reading>,
  elapsed: Duration,
) -> Id<Reading> {
  expect refusal_at(edit sensor, elapsed) == mark
  sensor.confirm(mark)
  sensor.issue(epoch + elapsed)
}

// A worker that has confirmed (15, 3) and issued (5, 0).
fn running_sensor() -> ReservingGenerator<Reading> {
  var sensor = new_sensor()
  sensor.confirm(own(15, 3))
  expect sensor.issue(epoch + 5s) == own(5, 0)
  sensor
}

fn planned_restart(edit sensor: ReservingGenerator<Reading>, closing_mark: Id<Reading>) {
  expect sensor.close() == closing_mark
  sensor = resumed(closing_mark, sensor.plain.max_lead)
}

// Starting and resuming

test "a worker starts and resumes with nothing reserved" {
  expect new_sensor().confirmed is none and resumed(own(15, 3)).confirmed is none
}

test "a negative span is refused" {
  span = each(-1s, -1us, Duration.from_ms(Int.min_value()))
  expect new_sensor(span) fails NegativeSpan { span: refused } and refused == span
  expect ReservingGenerator.resume(small, 1, own(15, 3), span) fails NegativeSpan { .. }
  expect "{NegativeSpan { span: -1s }}" == "a span has to be 0s or more, not -1s"
}

test "a worker number or a last identifier is refused as a plain worker's is, whatever the span" {
  span = each(10s, -1s)
  expect ReservingGenerator<Reading>.new(small, 4, span) fails OutOfRange { field: :worker, .. }
  expect ReservingGenerator.resume(small, 2, own(15, 3), span) fails :other_worker(1)
  expect ReservingGenerator<Reading>.resume(
    small,
    1,
    Id.from_bits(4096),
    span,
  ) fails :outside_layout
}

test "a plain worker switches by resuming from its last identifier, and skips none" {
  (last, _) = Generator<Reading>.new(small, 1).next(epoch + 5s)
  var sensor = resumed(last)
  expect issue_under(edit sensor, own(15, 3), 5s) == own(5, 1)
}

// The mark to save

test "the mark reaches the tick that holds the clock plus the span, or else the last tick" {
  expect new_sensor().mark_to_save(epoch + 5s) == own(15, 3) and own(15, 3).bits == 247
  expect new_sensor(span: 0s).mark_to_save(epoch + 5.9s) == own(5, 3)
  expect new_sensor(span: 1.5s).mark_to_save(epoch + 5.5s) == own(7, 3)
  expect new_sensor().mark_to_save(epoch + 250s) == own(255, 3)
  expect new_sensor(span: longest_span).mark_to_save(epoch + 5s) == own(255, 3)
}

test "the clock plus the span is exact, even past the last Moment" {
  wide = Layout.new(Moment.epoch(), 63, 0, 0, tick_length: 1us)
  sensor = ReservingGenerator<Reading>.new(wide, 0, longest_span)
  expect sensor.mark_to_save(Moment.epoch() + 5us).bits == (1 << 60) + 5
}

test "the mark covers the next identifier, however far behind the clock is" {
  now = epoch + each(4s, -100s)
  expect resumed(own(15, 3)).mark_to_save(now) == own(16, 3)
  expect resumed(own(15, 1)).mark_to_save(now) == own(15, 3)
}

test "the mark is never below the confirmed one" {
  var sensor = new_sensor()
  sensor.confirm(own(15, each(0, 3)))
  expect sensor.mark_to_save(epoch) == own(15, 3)
}

test "asking ignores the limit on borrowing" {
  expect resumed(own(15, 3), max_lead: 2s).mark_to_save(epoch + 6s) == own(16, 3)

  // Under a limit, a tick that starts later than any Moment would be out of time.
  wide = Layout.new(epoch, 63, 0, 0)
  sensor = ReservingGenerator<Reading>.resume(wide, 0, Id.from_bits(1 << 60), 10s, max_lead: 1s)
  expect sensor.mark_to_save(epoch).bits == (1 << 60) + 1
}

test "asking is refused when there's no next identifier" {
  expect new_sensor().mark_to_save(epoch - 1s) fails :before_epoch
  expect new_sensor().mark_to_save(epoch + 256s) fails :out_of_time
  expect resumed(own(255, 3)).mark_to_save(epoch + 250s) fails :out_of_time
}

// Confirming

test "the confirmed mark is the greatest, whatever order they're confirmed in" {
  var sensor = new_sensor()
  for mark in [own(15, 3), own(22, 1), own(22, 1), own(22, 0), own(15, 3)] { sensor.confirm(mark) }
  expect sensor.confirmed == own(22, 1)
}

test "a mark that isn't the worker's is refused, even below the confirmed one" {
  var sensor = each(new_sensor(), running_sensor())
  sensor.confirm(own(22, 3))
  before = sensor
  others = small.pack<Reading>(Parts { tick: each(0, 30), worker: 2, counter: each(0, 3) })
  expect sensor.confirm(others) fails :other_worker(2)
  expect sensor.confirm(Id.from_bits(4096)) fails :outside_layout
  expect sensor == before
}

test "the reason for refusing a mark is true" (bits: u16) {
  var sensor = new_sensor()
  sensor.confirm(Id.from_bits(bits)) catch problem {
    expect problem == if bits >= 4096 { :outside_layout } else { :other_worker(bits / 4 % 4) }
  }
}

test "a confirmed mark whose counter isn't full reserves only that far" {
  var sensor = new_sensor(span: 0s)
  sensor.confirm(own(5, 1))
  for counter in 0..2 { expect sensor.issue(epoch + 5s) == own(5, counter) }
  expect refusal_at(edit sensor, 5s) == own(5, 3)
}

test "marks can be saved in the background, and confirmed in any order" {
  var sensor = running_sensor()
  expect sensor.mark_to_save(epoch + 12s) == own(22, 3)
  expect sensor.mark_to_save(epoch) == own(15, 3)
  sensor.confirm(own(22, 3))
  sensor.confirm(own(15, 3))
  expect sensor.confirmed == own(22, 3)
  expect sensor.issue(epoch + 22s) == own(22, 0)
  expect refusal_at(edit sensor, 23s) == own(33, 3)
}

// Issuing

test "a worker fills its reservation, and then needs another" {
  var sensor = new_sensor()
  expect refusal_at(edit sensor, 5s) == own(15, 3)
  expect issue_under(edit sensor, own(15, 3), 5s) == own(5, 0)
  for counter in 0..4 { expect sensor.issue(epoch + 15s) == own(15, counter) }
  expect issue_under(edit sensor, own(25, 3), 15s) == own(16, 0)
}

test "next returns a new worker, and leaves the old one as it was" {
  first = running_sensor()
  (a, second) = first.next(epoch + 5s)
  (b, _) = second.next(epoch + 5s)
  expect a == own(5, 1) and b == own(5, 2) and first == running_sensor()
  expect second.next(epoch + 16s) fails :unreserved(mark) and mark == own(26, 3)
}

test "the limit on borrowing comes first, and applies after resuming from a mark" {
  var sensor = resumed(own(15, 3), max_lead: 2s)
  expect sensor.issue(epoch + 6s) fails :too_far_ahead(retry_at) and retry_at == epoch + 14s
  expect sensor.mark_to_save(epoch + 6s) == own(16, 3)
  expect refusal_at(edit sensor, 14s) == own(24, 3)
  sensor.confirm(own(16, 3))
  expect sensor.issue(epoch + 13s) fails :too_far_ahead(_)
  expect sensor.issue(epoch + 14s) == own(16, 0)
}

test "issuing is refused outside the layout's time, whatever is reserved" {
  var sensor = new_sensor(), spent = resumed(own(255, 3))
  if each(false, true) {
    sensor.confirm(own(255, 3))
    spent.confirm(own(255, 3))
  }

  expect sensor.issue(epoch - 1s) fails :before_epoch
  expect sensor.issue(epoch + 256s) fails :out_of_time
  expect spent.issue(epoch + 250s) fails :out_of_time
  expect running_sensor().next(epoch + 256s) fails :out_of_time
}

test "while the clock is over a span behind, each mark covers one tick" {
  var sensor = resumed(own(50, 3))
  for tick in 51..54 {
    expect issue_under(edit sensor, own(tick, 3), 5s) == own(tick, 0)
    for counter in 1..4 { expect sensor.issue(epoch + 5s) == own(tick, counter) }
  }
}

test "a refusal says what's wrong" {
  expect "{ReservingRefusal.unreserved(own(15, 3))}"
    == "the mark 000000000007Q has to be saved and confirmed first"
  expect "{ReservingRefusal<Reading>.closed}" == "the worker is closed"
  refusal = each(Refusal.before_epoch, Refusal.out_of_time, Refusal.too_far_ahead(epoch))
  expect "{same_refusal<Reading>(refusal)}" == "{refusal}"
}

// Crashes

test "after each crash it carries on above its mark, even with the clock before the epoch" {
  for (tick, elapsed) in [(16, 6s), (17, 6s), (18, -100s)] {
    var sensor = resumed(own(tick - 1, 3))
    expect issue_under(edit sensor, own(tick, 3), elapsed) == own(tick, 0)
  }
}

test "a crash at once costs a span and a tick, as a lead or else as a wait" {
  mark = new_sensor().mark_to_save(epoch + 5s)
  var sensor = resumed(mark)
  expect small.time_of(issue_under(edit sensor, own(16, 3), 5s)) == epoch + 5s + 11s
  expect resumed(mark, max_lead: 2s).next(epoch + 5s) fails :too_far_ahead(retry_at)
    and retry_at == epoch + 5s + 9s
}

// Closing

test "a worker that has issued nothing closes with what it resumed from, or with none" {
  var sensor = resumed(own(15, 3)), unused = new_sensor()
  sensor.confirm(own(16, 3))
  expect sensor.close() == own(15, 3)

  if each(false, true) { unused.confirm(own(15, 3)) }
  expect unused.close() is none
  expect unused.issue(epoch + 5s) fails :closed
}

test "a closed worker issues nothing, even once a save that was under way is confirmed" {
  var sensor = running_sensor()
  saving = sensor.mark_to_save(epoch + 12s)
  expect sensor.close() == own(5, 0)
  expect sensor.confirmed == own(15, 3) and sensor.mark_to_save(epoch + 12s) == saving
  if each(false, true) { sensor.confirm(saving) }

  before = sensor
  now = epoch + each(-1s, 5s, 20s, 200s, 256s)
  expect sensor.next(now) fails :closed
  expect sensor.issue(now) fails :closed
  expect sensor.close() == own(5, 0)
  expect sensor == before
}

// Planned restarts

test "a planned restart skips nothing, unless the power goes before its mark is saved" {
  var sensor = running_sensor()
  expect sensor.issue(epoch + 5s) == own(5, 1) and own(5, 1).bits == 85
  planned_restart(edit sensor, closing_mark: own(5, 1))
  expect issue_under(edit sensor, own(17, 3), 7s) == own(7, 0)

  var crashed = resumed(own(15, 3))
  expect issue_under(edit crashed, own(17, 3), 7s) == own(16, 0)
}

test "a planned restart carries on from a borrowed tick, though the clock steps back" {
  var sensor = running_sensor()
  for _ in 1..6 { _ = sensor.issue(epoch + 5s) }
  planned_restart(edit sensor, closing_mark: own(6, 1))
  expect issue_under(edit sensor, own(12, 3), 2s) == own(6, 2)
}

test "the limit on borrowing means no wait after a planned restart" {
  var sensor = ReservingGenerator<Reading>.new(small, 1, 10s, max_lead: 2s)
  expect issue_under(edit sensor, own(15, 3), 5s) == own(5, 0)
  planned_restart(edit sensor, closing_mark: own(5, 0))
  expect issue_under(edit sensor, own(16, 3), 6s) == own(6, 0)
}

// Wild marks

test "a wild reading leaves no trace if its mark is ignored" {
  var sensor = running_sensor()
  expect refusal_at(edit sensor, 200s) == own(210, 3)
  expect sensor.issue(epoch + 6s) == own(6, 0)
}

test "a planned restart drops a wild mark that was never used" {
  var sensor = running_sensor()
  expect sensor.mark_to_save(epoch + 200s) == own(210, 3)
  sensor.confirm(own(210, 3))
  planned_restart(edit sensor, closing_mark: own(5, 0))
  expect issue_under(edit sensor, own(16, 3), 6s) == own(6, 0)
}

test "is_wild tells a wild clock's mark from a good one after a planned restart" {
  var sensor = running_sensor()
  planned_restart(edit sensor, closing_mark: own(5, 0))

  // The closing mark was issued at 5s, and 11s have passed.
  for (reading, is_jump) in [(16s, false), (0s, false), (18s, true), (200s, true)] {
    mark = sensor.mark_to_save(epoch + reading)
    expect is_wild(small, mark, own(5, 0), sensor.span, longest_gap: 11s) == is_jump
  }
}

test "README.md's stricter comparison tells a wild clock's mark from a good one" {
  sensor = running_sensor()
  saved_time = small.time_of(own(15, 3)) else panic("it's the layout's")

  // The saved mark was asked for at 5s, and 11s have passed.
  for (reading, is_jump) in [(16s, false), (0s, false), (18s, true), (200s, true)] {
    time = small.time_of(sensor.mark_to_save(epoch + reading)) else panic("it's the layout's")
    expect (time - saved_time > 11s + small.tick_length) == is_jump
  }
}
