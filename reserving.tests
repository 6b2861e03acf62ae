type Reading {}

const epoch = Moment.from_seconds(1_000_000)

// It has 256 ticks of 1 s, 4 workers, and 4 identifiers in each tick.
const small = Layout.new(epoch, 8, 2, 2, tick_length: 1s)
const longest_span = Duration.from_ms(Int.max_value())

// One of worker 1's identifiers.
fn own(tick: Int, counter: Int) -> Id<Reading> { small.pack(Parts { tick, worker: 1, counter }) }

fn new_sensor(span: Duration = 10s) -> ReservingGenerator<Reading> {
  ReservingGenerator.new(small, 1, span)
}

fn resumed(last: Id<Reading>, max_lead: Lead? = none) -> ReservingGenerator<Reading> {
  ReservingGenerator.resume(small, 1, last, 10s, max_lead)
}

test "a worker starts and resumes with nothing reserved" {
  expect new_sensor().confirmed is none and resumed(own(15, 3)).confirmed is none
}

test "a negative span is refused" {
  span = each(-1s, -1us, Duration.from_ms(Int.min_value()))
  expect new_sensor(span) fails NegativeSpan { span: refused } and refused == span
  expect ReservingGenerator.resume(small, 1, own(15, 3), span) fails NegativeSpan { .. }
  expect "{NegativeSpan { span: -1s }}" == "a span has to be 0s or more, not -1s"
}

test "a worker number or a last identifier is refused as a plain worker's is, whatever the span" {
  span = each(10s, -1s)
  expect ReservingGenerator<Reading>.new(small, 4, span) fails OutOfRange { field: :worker, .. }
  expect ReservingGenerator.resume(small, 2, own(15, 3), span) fails :other_worker(1)
  expect ReservingGenerator<Reading>.resume(
    small,
    1,
    Id.from_bits(4096),
    span,
  ) fails :outside_layout
}

test "the confirmed mark is the greatest, whatever order they're confirmed in" {
  var sensor = new_sensor()
  for mark in [own(15, 3), own(22, 1), own(22, 1), own(22, 0), own(15, 3)] { sensor.confirm(mark) }
  expect sensor.confirmed == own(22, 1)
}

test "a mark that isn't the worker's is refused, even below the confirmed one" {
  var sensor = new_sensor()
  sensor.confirm(own(22, 3))
  before = sensor
  others = small.pack<Reading>(Parts { tick: each(0, 30), worker: 2, counter: 3 })
  expect sensor.confirm(others) fails :other_worker(2)
  expect sensor.confirm(Id.from_bits(4096)) fails :outside_layout
  expect sensor == before
}

test "the mark reaches the tick that holds the clock plus the span, or else the last tick" {
  expect new_sensor().mark_to_save(epoch + 5s) == own(15, 3) and own(15, 3).bits == 247
  expect new_sensor(span: 0s).mark_to_save(epoch + 5.9s) == own(5, 3)
  expect new_sensor(span: 1.5s).mark_to_save(epoch + 5.5s) == own(7, 3)
  expect new_sensor().mark_to_save(epoch + 250s) == own(255, 3)
  expect new_sensor(span: longest_span).mark_to_save(epoch + 5s) == own(255, 3)
}

test "the clock plus the span is exact, even past the last Moment" {
  wide = Layout.new(Moment.epoch(), 63, 0, 0, tick_length: 1us)
  sensor = ReservingGenerator<Reading>.new(wide, 0, longest_span)
  expect sensor.mark_to_save(Moment.epoch() + 5us).bits == (1 << 60) + 5
}

test "the mark covers the next identifier, however far behind the clock is" {
  now = epoch + each(4s, -100s)
  expect resumed(own(15, 3)).mark_to_save(now) == own(16, 3)
  expect resumed(own(15, 1)).mark_to_save(now) == own(15, 3)
}

test "the mark is never below the confirmed one" {
  var sensor = new_sensor()
  sensor.confirm(own(15, each(0, 3)))
  expect sensor.mark_to_save(epoch) == own(15, 3)
}

test "asking ignores the limit on borrowing" {
  expect resumed(own(15, 3), max_lead: 2s).mark_to_save(epoch + 6s) == own(16, 3)

  // Under a limit, a tick that starts later than any Moment would be out of time.
  wide = Layout.new(epoch, 63, 0, 0)
  sensor = ReservingGenerator<Reading>.resume(wide, 0, Id.from_bits(1 << 60), 10s, max_lead: 1s)
  expect sensor.mark_to_save(epoch).bits == (1 << 60) + 1
}

test "asking is refused when there's no next identifier" {
  expect new_sensor().mark_to_save(epoch - 1s) fails :before_epoch
  expect new_sensor().mark_to_save(epoch + 256s) fails :out_of_time
  expect resumed(own(255, 3)).mark_to_save(epoch + 250s) fails :out_of_time
}
