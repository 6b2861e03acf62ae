import ./layout { Parts }

type Reading {}

const epoch = Moment.from_seconds(1_000_000)

// It has 256 ticks of 1 s, 4 workers, and 4 identifiers in each tick.
const small = Layout.new(epoch, 8, 2, 2, tick_length: 1s)

// One of worker 1's identifiers.
fn own(tick: Int, counter: Int) -> Id<Reading> { small.pack(Parts { tick, worker: 1, counter }) }

fn new_sensor(span: Duration = 10s) -> ReservingGenerator<Reading> {
  ReservingGenerator.new(small, 1, span)
}

fn resumed(last: Id<Reading>, max_lead: Lead? = none) -> ReservingGenerator<Reading> {
  ReservingGenerator.resume(small, 1, last, 10s, max_lead)
}

test "a worker starts and resumes with nothing reserved" {
  expect new_sensor().confirmed is none and resumed(own(15, 3)).confirmed is none
}

test "a negative span is refused" {
  span = each(-1s, -1us, Duration.from_ms(Int.min_value()))
  expect new_sensor(span) fails NegativeSpan { span: refused } and refused == span
  expect ReservingGenerator.resume(small, 1, own(15, 3), span) fails NegativeSpan { .. }
  expect "{NegativeSpan { span: -1s }}" == "a span has to be 0s or more, not -1s"
}

test "a worker number or a last identifier is refused as a plain worker's is, whatever the span" {
  span = each(10s, -1s)
  expect ReservingGenerator<Reading>.new(small, 4, span) fails OutOfRange { field: :worker, .. }
  expect ReservingGenerator.resume(small, 2, own(15, 3), span) fails :other_worker(1)
  expect ReservingGenerator<Reading>.resume(
    small,
    1,
    Id.from_bits(4096),
    span,
  ) fails :outside_layout
}

test "the confirmed mark is the greatest, whatever order they're confirmed in" {
  var sensor = new_sensor()
  for mark in [own(15, 3), own(22, 1), own(22, 1), own(22, 0), own(15, 3)] { sensor.confirm(mark) }
  expect sensor.confirmed == own(22, 1)
}

test "a mark that isn't the worker's is refused, even below the confirmed one" {
  var sensor = new_sensor()
  sensor.confirm(own(22, 3))
  before = sensor
  others = small.pack<Reading>(Parts { tick: each(0, 30), worker: 2, counter: 3 })
  expect sensor.confirm(others) fails :other_worker(2)
  expect sensor.confirm(Id.from_bits(4096)) fails :outside_layout
  expect sensor == before
}
