type Order {}

const epoch = Moment.from_seconds(1_000_000)

// It has 16 ticks of 1 ms, 4 workers, and 4 identifiers in each tick.
const small = Layout.new(epoch, 4, 2, 2)

// Issues an identifier at each of the clock's readings, and returns their ticks and counters.
fn issue_at(edit generator: Generator<Order>, readings_ms: [Int]) -> List<(Int, Int)> {
  var issued = List<(Int, Int)>()
  for ms in readings_ms {
    id = generator.issue(epoch + ms * 1ms)
    parts = generator.layout.unpack(id) else panic("it was packed")
    issued.push((parts.tick, parts.counter))
  }

  issued
}

test "the counter starts again in each new tick" {
  var orders = Generator<Order>.new(small, 3)
  expect issue_at(edit orders, [0, 0, 1, 5, 5]) == [(0, 0), (0, 1), (1, 0), (5, 0), (5, 1)]
}

test "next returns a new generator, and leaves the old one as it was" {
  first = Generator<Order>.new(small, 3)
  (a, second) = first.next(epoch + 1ms)
  (b, _) = second.next(epoch + 1ms)
  expect a.bits == 0b0001_11_00 and b.bits == 0b0001_11_01 and first.last is none
}

test "a burst borrows the next tick, and the clock catches up with it" {
  var orders = Generator<Order>.new(small, 0)
  expect issue_at(edit orders, [2, 2, 2, 2, 2]) == [(2, 0), (2, 1), (2, 2), (2, 3), (3, 0)]
  expect issue_at(edit orders, [3, 4]) == [(3, 1), (4, 0)]
}

test "it carries on from its last tick when the clock steps back, even to before the epoch" {
  var orders = Generator<Order>.new(small, 0)
  expect issue_at(edit orders, [9, 4, -1_000_000_000, 10]) == [(9, 0), (9, 1), (9, 2), (10, 0)]
}

test "a worker number that doesn't fit is refused" {
  worker = each(-1, 4, Int.max_value())
  expect Generator<Order>.new(small, worker) fails OutOfRange { field: :worker, largest: 3, .. }
}

test "a new generator refuses a clock that's before the epoch" {
  expect Generator<Order>.new(small, 0).next(epoch - 1us) fails :before_epoch
}

test "a clock that's past the last tick is refused, and changes nothing" {
  var orders = Generator<Order>.new(small, 0)
  expect issue_at(edit orders, [3]) == [(3, 0)]
  expect orders.issue(epoch + 16ms) fails :out_of_time
  expect issue_at(edit orders, [3]) == [(3, 1)]
}

test "borrowing ends with the time field, and doesn't wrap around" {
  var orders = Generator<Order>.new(small, 0)
  expect issue_at(edit orders, [0; 64]).last() == (15, 3)
  expect orders.issue(epoch) fails :out_of_time
}

// It would take 2^63 calls to get this far, so the generator starts at its end.
test "the widest time field doesn't overflow" {
  layout = Layout.new(epoch, 63, 1, 0)
  last = Parts { tick: Int.max_value(), worker: 1, counter: 0 }
  expect Generator<Order> { layout, worker: 1, max_lead: none, last }.next(epoch) fails :out_of_time
}

test "a refusal says what's wrong" {
  expect "{Refusal.before_epoch}" == "the clock is before the layout's epoch"
  expect "{Refusal.out_of_time}" == "the time is too late for the layout's time field"
  expect "{Refusal.too_far_ahead(Moment.epoch())}"
    == "the counter is full, and max_lead allows no borrowing until 1970-01-01T00:00:00.000Z"
}

test "a worker that restarts with its clock behind carries on from its last identifier" {
  (last, _) = Generator<Order>.new(small, 2).next(epoch + 9ms)
  var orders = Generator<Order>.resume(small, 2, last)
  expect issue_at(edit orders, [1, 1, 1, 1]) == [(9, 1), (9, 2), (9, 3), (10, 0)]
}

test "a worker can't resume from an identifier that isn't its own" {
  (last, _) = Generator<Order>.new(small, 2).next(epoch)
  expect Generator<Order>.resume(small, each(1, 6, -1), last) fails :other_worker(2)
  expect Generator<Order>.resume(small, 0, Id.from_bits(256)) fails :outside_layout
}

// A reserving worker's `resume` and `confirm` fail with these too.
test "the reason for refusing an identifier is worded to fit a mark as well" (worker: Int) {
  expect "{BadResume.other_worker(worker)}" == "the identifier or mark belongs to worker {worker}"
  expect "{BadResume.outside_layout}" == "the identifier or mark has more bits than the layout"
}

test "a limit refuses a borrow until the clock is close enough, and says when that is" {
  var orders = Generator<Order>.new(small, 0, max_lead: 2ms)
  expect issue_at(edit orders, [0; 12]).last() == (2, 3)
  expect orders.issue(epoch) fails :too_far_ahead(retry_at) and retry_at == epoch + 1ms
  expect orders.issue(epoch + 999us) fails :too_far_ahead(_)
  expect issue_at(edit orders, [1]) == [(3, 0)]
}

test "a limit of zero never borrows, but still uses up the last tick when the clock steps back" {
  var orders = Generator<Order>.new(small, 0, max_lead: 0s)
  expect issue_at(edit orders, [9, 1, 1, 1]) == [(9, 0), (9, 1), (9, 2), (9, 3)]
  expect orders.issue(epoch + 9ms) fails :too_far_ahead(retry_at) and retry_at == epoch + 10ms
}

test "under a limit, a wrong jump forward stops a worker until then, even if it restarts" {
  var orders = Generator<Order>.new(small, 0, max_lead: 1ms)
  expect issue_at(edit orders, [12, 1, 2]) == [(12, 0), (12, 1), (12, 2)]
  last = orders.issue(epoch + 3ms)
  orders = Generator.resume(small, 0, last, max_lead: 1ms)
  expect orders.issue(epoch + 4ms) fails :too_far_ahead(retry_at) and retry_at == epoch + 12ms

  // README.md's way out is to resume without the limit.
  orders = Generator.resume(small, 0, last)
  expect issue_at(edit orders, [4]) == [(13, 0)]
}

test "a worker isn't told to wait for a tick that will never come" {
  expect Generator<Order>.resume(small, 3, Id.from_bits(255), 0s).next(epoch) fails :out_of_time

  wide = Layout.new(epoch, 63, 0, 0)
  expect Generator<Order>.resume(wide, 0, Id.from_bits(1 << 60), 1s).next(epoch) fails :out_of_time
}
