// The usual layout at its real size, where a counter takes 4,096 identifiers to fill.
import tickid { Generator, Id, Layout, Parts }

type Order {}

const epoch = Moment.from_seconds(1_798_761_600)
const layout = Layout.new(epoch, time_bits: 41, worker_bits: 10, counter_bits: 12)

test "a million identifiers in one millisecond run 244 ms ahead" {
  var orders = Generator<Order>.new(layout, worker: 1023)
  var last = orders.issue(epoch)
  for _ in 1..1_000_000 {
    id = orders.issue(epoch)
    expect last < id
    last = id
  }

  expect layout.unpack(last) == Parts { tick: 244, worker: 1023, counter: 575 }
  expect layout.time_of(last) == epoch + 244ms
}

test "all 1,024 workers issue at the same moment without colliding" {
  var seen = Set<Id<Order>>()
  for worker in 0..1024 {
    var orders = Generator<Order>.new(layout, worker)
    for _ in 0..50 { seen.add(orders.issue(epoch)) }
  }

  expect seen.size == 1024 * 50
}
