import tickid { Generator, Id, Layout }

type Order {}  // A marker, so that an Id<Order> can't be passed as an Id<Customer>.

// 69 years of milliseconds from the start of 2027, 1,024 workers, and 4,096 keys in each tick.
const epoch = Moment.from_seconds(1_798_761_600)
const layout = Layout.new(epoch, time_bits: 41, worker_bits: 10, counter_bits: 12)

// `greatest` is the greatest key that this worker has ever saved, or none if it has saved none.
fn start(worker: Int, greatest: Id<Order>?) -> Generator<Order> {
  match greatest {
    some(last) => Generator.resume(layout, worker, last)
    none => Generator.new(layout, worker)
  }
}

fn main() {
  var orders = start(worker: 7, greatest: none)
  first = orders.issue(Clock.now())
  second = orders.issue(Clock.now() - 1h)  // The clock steps back.

  orders = start(worker: 7, greatest: second)  // The worker restarts.
  third = orders.issue(Clock.now())
  Console.print("{first} < {second} < {third}")
}
