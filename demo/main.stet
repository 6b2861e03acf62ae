// A shop with two shards gives keys to its orders, through a burst, a clock step and a restart.
// The clock's readings are made up, so that it prints the same each time. A real worker would pass
// Clock.now().
import tickid { Generator, Id, Layout }

type Order {}
type Customer {}

const start_of_2027 = Moment.from_seconds(1_798_761_600)

// The counter has only 2 bits, so that a short burst fills it.
const layout = Layout.new(start_of_2027, time_bits: 41, worker_bits: 10, counter_bits: 2)

fn show(event: Str, order: Id<Order>) {
  parts = layout.unpack(order) else panic("every order has the shop's layout")
  time = layout.start_of(parts.tick) else panic("the shop's layout ends within a century")
  Console.print("{order}  {time}  shard {parts.worker}  counter {parts.counter}  {event}")
}

// Swapping these two arguments doesn't compile.
fn ship(order: Id<Order>, customer: Id<Customer>) {
  Console.print("Shipping order {order} to customer {customer}")
}

fn main() {
  noon = start_of_2027 + 12h
  var east = Generator<Order>.new(layout, worker: 1)
  var west = Generator<Order>.new(layout, worker: 2)

  show("two shards in one millisecond", west.issue(noon))
  for _ in 0..4 { show("a burst", east.issue(noon)) }
  show("the counter was full, so it borrowed a tick", east.issue(noon))

  last = east.issue(noon - 1h)
  show("the clock stepped back an hour", last)

  // The shard saved its last key with the order, and reads it back when it restarts.
  saved = Id<Order>.parse(last.text()) else panic("a key's text reads back")
  east = Generator.resume(layout, worker: 1, last: saved)
  show("a restart, with the clock still behind", east.issue(noon - 59m))

  order = east.issue(noon + 1s)
  show("the clock caught up", order)

  var customers = Generator<Customer>.new(layout, worker: 1)
  ship(order, customers.issue(noon + 2s))
}
