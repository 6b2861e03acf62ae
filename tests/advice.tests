// Follows README.md's advice on retry loops, SQL and workers of two kinds, in the usual layout.
import sql
import tickid { Id, Layout, Parts, ReservingGenerator }

type Order {}
type Customer {}

const epoch = Moment.from_seconds(1_798_761_600)
const layout = Layout.new(epoch, time_bits: 41, worker_bits: 10, counter_bits: 12)

test "a retry succeeds at the same clock reading, where one that's past the span is refused again" {
  var orders = ReservingGenerator<Order>.new(layout, worker: 7, span: 0s)
  expect orders.issue(epoch + 5s) fails :unreserved(mark) and mark.text() == "000000KH00ZZZ"
  orders.confirm(try Id<Order>.parse("000000KH00ZZZ"))
  expect orders.issue(epoch + 5.001s) fails :unreserved(next) and next.text() == "000000KH40ZZZ"
  expect orders.issue(epoch + 5s).text() == "000000KH00W00"
}

test "every identifier of a 63-bit layout fits in a signed column" {
  greatest = layout.pack<Order>(Parts { tick: layout.largest(:time), worker: 1023, counter: 4095 })
  expect greatest.text() == "7ZZZZZZZZZZZZ" and Int(greatest.bits) == 9_223_372_036_854_775_807
}

test "SQL is given an identifier as its text, so a signed column needs its number" {
  id = try Id<Order>.parse("0000000000123")
  statement: Sql = "insert into orders values ({id}, {Int(id.bits)})"
  expect statement.values() is [:text("0000000000123"), :int(1091)]
}

data NoCustomerKey { reason: Text }

// test/misuse.sh shows that this doesn't compile without its `catch`.
fn issue_both(
  edit orders: ReservingGenerator<Order>,
  edit customers: ReservingGenerator<Customer>,
) -> (Id<Order>, Id<Customer>) {
  customer = customers.issue(epoch) catch refusal { fail NoCustomerKey { reason: "{refusal}" } }
  (orders.issue(epoch), customer)
}

test "a function can issue two kinds, if it converts the refusals of one" {
  var orders = ReservingGenerator<Order>.new(layout, worker: 7, span: 1h)
  var customers = ReservingGenerator<Customer>.new(layout, worker: 7, span: 1h)
  expect issue_both(edit orders, edit customers) fails NoCustomerKey { .. }
  customers.confirm(customers.mark_to_save(epoch))
  expect issue_both(edit orders, edit customers) fails :unreserved(_)
  orders.confirm(orders.mark_to_save(epoch))
  expect issue_both(edit orders, edit customers) succeeds
}
