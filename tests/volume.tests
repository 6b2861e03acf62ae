// The usual layout at its real size, where a counter takes 4,096 identifiers to fill.
import tickid { Generator, Id, Layout, Parts, ReservingGenerator }
import ./helpers { start_reserving }

type Order {}

const epoch = Moment.from_seconds(1_798_761_600)
const layout = Layout.new(epoch, time_bits: 41, worker_bits: 10, counter_bits: 12)

test "a million identifiers in one millisecond run 244 ms ahead" {
  var orders = Generator<Order>.new(layout, worker: 1023)
  var last = orders.issue(epoch)
  for _ in 1..1_000_000 {
    id = orders.issue(epoch)
    expect last < id
    last = id
  }

  expect layout.unpack(last) == Parts { tick: 244, worker: 1023, counter: 575 }
  expect layout.time_of(last) == epoch + 244ms
}

test "all 1,024 workers issue at the same moment without colliding" {
  var seen = Set<Id<Order>>()
  for worker in 0..1024 {
    var orders = Generator<Order>.new(layout, worker)
    for _ in 0..50 { seen.add(orders.issue(epoch)) }
  }

  expect seen.size == 1024 * 50
}

// Issues an identifier, and saves and confirms a mark only if it's refused.
fn issue_saving(
  edit sensor: ReservingGenerator<Order>,
  edit saved: List<Id<Order>>,
  now: Moment,
) -> Id<Order> {
  sensor.issue(now) catch :unreserved(mark) {
    saved.push(mark)
    sensor.confirm(mark)
    sensor.issue(now)
  }
}

test "a sensor that reserves an hour at a time saves 24 marks in a day" {
  var sensor = ReservingGenerator<Order>.new(layout, worker: 7, span: 1h)
  var plain = Generator<Order>.new(layout, worker: 7), saved = List<Id<Order>>()
  for second in 0..86_400 {
    now = epoch + second * 1s
    id = issue_saving(edit sensor, edit saved, now)
    expect id == plain.issue(now)
  }

  expect saved.size == 24
}

test "a sensor that crashes every second doesn't build up a lead" {
  var saved = List<Id<Order>>(), issued = List<Id<Order>>()
  for second in 0..1000 {
    var sensor = start_reserving(layout, worker: 7, saved: saved.max(), span: 60s)
    now = epoch + second * 1s
    id = issue_saving(edit sensor, edit saved, now)
    expect layout.time_of(id) == if second == 0 { epoch } else { now + 59.001s }
    if issued.last() is some(last) { expect last < id }
    issued.push(id)
  }

  expect saved.size == 1000
}

// Labels a reading at each second of a day with three restarts, and returns how late each is dated.
fn leads_through_restarts(are_planned: Bool) -> List<Duration> {
  var sensor = ReservingGenerator<Order>.new(layout, worker: 7, span: 1h)
  var saved = List<Id<Order>>(), leads = List<Duration>()
  for second in 0..86_400 {
    if second is 21_610 | 43_215 | 64_830 {
      if are_planned { saved = [sensor.close() else panic("it has issued")] }
      last = saved.max() else panic("it has saved a mark")
      sensor = ReservingGenerator.resume(layout, worker: 7, last: last, span: 1h)
    }

    now = epoch + second * 1s
    id = issue_saving(edit sensor, edit saved, now)
    leads.push((layout.time_of(id) else panic("it's the layout's")) - now)
  }

  leads
}

test "a sensor dates each reading of a day exactly, if its restarts are planned" {
  expect leads_through_restarts(are_planned: true).count(lead => lead == 0s) == 86_400
  expect leads_through_restarts(are_planned: false).count(lead => lead > 1s) == 7187
}
