// Its claims would hold if it never issued anything.
test "the run that's proved does issue, before and after a crash" {
  epoch = Moment.epoch()
  layout = Layout.new(epoch, 8, 2, 2, tick_length: 1s)
  var events = List<Event>()
  for mark in [Id<Order>.from_bits(247), Id<Order>.from_bits(263)] {
    events.extend([:start(10s, none), :save(mark), :confirm(mark), :issue(epoch + 5s)])
  }

  expect issue_through_crashes(layout, 1, none, events).map(id => id.bits) == [84, 260]
}
