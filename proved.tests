// Its claims would hold if it never issued anything.
test "the run that's proved does issue, before and after a crash" {
  epoch = Moment.epoch()
  layout = Layout.new(epoch, 8, 2, 2, tick_length: 1s)
  var events = List<Event>()
  for mark in [Id<Order>.from_bits(247), Id<Order>.from_bits(263)] {
    events.extend([:start(10s, none), :save(mark), :confirm(mark), :issue(epoch + 5s)])
  }

  expect issue_through_restarts(layout, 1, none, events).map(id => id.bits) == [84, 260]
}

test "the run that's proved resumes from a closing mark only if it was saved" {
  epoch = Moment.epoch()
  layout = Layout.new(epoch, 8, 2, 2, tick_length: 1s)
  mark = Id<Order>.from_bits(263)
  life: List<Event> = [:start(10s, none), :save(mark), :confirm(mark), :issue(epoch + 5s), :close]
  saving: List<Event> = [:save_closing_mark]
  expect issue_through_restarts(layout, 1, none, life + saving + life).map(id => id.bits)
    == [84, 85]
  expect issue_through_restarts(layout, 1, none, life + life).map(id => id.bits) == [84]
}
