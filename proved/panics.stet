// No public call panics, whatever its arguments are.

part of proved

// A module's `must not panic` lets a call demand more of its caller, by a `require` or a narrower
// type, and the caller would then panic. So this makes each call with any arguments at all.
pub fn no_call_panics(
  layout: Layout,
  edit generator: Generator<Order>,
  edit sensor: ReservingGenerator<Order>,
  id: Id<Order>,
  numbers: (Int, Int, Int),
  bits: u64,
  field: Field,
  moment: Moment,
  duration: Duration,
  span: Duration,
  text: Str,
) {
  (a, b, c) = numbers
  _ = Layout.new(moment, a, b, c, duration) catch _ {}
  _ = layout.pack<Order>(Parts { tick: a, worker: b, counter: c }) catch _ {}
  _ = (layout.unpack(id), layout.time_of(id), layout.largest(field))
  _ = (layout.tick_at(moment), layout.start_of(a))
  _ = (Id<Order>.from_bits(bits), Id<Order>.parse(text), id.text())

  // The one thing that a caller has to rule out is a negative max_lead.
  max_lead: Lead? = if duration >= 0s { duration } else { none }
  _ = Generator<Order>.new(layout, a, max_lead) catch _ {}
  _ = Generator<Order>.resume(layout, a, id, max_lead) catch _ {}
  _ = generator.next(moment) catch _ {}
  _ = generator.issue(moment) catch _ {}

  _ = ReservingGenerator<Order>.new(layout, a, span, max_lead) catch _ {}
  _ = ReservingGenerator<Order>.resume(layout, a, id, span, max_lead) catch _ {}
  _ = sensor.mark_to_save(moment) catch _ {}
  _ = sensor.next(moment) catch _ {}
  _ = sensor.issue(moment) catch _ {}
  sensor.confirm(id) catch _ {}
  _ = sensor.close()
}
