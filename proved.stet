// The package's rules that compare several calls. Each subject has a part in proved/, and this file
// has what they share. Users can't import it.

must not panic

import ./base32
import ./tickid { Field, Generator, Id, Layout, Lead, Parts, ReservingGenerator }

part proved/packing, proved/issuing, proved/times, proved/text, proved/panics
part proved/marks, proved/restarts, proved/closing, proved/wild_marks

pub type Order {}

// Starts a worker from its saved mark, or as new if it has none. Returns none if that's refused.
fn restart(
  layout: Layout,
  worker: Int,
  saved: Id<Order>?,
  span: Duration,
  max_lead: Lead?,
) -> ReservingGenerator<Order>? {
  match saved {
    some(mark) => ReservingGenerator.resume(layout, worker, mark, span, max_lead)
    none => ReservingGenerator<Order>.new(layout, worker, span, max_lead)
  } catch _ {
    return none
  }
}

// Whether the worker has issued or resumed from this identifier, or a greater one.
spec fn has_passed(sensor: ReservingGenerator<Order>, id: Id<Order>) -> Bool {
  sensor.plain.last is some(last) and id.bits <= sensor.plain.layout.number(last)
}
