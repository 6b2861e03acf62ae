// A worker that saves a mark now and then, in place of each identifier.

must not panic

import ./generator { BadResume, Generator, Lead, Refusal }
import ./id { Id }
import ./layout { Layout, OutOfRange, Parts }

// Issues what a Generator would, but only up to a mark that its user has saved and confirmed. Like
// a Generator, it's a plain value, so keep just one for each worker and kind.
pub type ReservingGenerator<Kind> {
  // Users can't read this, since they could then issue from it with nothing reserved.
  internal readonly plain: Generator<Kind>,
  pub readonly span: Duration,
  pub readonly confirmed: Id<Kind>?,
}

ReservingGenerator is Equal

pub data NegativeSpan { span: Duration }

NegativeSpan is Shown {
  fn text(self) -> Text { "a span has to be 0s or more, not {@span}" }
}

// The next identifier isn't reserved. Save this mark, confirm it, and try again. It's a type of its
// own, since another case in Refusal would break the programs that match each one. It isn't a
// record, since an importer's pattern can't name one through a generic alias.
pub type Unreserved<Kind> = | unreserved(mark: Id<Kind>)

Unreserved<Kind> is Shown {
  fn text(self) -> Text {
    :unreserved(mark) = self
    "the mark {mark} has to be saved and confirmed first"
  }
}

// Starts a worker that has never issued an identifier of this kind. Each of its marks will reach
// `span` ahead of the clock.
pub fn ReservingGenerator.new(
  layout: Layout,
  worker: Int,
  span: Duration,
  max_lead: Lead? = none,
) -> ReservingGenerator<Kind> fails OutOfRange | NegativeSpan {
  start(Generator<Kind>.new(layout, worker, max_lead), span)
}

// Starts a worker again from its greatest saved mark, or a plain worker from its last identifier.
// All that the mark reserved may have been issued, so the worker carries on above it.
pub fn ReservingGenerator.resume(
  layout: Layout,
  worker: Int,
  last: Id<Kind>,
  span: Duration,
  max_lead: Lead? = none,
) -> ReservingGenerator<Kind> fails BadResume | NegativeSpan {
  start(Generator.resume(layout, worker, last, max_lead), span)
}

fn start<Kind>(plain: Generator<Kind>, span: Duration) -> ReservingGenerator<Kind>
    fails NegativeSpan {
  if span < 0s { fail NegativeSpan { span } }
  ReservingGenerator { plain, span, confirmed: none }
}

// Returns the identifier that a Generator would, if it's reserved, and the generator to use next.
pub fn ReservingGenerator.next(self, now: Moment) -> (Id<Kind>, ReservingGenerator<Kind>)
    fails Refusal | Unreserved<Kind> {
  (id, plain) = @plain.next(now)
  if not @has_reserved(id) { fail :unreserved(@mark_to_save(now)) }
  (id, ReservingGenerator { ..self, plain })
}

// Does what `next` does, but replaces this generator, so that the old one can't be used by mistake.
pub fn ReservingGenerator.issue(edit self, now: Moment) -> Id<Kind>
    fails Refusal | Unreserved<Kind> {
  (id, next) = @next(now)
  self = next
  id
}

// Returns the mark to save at this clock reading, so that it can be saved before it's needed. This
// ignores max_lead, so it never fails with :too_far_ahead.
pub fn ReservingGenerator.mark_to_save(self, now: Moment) -> Id<Kind> fails Refusal {
  layout = @plain.layout
  end_of_span = min(layout.tick_after(now, @span), layout.largest(:time))
  var tick = max(@plain.next_tick_without_limit(now), end_of_span)
  if @confirmed is some(mark) and layout.unpack(mark) is some(parts) {
    tick = max(tick, parts.tick)
  }

  // The worker and the counter always fit, so only the tick can be too wide.
  layout.pack<Kind>(Parts {
    tick,
    worker: @plain.worker,
    counter: layout.largest(:counter),
  }) catch _ {
    fail :out_of_time
  }
}

// Tells the worker that a mark has been saved. Saves can finish in any order, so a mark that's no
// greater than the confirmed one changes nothing.
pub fn ReservingGenerator.confirm(edit self, mark: Id<Kind>) fails BadResume {
  // A mark is only any use if the worker could resume from it.
  _ = Generator.resume(@plain.layout, @plain.worker, mark)
  if not @has_reserved(mark) { @confirmed = mark }
}

fn ReservingGenerator.has_reserved(self, id: Id<Kind>) -> Bool {
  @confirmed is some(mark) and id <= mark
}
