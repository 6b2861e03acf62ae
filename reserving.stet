// A worker that saves a mark now and then, in place of each identifier.

must not panic

import ./generator { BadResume, Generator, Lead, Refusal }
import ./id { Id }
import ./layout { Layout, OutOfRange, Parts }

// Issues what a Generator would, but only up to a mark that its user has saved and confirmed. Like
// a Generator, it's a plain value, so keep just one for each worker and kind.
pub type ReservingGenerator<Kind> {
  // Users can't read this, since they could then issue from it with nothing reserved.
  internal readonly plain: Generator<Kind>,
  pub readonly span: Duration,
  pub readonly confirmed: Id<Kind>?,
}

ReservingGenerator is Equal

pub data NegativeSpan { span: Duration }

NegativeSpan is Shown {
  fn text(self) -> Text { "a span has to be 0s or more, not {@span}" }
}

// Starts a worker that has never issued an identifier of this kind. Each of its marks will reach
// `span` ahead of the clock.
pub fn ReservingGenerator.new(
  layout: Layout,
  worker: Int,
  span: Duration,
  max_lead: Lead? = none,
) -> ReservingGenerator<Kind> fails OutOfRange | NegativeSpan {
  start(Generator<Kind>.new(layout, worker, max_lead), span)
}

// Starts a worker again from its greatest saved mark, or a plain worker from its last identifier.
// All that the mark reserved may have been issued, so the worker carries on above it.
pub fn ReservingGenerator.resume(
  layout: Layout,
  worker: Int,
  last: Id<Kind>,
  span: Duration,
  max_lead: Lead? = none,
) -> ReservingGenerator<Kind> fails BadResume | NegativeSpan {
  start(Generator.resume(layout, worker, last, max_lead), span)
}

fn start<Kind>(plain: Generator<Kind>, span: Duration) -> ReservingGenerator<Kind>
    fails NegativeSpan {
  if span < 0s { fail NegativeSpan { span } }
  ReservingGenerator { plain, span, confirmed: none }
}

// Returns the mark to save at this clock reading, so that it can be saved before it's needed. This
// ignores max_lead, so it never fails with :too_far_ahead.
pub fn ReservingGenerator.mark_to_save(self, now: Moment) -> Id<Kind> fails Refusal {
  layout = @plain.layout
  end_of_span = min(layout.tick_after(now, @span), layout.largest(:time))
  var tick = max(@plain.next_tick_without_limit(now), end_of_span)
  if @confirmed is some(mark) and layout.unpack(mark) is some(parts) {
    tick = max(tick, parts.tick)
  }

  // The worker and the counter always fit, so only the tick can be too wide.
  layout.pack<Kind>(Parts {
    tick,
    worker: @plain.worker,
    counter: layout.largest(:counter),
  }) catch _ {
    fail :out_of_time
  }
}

// Tells the worker that a mark has been saved. Saves can finish in any order, so a mark that's no
// greater than the confirmed one changes nothing.
pub fn ReservingGenerator.confirm(edit self, mark: Id<Kind>) fails BadResume {
  // A mark is only any use if the worker could resume from it.
  _ = Generator.resume(@plain.layout, @plain.worker, mark)
  if not @has_reserved(mark) { @confirmed = mark }
}

fn ReservingGenerator.has_reserved(self, id: Id<Kind>) -> Bool {
  @confirmed is some(mark) and id <= mark
}
