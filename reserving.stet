// A worker that saves a mark now and then, in place of each identifier.

must not panic

import ./generator { BadResume, Generator, Lead, Refusal }
import ./id { Id }
import ./layout { Layout, OutOfRange, Parts }

// Issues what a Generator would, but only up to a mark that its user has saved and confirmed. Like
// a Generator, it's a plain value, so keep just one for each worker and kind.
pub type ReservingGenerator<Kind> {
  // Users can't read this, since they could then issue from it with nothing reserved.
  internal readonly plain: Generator<Kind>,
  pub readonly span: Duration,
  pub readonly confirmed: Id<Kind>?,
  pub readonly is_closed: Bool,
}
  claim @span >= 0s
  claim if @confirmed is some(mark) {
    @plain.layout.unpack(mark) is some(parts) and parts.worker == @plain.worker
  }

  // No method, even one that's added later, lowers the confirmed mark or moves the worker past it.
  claim every method {
    if old @confirmed is some(before) { @confirmed is some(after) and before <= after }
  }

  claim every method {
    @plain.last == old @plain.last
      or (@plain.last is some(last)
        and @confirmed is some(mark)
        and @plain.layout.number(last) <= mark.bits)
  }

  // Nor does one make it another worker, or let it forget its place.
  claim every method {
    @plain.layout == old @plain.layout
      and @plain.worker == old @plain.worker
      and if old @plain.last is some(before) { @plain.last is some(after) and before <= after }
  }

  // A closing mark never goes stale, since no method reopens a closed worker or moves it on.
  claim every method {
    if old @is_closed { @is_closed and @plain == old @plain }
  }

ReservingGenerator is Equal

pub data NegativeSpan { span: Duration }

NegativeSpan is Shown {
  fn text(self) -> Text { "a span has to be 0s or more, not {@span}" }
}

// Why a reserving worker couldn't issue an identifier. The first three are a plain worker's
// refusals. A plain worker can't have the last two, since it has no marks and is never closed.
pub type ReservingRefusal<Kind> =
  | before_epoch
  | out_of_time
  | too_far_ahead(retry_at: Moment)
  | unreserved(mark: Id<Kind>)  // Save this mark, confirm it, and try again.
  | closed                      // It's being shut down, and will never issue again.

ReservingRefusal<Kind> is Shown {
  fn text(self) -> Text {
    match self {
      :before_epoch => Refusal.before_epoch.text()
      :out_of_time => Refusal.out_of_time.text()
      :too_far_ahead(retry_at) => Refusal.too_far_ahead(retry_at).text()
      :unreserved(mark) => "the mark {mark} has to be saved and confirmed first"
      :closed => "the worker is closed"
    }
  }
}

fn same_refusal<Kind>(refusal: Refusal) -> ReservingRefusal<Kind> {
  match refusal {
    :before_epoch => :before_epoch
    :out_of_time => :out_of_time
    :too_far_ahead(retry_at) => :too_far_ahead(retry_at)
  }
}

// Starts a worker that has never issued an identifier of this kind. Each of its marks will reach
// `span` ahead of the clock.
pub fn ReservingGenerator.new(
  layout: Layout,
  worker: Int,
  span: Duration,
  max_lead: Lead? = none,
) -> ReservingGenerator<Kind> fails OutOfRange | NegativeSpan {
  claim succeeds == (Generator<Kind>.new(layout, worker, max_lead) succeeds and span >= 0s)
  claim if succeeds {
    result.plain == Generator<Kind>.new(layout, worker, max_lead)
      and result.span == span
      and result.confirmed is none
      and not result.is_closed
  }

  claim if Generator<Kind>.new(layout, worker, max_lead) fails expected {
    fails OutOfRange(error) and error == expected
  } else if span < 0s {
    fails NegativeSpan(error) and error.span == span
  }

  start(Generator<Kind>.new(layout, worker, max_lead), span)
}

// Starts a worker again from its greatest saved mark, or a plain worker from its last identifier.
// All that the mark reserved may have been issued, so the worker carries on above it.
pub fn ReservingGenerator.resume(
  layout: Layout,
  worker: Int,
  last: Id<Kind>,
  span: Duration,
  max_lead: Lead? = none,
) -> ReservingGenerator<Kind> fails BadResume | NegativeSpan {
  claim succeeds == (Generator.resume(layout, worker, last, max_lead) succeeds and span >= 0s)
  claim if succeeds {
    result.plain == Generator.resume(layout, worker, last, max_lead)
      and result.span == span
      and result.confirmed is none
      and not result.is_closed
  }

  claim if Generator.resume(layout, worker, last, max_lead) fails expected {
    fails BadResume(error) and error == expected
  } else if span < 0s {
    fails NegativeSpan(error) and error.span == span
  }

  start(Generator.resume(layout, worker, last, max_lead), span)
}

fn start<Kind>(plain: Generator<Kind>, span: Duration) -> ReservingGenerator<Kind>
    fails NegativeSpan {
  if span < 0s { fail NegativeSpan { span } }
  ReservingGenerator { plain, span, confirmed: none, is_closed: false }
}

// Returns the identifier that a Generator would, if it's reserved, and the generator to use next.
pub fn ReservingGenerator.next(self, now: Moment) -> (Id<Kind>, ReservingGenerator<Kind>)
    fails ReservingRefusal<Kind> {
  claim succeeds
    == (not @is_closed
      and @plain.next(now) returns issued
      and @confirmed is some(mark)
      and issued.0 <= mark)
  claim if succeeds {
    @plain.next(now) == (result.0, result.1.plain)
      and result.1.span == @span
      and result.1.confirmed == @confirmed
      and not result.1.is_closed
  }

  claim if @is_closed { fails :closed }

  // Whatever reason it gives is true.
  claim if fails refusal {
    match refusal {
      :before_epoch => @plain.next(now) fails :before_epoch
      :out_of_time => @plain.next(now) fails :out_of_time
      :too_far_ahead(retry_at) => @plain.next(now) fails :too_far_ahead(retry_at)
      :unreserved(mark) => @plain.next(now) succeeds and mark == @mark_to_save(now)
      :closed => @is_closed
    }
  }

  if @is_closed { fail :closed }
  (id, plain) = @plain.next(now) catch refusal { fail same_refusal<Kind>(refusal) }
  if not @has_reserved(id) {
    // This can't be refused, since asking fails only when there's no next identifier.
    mark = @mark_to_save(now) catch refusal { fail same_refusal<Kind>(refusal) }
    fail :unreserved(mark)
  }

  (id, ReservingGenerator { ..self, plain })
}

// Does what `next` does, but replaces this generator, so that the old one can't be used by mistake.
pub fn ReservingGenerator.issue(edit self, now: Moment) -> Id<Kind> fails ReservingRefusal<Kind> {
  claim if succeeds { (old self).next(now) == (result, self) }
  claim if fails refusal { self == old self and (old self).next(now) fails refusal }

  (id, next) = @next(now)
  self = next
  id
}

// Returns the mark to save at this clock reading, so that it can be saved before it's needed. This
// ignores max_lead, so it never fails with :too_far_ahead.
pub fn ReservingGenerator.mark_to_save(self, now: Moment) -> Id<Kind> fails Refusal {
  claim succeeds == (@plain.without_limit().next(now) succeeds)
  claim if fails refusal {
    refusal is :before_epoch | :out_of_time and @plain.without_limit().next(now) fails refusal
  }

  // Its tick is the earliest that would do.
  claim if succeeds {
    @plain.layout.unpack(result) is some(parts)
      and parts.worker == @plain.worker
      and parts.counter == @plain.layout.capacity(:counter) - 1
      and @is_late_enough(parts.tick, now)
      and not @is_late_enough(parts.tick - 1, now)
  }

  layout = @plain.layout
  end_of_span = min(layout.tick_after(now, @span), layout.largest(:time))
  var tick = max(@plain.without_limit().next_parts(now).tick, end_of_span)
  if @confirmed is some(mark) and layout.unpack(mark) is some(parts) {
    tick = max(tick, parts.tick)
  }

  // The worker and the counter always fit, so only the tick can be too wide.
  full = Parts { tick, worker: @plain.worker, counter: layout.largest(:counter) }
  layout.pack<Kind>(full) catch _ { fail :out_of_time }
}

// Tells the worker that a mark has been saved. Saves can finish in any order, so a mark that's no
// greater than the confirmed one changes nothing.
pub fn ReservingGenerator.confirm(edit self, mark: Id<Kind>) fails BadResume {
  claim succeeds == (Generator.resume(@plain.layout, @plain.worker, mark) succeeds)
  claim if fails problem {
    self == old self and Generator.resume(@plain.layout, @plain.worker, mark) fails problem
  }

  claim if succeeds { @confirmed == max(mark, old @confirmed else mark) }
  claim @plain == old @plain and @span == old @span and @is_closed == old @is_closed

  // A mark is only any use if the worker could resume from it.
  _ = Generator.resume(@plain.layout, @plain.worker, mark)
  if not @has_reserved(mark) { @confirmed = mark }
}

// Tells the worker that it's about to be shut down, and returns its closing mark: the last
// identifier that it issued or resumed from. Save that in place of the saved mark, or if it's none,
// save that there's none. The worker never issues again, since resuming would repeat what it did.
pub fn ReservingGenerator.close(edit self) -> Id<Kind>? fails nothing {
  claim (result is none) == (@plain.last is none)
  claim if result is some(mark) { @plain.layout.unpack(mark) == @plain.last }
  claim self == ReservingGenerator { ..old self, is_closed: true }

  @is_closed = true
  Id.from_bits(@plain.layout.bits_of(try @plain.last))
}

fn ReservingGenerator.has_reserved(self, id: Id<Kind>) -> Bool {
  @confirmed is some(mark) and id <= mark
}

// Whether a tick is no earlier than the next identifier's or the confirmed mark's, and either ends
// after the clock plus the span or is the layout's last.
spec fn ReservingGenerator.is_late_enough(self, tick: Int, now: Moment) -> Bool {
  layout = @plain.layout
  @plain.without_limit().next(now) returns issued
    and layout.unpack(issued.0) is some(next)
    and next.tick <= tick
    and (if @confirmed is some(mark) { layout.unpack(mark) is some(parts) and parts.tick <= tick })
    and (now.micros() + @span.micros() < layout.start_micros(tick + 1)
      or tick == layout.capacity(:time) - 1)
}
