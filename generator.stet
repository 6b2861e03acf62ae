// One worker's source of identifiers.

must not panic

import ./id { Id }
import ./layout { Layout, OutOfRange, Parts }

// How far ahead of the clock a borrowed tick may start. At 0s, a generator never borrows.
pub type Lead = Duration where it >= 0s

// All that a generator remembers is what its last identifier held. It's a plain value, so a copy
// would issue the same identifiers again. Keep just one for each worker and kind.
pub type Generator<Kind> {
  pub readonly layout: Layout,
  pub readonly worker: Int,
  pub readonly max_lead: Lead?,
  pub readonly last: Parts?,
}
  claim 0 <= @worker < @layout.capacity(:worker)
  claim if @last is some(last) { @layout.fits(last) and last.worker == @worker }

  // No method, even one that's added later, makes it another worker or lets it forget its place.
  claim every method {
    @layout == old @layout
      and @worker == old @worker
      and if old @last is some(before) { @last is some(after) and before <= after }
  }

Generator is Equal

// Why a generator couldn't issue an identifier.
pub type Refusal =
  | before_epoch  // The clock is before the epoch, and there's no last tick to carry on from.
  | out_of_time  // The clock's tick, or the one to borrow, is past the end of the layout's time.
  | too_far_ahead(retry_at: Moment)  // The counter is full, and to borrow would exceed max_lead.

Refusal is Shown {
  fn text(self) -> Text {
    match self {
      :before_epoch => "the clock is before the layout's epoch"
      :out_of_time => "the time is too late for the layout's time field"
      :too_far_ahead(retry_at) =>
        "the counter is full, and max_lead allows no borrowing until {retry_at}"
    }
  }
}

// Why a worker can't resume from an identifier or a mark, or confirm one. Going by it could repeat
// the worker's real identifiers.
pub type BadResume =
  | outside_layout     // It has more bits than the layout.
  | other_worker(Int)  // It belongs to the worker with this number.

BadResume is Shown {
  fn text(self) -> Text {
    match self {
      :outside_layout => "the identifier or mark has more bits than the layout"
      :other_worker(worker) => "the identifier or mark belongs to worker {worker}"
    }
  }
}

// Starts a worker that has never issued an identifier of this kind. After a restart, use `resume`.
pub fn Generator.new(layout: Layout, worker: Int, max_lead: Lead? = none) -> Generator<Kind>
    fails OutOfRange {
  claim succeeds == (0 <= worker < layout.capacity(:worker))
  claim if succeeds { result == Generator { layout, worker, max_lead, last: none } }
  claim if fails error {
    error.field == :worker and error.value == worker and layout.is_out_of_range(error)
  }

  layout.check(:worker, worker)
  Generator { layout, worker, max_lead, last: none }
}

// Starts a worker again, from the last identifier of this kind that it issued. Among saved ones,
// that's the greatest, which may not be the one that was saved last.
pub fn Generator.resume(
  layout: Layout,
  worker: Int,
  last: Id<Kind>,
  max_lead: Lead? = none,
) -> Generator<Kind> fails BadResume {
  claim succeeds == (layout.unpack(last) is some(parts) and parts.worker == worker)
  claim if succeeds {
    result == Generator { layout, worker, max_lead, last: layout.unpack(last) }
  }

  claim (fails :outside_layout) == (layout.unpack(last) is none)
  claim (fails :other_worker(_)) == (layout.unpack(last) is some(parts) and parts.worker != worker)
  claim if fails :other_worker(other) {
    layout.unpack(last) is some(parts) and parts.worker == other
  }

  parts = layout.unpack(last) else fail :outside_layout
  if parts.worker != worker { fail :other_worker(parts.worker) }
  Generator { layout, worker, max_lead, last: parts }
}

// Returns an identifier, and the generator to use for the next one. If the clock has stepped back,
// it carries on from its last tick, and if that tick's counter is full, it borrows the next tick.
pub fn Generator.next(self, now: Moment) -> (Id<Kind>, Generator<Kind>) fails Refusal {
  claim if succeeds {
    result.1 == Generator { ..self, last: @layout.unpack(result.0) }
  }

  // The identifier is the least that would do, so its time runs no further ahead than it has to.
  claim if succeeds {
    @layout.unpack(result.0) is some(parts) and @would_do(parts, now) and every other: Parts {
      if @would_do(other, now) { parts <= other }
    }
  }

  // This names no refusal, so it also covers one that's added later.
  claim fails
    == ((@last is none and now < @layout.epoch)
      or (every parts: Parts { not @would_do(parts, now) })
      or (@must_borrow(now) and @may_not_borrow(now)))

  claim (fails :before_epoch) == (@last is none and now < @layout.epoch)
  claim (fails :out_of_time)
    == (@layout.tick_at(now) >= @layout.capacity(:time)
      or (@must_borrow(now)
        and @last is some(last)
        and (last.tick + 1 >= @layout.capacity(:time)
          or (@max_lead is not none and @layout.start_of(last.tick + 1) is none))))

  // The limit is kept, and refuses nothing but a borrow that would exceed it.
  claim if succeeds and @max_lead is some(lead) and result.1.last is some(parts) {
    @layout.start_micros(parts.tick) <= now.micros() + lead.micros()
      or (@last is some(last) and parts.tick == last.tick)
  }

  claim if fails :too_far_ahead(retry_at) {
    @must_borrow(now)
      and now < retry_at
      and @max_lead is some(lead)
      and @last is some(last)
      and retry_at.micros() + lead.micros() == @layout.start_micros(last.tick + 1)
  }

  parts = @next_parts(now)

  // The worker and the counter always fit, so only the tick can be too wide.
  id = @layout.pack<Kind>(parts) catch _ { fail :out_of_time }
  (id, Generator { ..self, last: parts })
}

// Does what `next` does, but replaces this generator, so that the old one can't be used by mistake.
pub fn Generator.issue(edit self, now: Moment) -> Id<Kind> fails Refusal {
  claim if succeeds { (old self).next(now) == (result, self) }
  claim if fails refusal { self == old self and (old self).next(now) fails refusal }

  (id, next) = @next(now)
  self = next
  id
}

// Returns this generator with no max_lead. A reserving worker works out its mark from this, so that
// it can save one ahead of time even while the limit makes it wait.
internal fn Generator.without_limit(self) -> Generator<Kind> {
  claim result.max_lead is none
  claim result.layout == @layout and result.worker == @worker and result.last == @last

  Generator { ..self, max_lead: none }
}

// If the tick is the clock's, it may be too wide to pack.
internal fn Generator.next_parts(self, now: Moment) -> Parts fails Refusal {
  clock_tick = @layout.tick_at(now)
  if @last is some(last) and clock_tick <= last.tick {
    if last.counter < @layout.largest(:counter) {
      return Parts { ..last, counter: last.counter + 1 }
    }

    return Parts { ..last, tick: @borrow_after(last.tick, now), counter: 0 }
  }

  if clock_tick < 0 { fail :before_epoch }
  Parts { tick: clock_tick, worker: @worker, counter: 0 }
}

// Returns the tick that follows a full one, if the generator may use it yet.
fn Generator.borrow_after(self, full_tick: Int, now: Moment) -> Int fails Refusal {
  if full_tick >= @layout.largest(:time) { fail :out_of_time }
  tick = full_tick + 1
  max_lead = @max_lead else return tick

  // No clock ever reaches a tick that a Moment can't hold, so there's no time to retry at.
  start = @layout.start_of(tick) else fail :out_of_time
  if start - now > max_lead { fail :too_far_ahead(start - max_lead) }
  tick
}

// Whether the last tick's counter is full, and the clock hasn't passed that tick.
pub spec fn Generator.must_borrow(self, now: Moment) -> Bool {
  @last is some(last)
    and last.counter == @layout.capacity(:counter) - 1
    and @layout.tick_at(now) <= last.tick
}

// Whether there's a max_lead, and the next tick starts later than it allows or than any Moment.
pub spec fn Generator.may_not_borrow(self, now: Moment) -> Bool {
  @max_lead is some(lead)
    and @last is some(last)
    and @layout.start_micros(last.tick + 1) > min(now.micros() + lead.micros(), 1 << 59)
}

// Whether an identifier is this worker's, comes after its last, and isn't dated before the clock.
pub spec fn Generator.would_do(self, parts: Parts, now: Moment) -> Bool {
  @layout.fits(parts)
    and parts.worker == @worker
    and parts.tick >= @layout.tick_at(now)
    and if @last is some(last) { last < parts }
}
