// One worker's source of identifiers.

must not panic

import ./id { Id }
import ./layout { Layout, OutOfRange, Parts }

// All that a generator remembers is what its last identifier held. It's a plain value, so a copy
// would issue the same identifiers again. Keep just one for each worker and kind.
pub type Generator<Kind> {
  pub readonly layout: Layout,
  pub readonly worker: Int,
  pub readonly last: Parts?,
}
  claim 0 <= @worker < @layout.capacity(:worker)
  claim if @last is some(last) { @layout.fits(last) and last.worker == @worker }

Generator is Equal

// Why a generator couldn't issue an identifier.
pub type Refusal =
  | before_epoch  // The clock is before the epoch, and there's no last tick to carry on from.
  | out_of_time   // The clock's tick, or the one that would be borrowed, is too wide for its field.

Refusal is Shown {
  fn text(self) -> Text {
    match self {
      :before_epoch => "the clock is before the layout's epoch"
      :out_of_time => "the time is too late for the layout's time field"
    }
  }
}

// Why an identifier can't be a worker's last. Resuming from it could repeat the worker's real ones.
pub type BadResume =
  | outside_layout     // It has more bits than the layout.
  | other_worker(Int)  // It was issued by the worker with this number.

BadResume is Shown {
  fn text(self) -> Text {
    match self {
      :outside_layout => "the last identifier has more bits than the layout"
      :other_worker(worker) => "the last identifier belongs to worker {worker}"
    }
  }
}

// Starts a worker that has never issued an identifier of this kind. After a restart, use `resume`.
pub fn Generator.new(layout: Layout, worker: Int) -> Generator<Kind> fails OutOfRange {
  claim succeeds == (0 <= worker < layout.capacity(:worker))
  claim if succeeds {
    result.layout == layout and result.worker == worker and result.last is none
  }

  layout.check(:worker, worker)
  Generator { layout, worker, last: none }
}

// Starts a worker again, from the last identifier of this kind that it issued.
pub fn Generator.resume(layout: Layout, worker: Int, last: Id<Kind>) -> Generator<Kind>
    fails BadResume {
  claim succeeds == (layout.unpack(last) is some(parts) and parts.worker == worker)
  claim if succeeds {
    result.layout == layout and result.worker == worker and result.last == layout.unpack(last)
  }

  parts = layout.unpack(last) else fail :outside_layout
  if parts.worker != worker { fail :other_worker(parts.worker) }
  Generator { layout, worker, last: parts }
}

// Returns an identifier, and the generator to use for the next one. If the clock has stepped back,
// it carries on from its last tick, and if that tick's counter is full, it borrows the next tick.
pub fn Generator.next(self, now: Moment) -> (Id<Kind>, Generator<Kind>) fails Refusal {
  claim if succeeds {
    result.1.layout == @layout
      and result.1.worker == @worker
      and result.1.last == @layout.unpack(result.0)
  }

  // The identifier is the least that would do, so its time runs no further ahead than it has to.
  claim if succeeds {
    @layout.unpack(result.0) is some(parts) and @would_do(parts, now) and every other: Parts {
      if @would_do(other, now) { parts <= other }
    }
  }

  claim (fails :before_epoch) == (@last is none and now < @layout.epoch)
  claim if fails :out_of_time {
    every parts: Parts { not @would_do(parts, now) }
  }

  parts = @next_parts(now)

  // The worker and the counter always fit, so only the tick can be too wide.
  id = @layout.pack<Kind>(parts) catch _ { fail :out_of_time }
  (id, Generator { ..self, last: parts })
}

// Does what `next` does, but replaces this generator, so that the old one can't be used by mistake.
pub fn Generator.issue(edit self, now: Moment) -> Id<Kind> fails Refusal {
  claim if succeeds { (old self).next(now) == (result, self) }
  claim if fails refusal { self == old self and (old self).next(now) fails refusal }

  (id, next) = @next(now)
  self = next
  id
}

fn Generator.next_parts(self, now: Moment) -> Parts fails Refusal {
  clock_tick = @layout.tick_at(now)
  if @last is some(last) and clock_tick <= last.tick {
    if last.counter < @layout.largest(:counter) {
      return Parts { ..last, counter: last.counter + 1 }
    }

    borrowed = last.tick.checked_add(1) else fail :out_of_time
    return Parts { ..last, tick: borrowed, counter: 0 }
  }

  if clock_tick < 0 { fail :before_epoch }
  Parts { tick: clock_tick, worker: @worker, counter: 0 }
}

// Whether an identifier is this worker's, comes after its last, and isn't dated before the clock.
pub spec fn Generator.would_do(self, parts: Parts, now: Moment) -> Bool {
  @layout.fits(parts)
    and parts.worker == @worker
    and parts.tick >= @layout.tick_at(now)
    and if @last is some(last) { last < parts }
}
