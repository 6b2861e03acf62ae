// Runs a reserving worker through clock steps, slow or lost saves, crashes and planned restarts,
// beside a model that's made of a plain worker and the rules for marks.
import tickid { Generator, Id, Layout, Lead, Refusal, ReservingGenerator }
import ./helpers { start_reserving }

type Reading {}

// Everything is small, so that counters fill, time runs out and clocks go back past the epoch.
type TimeBits = Int where 0 <= it <= 5
type CounterBits = Int where 0 <= it <= 2
type Shift = Int where -25 <= it <= 40
type Ms = Int where 0 <= it <= 45
type Count = Int where 1 <= it <= 12

// A save's number picks one of those that are under way. It may finish with nobody confirming it.
type ReservingStep =
  | burst(Count)
  | move_clock(Shift)
  | ask
  | finish_save(u8, is_confirmed: Bool)
  | crash
  | close
  | planned_restart

type Outcome = issued(Id<Reading>) | unreserved(Id<Reading>) | refused(Refusal) | closed

const epoch_ms = 5000
const tick_ms = 10
const worker = 1

data ReservingModel {
  plain: Generator<Reading>,
  span_ms: Int,
  confirmed: Id<Reading>? = none,
  is_closed: Bool = false,
}

// Takes the first mark that covers the next identifier, the span and the confirmed mark.
fn ReservingModel.mark(self, unlimited: Generator<Reading>, clock_ms: Int) -> Id<Reading> {
  (next, _) = unlimited.next(Moment.from_ms(clock_ms))
  ticks = 1 << @plain.layout.time_bits
  counters = 1 << @plain.layout.counter_bits
  for tick in 0..ticks {
    mark = Id<Reading>.from_bits(u64((tick * 4 + worker + 1) * counters - 1))
    covers_span = clock_ms + @span_ms < epoch_ms + (tick + 1) * tick_ms or tick == ticks - 1
    if covers_span and mark >= next and mark >= (@confirmed else mark) { return mark }
  }

  panic("the last tick covers everything")
}

// The model is restarted by this, and shares no helper with the worker that it checks.
fn start_plain(layout: Layout, last: Id<Reading>?, max_lead: Lead?) -> Generator<Reading> {
  match last {
    some(id) => Generator.resume(layout, worker, id, max_lead)
    none => Generator<Reading>.new(layout, worker, max_lead)
  } catch _ {
    panic("the worker's number fits, and the identifier is its own")
  }
}

// Takes each step in both the worker and the model, and holds what the worker's user would.
data Harness {
  generator: ReservingGenerator<Reading>,
  model: ReservingModel,
  clock_ms: Int = epoch_ms,
  resume_point: Id<Reading>? = none,  // What the worker last issued or resumed from.
  saving: List<Id<Reading>> = [],
  saved: List<Id<Reading>> = [],
  issued: List<Id<Reading>> = [],
}

fn Harness.now(self) -> Moment { Moment.from_ms(@clock_ms) }

fn Harness.expected_mark(self) -> Id<Reading> fails Refusal {
  unlimited = start_plain(@model.plain.layout, @resume_point, max_lead: none)
  @model.mark(unlimited, @clock_ms)
}

fn Harness.expected_outcome(edit self) -> Outcome {
  if @model.is_closed { return :closed }
  (id, plain) = @model.plain.next(@now()) catch refusal { return :refused(refusal) }
  if @model.confirmed is some(mark) and id <= mark {
    @model.plain = plain
    return :issued(id)
  }

  :unreserved(@expected_mark())
}

fn Harness.issue(edit self) {
  before = @generator
  outcome = Outcome.issued(@generator.issue(@now())) catch failure {
    match failure {
      :before_epoch => Outcome.refused(:before_epoch)
      :out_of_time => Outcome.refused(:out_of_time)
      :too_far_ahead(retry_at) => Outcome.refused(:too_far_ahead(retry_at))
      :unreserved(mark) => Outcome.unreserved(mark)
      :closed => Outcome.closed
    }
  }

  expect outcome == @expected_outcome()
  match outcome {
    :issued(id) => {
      expect @issued.all(earlier => earlier < id) and @saved.any(mark => id <= mark)
      @issued.push(id)
      @resume_point = id
    }
    :unreserved(mark) => {
      expect @generator == before
      @saving.push_unique(mark)
    }
    :refused(_) | :closed => expect @generator == before
  }
}

fn Harness.ask(edit self) {
  mark = @generator.mark_to_save(@now()) catch refusal {
    expect @expected_mark() fails expected and refusal == expected
    return
  }

  expect mark == @expected_mark()
  @saving.push(mark)
}

fn Harness.finish_save(edit self, which: u8, is_confirmed: Bool) {
  if @saving.is_empty() { return }
  mark = @saving.remove(Int(which) % @saving.size)
  @saved.push(mark)
  if not is_confirmed { return }
  @generator.confirm(mark)
  @model.confirmed = max(mark, @model.confirmed else mark)
}

fn Harness.close(edit self) -> Id<Reading>? {
  closing_mark = @generator.close()
  expect closing_mark == @resume_point
  @model.is_closed = true
  closing_mark
}

fn Harness.planned_restart(edit self) {
  @saved.clear()
  if @close() is some(mark) { @saved.push(mark) }
  @restart()
}

// Saves that were under way may still finish afterward, as a database's can.
fn Harness.restart(edit self) {
  plain = @model.plain
  span = @model.span_ms * 1ms
  @model.confirmed = none
  @model.is_closed = false
  @resume_point = @saved.max()
  @generator = start_reserving(plain.layout, worker, @resume_point, span, plain.max_lead)
  @model.plain = start_plain(plain.layout, @resume_point, plain.max_lead)
}

test "a reserving worker follows the model, and never goes back after a crash" (
  time_bits: TimeBits,
  counter_bits: CounterBits,
  span_ms: Ms,
  lead_ms: Ms?,
  steps: List<ReservingStep>,
) {
  layout = Layout.new(Moment.from_ms(epoch_ms), time_bits, 2, counter_bits, tick_ms * 1ms)
  max_lead = lead_ms.map(ms => Lead(ms * 1ms))
  var harness = Harness {
    generator: ReservingGenerator.new(layout, worker, span_ms * 1ms, max_lead),
    model: ReservingModel { plain: Generator.new(layout, worker, max_lead), span_ms },
  }

  for step in steps {
    match step {
      :burst(count) => for _ in 0..count { harness.issue() }
      :move_clock(shift) => harness.clock_ms += shift
      :ask => harness.ask()
      :finish_save(which, is_confirmed) => harness.finish_save(which, is_confirmed)
      :crash => harness.restart()
      :close => _ = harness.close()
      :planned_restart => harness.planned_restart()
    }

    expect harness.generator.confirmed == harness.model.confirmed
    expect harness.generator.is_closed == harness.model.is_closed
  }
}
