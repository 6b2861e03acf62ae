// Runs a fleet of workers, each with its own unsteady clock, beside a model of the spec.
import tickid { Generator, Id, Layout, Lead }

type Reading {}

// Everything is small, so that counters fill, time runs out and clocks go back past the epoch.
type Bits = Int where 0 <= it <= 3
type Worker = Int where 0 <= it <= 3
type Shift = Int where -25 <= it <= 25
type LeadMs = Int where 0 <= it <= 25
type Count = Int where 1 <= it <= 12
type FleetStep = burst(Worker, Count) | move_clock(Worker, Shift) | restart(Worker)

const epoch_ms = 5000
const tick_ms = 10
const workers = 4

// The model keeps every identifier that a worker issued, as its tick and its counter.
data PlainModel { ticks: Int, counters: Int, lead_ms: LeadMs?, issued: List<(Int, Int)> = [] }

// Takes the first free counter, from the later of the clock's tick and the last one that was used.
fn PlainModel.issue(edit self, clock_ms: Int) -> (Int, Int)? {
  if @issued.is_empty() and clock_ms < epoch_ms { return none }
  for tick in 0..@ticks {
    has_ended = epoch_ms + (tick + 1) * tick_ms <= clock_ms
    if has_ended or @issued.any(earlier => earlier.0 > tick) { continue }
    for counter in 0..@counters {
      if @issued.has((tick, counter)) { continue }
      is_new_tick = not @issued.any(earlier => earlier.0 == tick)
      if is_new_tick and @lead_ms is some(lead) and epoch_ms + tick * tick_ms > clock_ms + lead {
        return none
      }

      @issued.push((tick, counter))
      return (tick, counter)
    }
  }

  none
}

data Node {
  generator: Generator<Reading>,
  model: PlainModel,
  clock_ms: Int,
  last: Id<Reading>? = none,
}

fn Node.issue(edit self) -> Id<Reading>? {
  before = @generator
  expected = @model.issue(@clock_ms)
  id = @generator.issue(Moment.from_ms(@clock_ms)) catch _ {
    expect expected is none and @generator == before
    return none
  }

  (tick, counter) = expected else panic("the model refused what the generator issued")
  expect Int(id.bits) == (tick * workers + before.worker) * @model.counters + counter
  if @last is some(last) { expect last < id }
  @last = id
  id
}

test "a fleet follows the model, and never repeats an identifier" (
  time_bits: Bits,
  counter_bits: Bits,
  lead_ms: LeadMs?,
  steps: List<FleetStep>,
) {
  layout = Layout.new(Moment.from_ms(epoch_ms), time_bits, 2, counter_bits, tick_ms * 1ms)
  model = PlainModel { ticks: 1 << time_bits, counters: 1 << counter_bits, lead_ms }
  max_lead = lead_ms.map(ms => Lead(ms * 1ms))
  var nodes = List<Node>(), seen = Set<Id<Reading>>()
  for worker in 0..workers {
    nodes.push(Node {
      generator: Generator.new(layout, worker, max_lead),
      model,
      clock_ms: epoch_ms,
    })
  }

  for step in steps {
    match step {
      :burst(worker, count) => for _ in 0..count {
        id = nodes[worker].issue() else continue
        expect not seen.has(id)
        seen.add(id)
      }
      :move_clock(worker, shift) => nodes[worker].clock_ms += shift
      :restart(worker) => if nodes[worker].last is some(last) {
        nodes[worker].generator = Generator.resume(layout, worker, last, max_lead)
      }
    }
  }
}
