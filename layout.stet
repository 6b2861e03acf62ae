// How a word is divided among time, worker and counter, and how values are packed into it.

must not panic

import ./id { Id }

// A field has at most 63 bits, so that its value is always an Int.
type Width = Int where 0 <= it <= 63

// From the most significant bit down, an identifier has any unused bits (all 0), and then the time,
// the worker and the counter. The time is a count of ticks since the epoch.
pub type Layout {
  pub readonly epoch: Moment,
  pub readonly tick_length: Duration,
  pub readonly time_bits: Width,
  pub readonly worker_bits: Width,
  pub readonly counter_bits: Width,
} where tick_length > 0s and time_bits + worker_bits + counter_bits <= 64

Layout is Equal

pub type Field = time | worker | counter

// The values of an identifier's fields. They're ordered in the same way as their identifiers.
pub data Parts { tick: Int, worker: Int, counter: Int }

Parts is Ordered

pub type BadLayout = bad_width(field: Field, bits: Int) | too_many_bits(Int) | tick_not_positive

BadLayout is Shown {
  fn text(self) -> Text {
    match self {
      :bad_width(field, bits) => "the {field} field can have 0 to 63 bits, not {bits}"
      :too_many_bits(total) => "the fields have {total} bits, and a word has only 64"
      :tick_not_positive => "a tick has to be longer than 0s"
    }
  }
}

// A value that's negative, or too wide for its field.
pub data OutOfRange { field: Field, value: Int, largest: Int }

OutOfRange is Shown {
  fn text(self) -> Text { "the {@field} field holds 0 to {@largest}, not {@value}" }
}

// The widths may add up to less than 64. With 63 or fewer, every identifier fits in a signed
// column.
pub fn Layout.new(
  epoch: Moment,
  time_bits: Int,
  worker_bits: Int,
  counter_bits: Int,
  tick_length: Duration = 1ms,
) -> Layout fails BadLayout {
  claim succeeds
    == (0 <= time_bits <= 63
      and 0 <= worker_bits <= 63
      and 0 <= counter_bits <= 63
      and time_bits + worker_bits + counter_bits <= 64
      and tick_length > 0s)
  claim if succeeds {
    result == Layout { epoch, tick_length, time_bits, worker_bits, counter_bits }
  }

  // A refusal names something that really is wrong.
  claim if fails problem {
    match problem {
      :bad_width(:time, bits) => bits == time_bits and not 0 <= bits <= 63
      :bad_width(:worker, bits) => bits == worker_bits and not 0 <= bits <= 63
      :bad_width(:counter, bits) => bits == counter_bits and not 0 <= bits <= 63
      :too_many_bits(total) => total == time_bits + worker_bits + counter_bits and total > 64
      :tick_not_positive => tick_length <= 0s
    }
  }

  time = Width.of(time_bits) else fail :bad_width(:time, time_bits)
  worker = Width.of(worker_bits) else fail :bad_width(:worker, worker_bits)
  counter = Width.of(counter_bits) else fail :bad_width(:counter, counter_bits)
  if time + worker + counter > 64 { fail :too_many_bits(time + worker + counter) }
  if tick_length <= 0s { fail :tick_not_positive }
  Layout { epoch, tick_length, time_bits: time, worker_bits: worker, counter_bits: counter }
}

// Returns the largest value that a field can hold.
pub fn Layout.largest(self, field: Field) -> Int {
  claim result == @capacity(field) - 1

  Int(mask(@width(field)))
}

fn Layout.width(self, field: Field) -> Width {
  match field {
    :time => @time_bits
    :worker => @worker_bits
    :counter => @counter_bits
  }
}

// Refuses a value that doesn't fit in a field.
internal fn Layout.check(self, field: Field, value: Int) fails OutOfRange {
  largest = @largest(field)
  if not 0 <= value <= largest { fail OutOfRange { field, value, largest } }
}

pub fn Layout.pack<Kind>(self, parts: Parts) -> Id<Kind> fails OutOfRange {
  claim succeeds == @fits(parts)
  claim if succeeds { result.bits == @number(parts) }
  claim if succeeds { @unpack(result) == parts } by {
    if @unpack(result) is some(unpacked) { @number_keeps_order(parts, unpacked) }
  }

  claim if fails error {
    error.value == parts.value_of(error.field) and @is_out_of_range(error)
  }

  @check(:time, parts.tick)
  @check(:worker, parts.worker)
  @check(:counter, parts.counter)
  Id.from_bits(@bits_of(parts))
}

// Packs parts that are already known to fit.
internal fn Layout.bits_of(self, parts: Parts) -> u64 {
  proved require @fits(parts)

  proof bounds_of_number(self, parts.tick, parts.worker, parts.counter)
  above_counter = join(u64(parts.tick), u64(parts.worker), @worker_bits)
  join(above_counter, u64(parts.counter), @counter_bits)
}

// Returns none if the identifier has more bits than the layout, and so can't have come from it.
pub fn Layout.unpack<Kind>(self, id: Id<Kind>) -> Parts? {
  claim (result is not none) == (id.bits < 1 << (@time_bits + @worker_bits + @counter_bits))
  claim if result is some(parts) { @fits(parts) and @number(parts) == id.bits }

  (above_counter, counter) = split(id.bits, @counter_bits)
  (tick, worker) = split(above_counter, @worker_bits)
  proof bounds_of_number(self, tick, worker, counter)
  if tick > mask(@time_bits) { return none }
  Parts { tick: Int(tick), worker: Int(worker), counter: Int(counter) }
}

// Returns the tick that a moment is in. It's negative before the epoch, and may be too wide to
// pack.
pub fn Layout.tick_at(self, moment: Moment) -> Int {
  claim @start_micros(result) <= moment.micros() < @start_micros(result + 1)

  (moment.micros() - @epoch.micros()).floor_div(@tick_length.micros())
}

// Returns the tick that holds `moment + span`, without clamping that sum to a Moment's range.
internal fn Layout.tick_after(self, moment: Moment, span: Duration) -> Int {
  claim @start_micros(result) <= moment.micros() + span.micros() < @start_micros(result + 1)

  (moment.micros() + span.micros() - @epoch.micros()).floor_div(@tick_length.micros())
}

// Returns when a tick starts, or none if a Moment can't hold that, since a wide time field can
// count further than a Moment's 18,000 years.
pub fn Layout.start_of(self, tick: Int) -> Moment? {
  claim (result is not none) == (-(1 << 59) <= @start_micros(tick) <= 1 << 59)
  claim if result is some(start) { start.micros() == @start_micros(tick) }

  since_epoch = try tick.checked_mul(@tick_length.micros())
  Moment.checked_from_micros(try since_epoch.checked_add(@epoch.micros()))
}

// Returns the time that's embedded in an identifier, or none if `unpack` or `start_of` would.
pub fn Layout.time_of<Kind>(self, id: Id<Kind>) -> Moment? {
  claim (result is not none)
    == (@unpack(id) is some(parts) and @start_micros(parts.tick) <= 1 << 59)
  claim if result is some(time) {
    @unpack(id) is some(parts) and time.micros() == @start_micros(parts.tick)
  }

  @start_of((try @unpack(id)).tick)
}

fn mask(width: Width) -> u64 { (u64(1) << width) - 1 }

fn join(high: u64, low: u64, width: Width) -> u64 {
  proved require high * (1 << width) + low < 1 << 64
  claim result == high * (1 << width) + low

  (high << width) + low
}

// Returns what's above a word's lowest bits, and then those bits.
fn split(word: u64, width: Width) -> (u64, u64) {
  claim word == result.0 * (1 << width) + result.1 and result.1 < 1 << width

  (word >> width, word & mask(width))
}

// The claims are written in terms of these definitions, which use arithmetic in place of bits.

pub spec fn Layout.capacity(self, field: Field) -> Int {
  match field {
    :time => 1 << @time_bits
    :worker => 1 << @worker_bits
    :counter => 1 << @counter_bits
  }
}

pub spec fn Layout.fits(self, parts: Parts) -> Bool {
  0 <= parts.tick < @capacity(:time)
    and 0 <= parts.worker < @capacity(:worker)
    and 0 <= parts.counter < @capacity(:counter)
}

pub spec fn Layout.is_out_of_range(self, error: OutOfRange) -> Bool {
  error.largest == @capacity(error.field) - 1 and not 0 <= error.value <= error.largest
}

pub spec fn Parts.value_of(self, field: Field) -> Int {
  match field {
    :time => @tick
    :worker => @worker
    :counter => @counter
  }
}

pub spec fn Layout.number(self, parts: Parts) -> Int {
  (parts.tick * @capacity(:worker) + parts.worker) * @capacity(:counter) + parts.counter
}

pub spec fn Layout.start_micros(self, tick: Int) -> Int {
  @epoch.micros() + tick * @tick_length.micros()
}

pub proof fn Layout.number_keeps_order(self, a: Parts, b: Parts) {
  require @fits(a), @fits(b)
  claim (@number(a) < @number(b)) == (a < b)
  claim (@number(a) == @number(b)) == (a == b)
}

// A number fits in the layout's bits exactly when its tick fits in the time field.
proof fn bounds_of_number(layout: Layout, tick: Int, worker: Int, counter: Int) {
  require 0 <= worker < layout.capacity(:worker), 0 <= counter < layout.capacity(:counter)

  spec upper_bits = layout.time_bits + layout.worker_bits
  spec upper = tick * layout.capacity(:worker) + worker
  claim (tick < layout.capacity(:time)) == (upper < 1 << upper_bits)
  claim (tick < layout.capacity(:time))
    == (upper * layout.capacity(:counter) + counter < 1 << (upper_bits + layout.counter_bits))

  shift_of_sum(layout.time_bits, layout.worker_bits)
  scaling_keeps_order(upper, 1 << upper_bits, layout.capacity(:counter))
}
