type Order {}
type TickLength = Duration where it > 0s

fn layout_of(time_bits: Int, worker_bits: Int, counter_bits: Int) -> Layout {
  Layout.new(Moment.epoch(), time_bits, worker_bits, counter_bits)
}

test "the time is highest, then the worker, and then the counter" {
  layout = layout_of(16, 8, 12)
  parts = Parts { tick: 0xabcd, worker: 0x12, counter: 0x345 }
  id = layout.pack<Order>(parts)
  expect id.bits == 0xabcd_12_345 and layout.unpack(id) == parts
}

test "a layout that can't work is refused" {
  expect layout_of(42, 11, 12) fails :too_many_bits(65)
  expect layout_of(64, 0, 0) fails :bad_width(:time, 64)
  expect layout_of(41, -1, 12) fails :bad_width(:worker, -1)
  expect layout_of(41, 10, Int.max_value()) fails :bad_width(:counter, _)
  expect Layout.new(Moment.epoch(), 41, 10, 12, each(0s, -1ms)) fails :tick_not_positive
}

test "a value that's too wide or negative is refused, and its field is named" {
  layout = layout_of(4, 3, 2)
  full = Parts { tick: 15, worker: 7, counter: 3 }
  expect layout.pack<Order>(full).bits == 511
  expect layout.pack<Order>(Parts { ..full, tick: 16 }) fails OutOfRange {
    field: :time,
    value: 16,
    largest: 15,
  }

  expect layout.pack<Order>(Parts { ..full, worker: 8 }) fails OutOfRange {
    field: :worker,
    value: 8,
    largest: 7,
  }

  expect layout.pack<Order>(Parts { ..full, counter: 4 }) fails OutOfRange {
    field: :counter,
    value: 4,
    largest: 3,
  }

  expect layout.pack<Order>(Parts { ..full, worker: -1 }) fails OutOfRange {
    field: :worker,
    value: -1,
    largest: 7,
  }
}

test "an identifier with more bits than the layout doesn't unpack" {
  layout = layout_of(4, 3, 2)
  expect layout.unpack(Id<Order>.from_bits(each(512, 1 << 63, u64.max_value()))) is none
}

test "in every layout, the largest values fill exactly its bits" {
  for time_bits in 0..=63 {
    for worker_bits in 0..=min(63, 64 - time_bits) {
      for counter_bits in 0..=min(63, 64 - time_bits - worker_bits) {
        layout = layout_of(time_bits, worker_bits, counter_bits)
        full = Parts {
          tick: layout.largest(:time),
          worker: layout.largest(:worker),
          counter: layout.largest(:counter),
        }

        id = layout.pack<Order>(full)
        expect i128(id.bits) == (i128(1) << (time_bits + worker_bits + counter_bits)) - 1
        expect layout.unpack(id) == full
      }
    }
  }
}

test "a refusal says what's allowed" {
  expect "{BadLayout.bad_width(:time, 64)}" == "the time field can have 0 to 63 bits, not 64"
  expect "{BadLayout.too_many_bits(65)}" == "the fields have 65 bits, and a word has only 64"
  expect "{BadLayout.tick_not_positive}" == "a tick has to be longer than 0s"
  expect "{OutOfRange { field: :worker, value: 8, largest: 7 }}"
    == "the worker field holds 0 to 7, not 8"
}

test "a moment is in the tick that last started, even before the epoch" {
  epoch = Moment.from_seconds(1000) + 3ms
  layout = Layout.new(epoch, 41, 10, 12, 10ms)
  expect layout.tick_at(epoch) == 0 and layout.tick_at(epoch + 9999us) == 0
  expect layout.tick_at(epoch + 10ms) == 1 and layout.tick_at(epoch - 1us) == -1
  expect layout.start_of(7) == epoch + 70ms
}

test "an identifier's time is the start of its tick" {
  layout = layout_of(41, 10, 12)
  id = layout.pack<Order>(Parts { tick: 1500, worker: 9, counter: 4 })
  expect layout.time_of(id) == Moment.from_ms(1500)
  expect layout.time_of(Id<Order>.from_bits(1 << 63)) is none
}

test "an identifier's time counts ticks of the layout's length from its epoch" {
  epoch = Moment.from_seconds(each(-1_000_000, 1_798_761_600)) + 3us
  (tick_length, elapsed) = each((1us, 1500us), (7us, 10_500us), (10ms, 15s), (24h, 36_000h))
  layout = Layout.new(epoch, 20, 10, 12, tick_length)
  id = layout.pack<Order>(Parts { tick: 1500, worker: 1023, counter: 4095 })
  expect layout.time_of(id) == epoch + elapsed
}

test "an identifier's time agrees with plain arithmetic, for any epoch and tick length" (
  epoch: Moment,
  tick_length: TickLength,
  tick: u32,
  low_bits: u32,
) {
  layout = Layout.new(epoch, 32, 20, 12, tick_length)
  time = layout.time_of(Id<Order>.from_bits((u64(tick) << 32) | low_bits))
  micros = Int.of(i128(epoch.micros()) + i128(tick) * tick_length.micros())
  expect time == if micros is some(n) { Moment.checked_from_micros(n) } else { none }
}

test "the last Moment can be an identifier's time, and the tick after it has none" {
  latest = Moment.checked_from_micros(1 << 59) else panic("it's the end of a Moment's range")
  layout = Layout.new(latest - 2h, 63, 0, 0, 1h)
  expect layout.time_of(Id<Order>.from_bits(2)) == latest
  expect layout.time_of(Id<Order>.from_bits(3)) is none
}

test "a time that a Moment can't hold isn't given as one that it can" {
  layout = layout_of(63, 0, 0)
  expect layout.time_of(Id<Order>.from_bits(each(1 << 50, (1 << 63) - 1))) is none
}

// The example in Discord's API reference, whose worker field is split into 5 bits and 5 more.
test "a snowflake from another system unpacks as it does there" {
  layout = Layout.new(Moment.from_ms(1_420_070_400_000), 42, 10, 12)
  id = Id<Order>.from_bits(175_928_847_299_117_063)
  expect layout.unpack(id) == Parts { tick: 41_944_705_796, worker: 1 << 5, counter: 7 }
  expect layout.time_of(id) == Moment.from_ms(1_462_015_105_796)
}
