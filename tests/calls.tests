// Uses the calls in README.md's tables as an importer would, by their labels and with their
// defaults, and names their failures. The tests beside the code would still pass if one of them
// stopped being public.
import tickid { BadLayout, BadResume, Field, Generator, Id, Layout, OutOfRange, Parts, Refusal }
import tickid { NegativeSpan, ReservingGenerator, ReservingRefusal }

type Reading {}
type Alarm {}

const epoch = Moment.from_seconds(1_798_761_600)

// A sensor's day of seconds, with 8 sensors and 2 readings in each second.
const layout = Layout.new(epoch, time_bits: 17, worker_bits: 3, counter_bits: 1, tick_length: 1s)

test "an identifier converts to and from its parts, its time, its number and its text" {
  (id, _) = Generator<Reading>.new(layout, worker: 5).next(now: epoch + 2.5s)
  parts = Parts { tick: 2, worker: 5, counter: 0 }
  expect layout.unpack(id) == parts and layout.pack<Reading>(parts) == id
  expect layout.time_of(id) == epoch + 2s and layout.start_of(tick: 2) == epoch + 2s
  expect id.bits == 0b10_101_0 and Id<Reading>.from_bits(42) == id
  expect id.text() == "000000000001A" and Id<Reading>.parse("{id}") == id
  expect Map.of_pairs([(id, 19)]).get(Id.from_bits(42)) == 19
  expect Field.all.map(field => layout.largest(field)) == [131_071, 7, 1]
}

// README.md's way to scan keys from a time on.
fn scan(keys: [Id<Reading>], from: Moment) -> List<Id<Reading>> {
  tick = max(layout.tick_at(moment: from), 0)
  first = layout.pack<Reading>(Parts { tick, worker: 0, counter: 0 })
  keys.filter(key => key >= first)
}

test "a scan from a time finds the keys of that tick and later ones" {
  var sensor = Generator<Reading>.new(layout, worker: 0), keys = List<Id<Reading>>()
  for elapsed in [1.9s, 2s, 2.5s, 3s] { keys.push(sensor.issue(now: epoch + elapsed)) }
  expect scan(keys, from: epoch + 2.5s) == keys[1..]
}

test "a scan of the last hour finds every key, when the epoch was a minute ago" {
  now = epoch + 1m
  var sensor = Generator<Reading>.new(layout, worker: 0)
  keys = [sensor.issue(epoch), sensor.issue(now)]
  expect scan(keys, from: now - 1h) == keys
}

test "borrowing has no limit unless one is given, on starting or on resuming" {
  var sensor = Generator<Reading>.new(layout, worker: 5)
  expect sensor.max_lead is none
  for _ in 0..99_999 { _ = sensor.issue(epoch) }
  last = sensor.issue(epoch)
  expect layout.time_of(last) == epoch + 49_999s
  expect Generator<Reading>.resume(layout, worker: 5, last: last) == sensor

  limited = Generator<Reading>.resume(layout, worker: 5, last: last, max_lead: 1s)
  expect limited.next(epoch) fails refusal and refusal == Refusal.too_far_ahead(epoch + 49_999s)
}

test "each type of failure can be named" {
  expect Layout.new(epoch, 41, 12, 12) fails BadLayout.too_many_bits(65)
  expect Generator<Reading>.new(layout, 8) fails OutOfRange { field: :worker, value: 8, .. }
  expect Generator<Reading>.resume(layout, 1, Id.from_bits(42)) fails BadResume.other_worker(5)
}

test "a worker's kinds are counted apart, so two can have the same number" {
  (reading, _) = Generator<Reading>.new(layout, worker: 5).next(epoch)
  (alarm, _) = Generator<Alarm>.new(layout, worker: 5).next(epoch)
  expect reading.bits == alarm.bits
}

test "a reserving worker issues once its mark is confirmed" {
  var sensor = ReservingGenerator<Reading>.new(layout, worker: 5, span: 1m)
  mark = sensor.mark_to_save(now: epoch)
  expect sensor.next(now: epoch) fails :unreserved(needed) and needed == mark
  sensor.confirm(mark: mark)
  expect sensor.confirmed == mark and sensor.span == 1m
  expect sensor.issue(now: epoch).bits == 0b101_0
  expect ReservingGenerator<Reading>.new(layout, 5, span: -1s) fails NegativeSpan { .. }
}

test "a reserving worker can be closed, and its refusal can be named and printed" {
  var sensor = ReservingGenerator<Reading>.new(layout, worker: 5, span: 1m)
  expect sensor.close() is none and sensor.is_closed
  expect sensor.issue(now: epoch) fails refusal
    and "{refusal}" == "{ReservingRefusal<Reading>.closed}"
}

test "a reserving worker has no limit on borrowing unless one is given" {
  mark = layout.pack<Reading>(Parts { tick: 99, worker: 5, counter: 1 })
  expect ReservingGenerator.resume(layout, worker: 5, last: mark, span: 1m)
    == ReservingGenerator.resume(layout, worker: 5, last: mark, span: 1m, max_lead: none)
  expect ReservingGenerator<Reading>.new(layout, worker: 5, span: 1m)
    == ReservingGenerator<Reading>.new(layout, worker: 5, span: 1m, max_lead: none)
}

// Its matches have no `else`, so this stops compiling if a plain worker gains a way to fail.
fn resume_and_issue(last: Id<Reading>, now: Moment) -> Str fails nothing {
  var sensor = Generator.resume(layout, 5, last) catch problem {
    return match problem {
      :outside_layout | :other_worker(_) => "can't resume"
    }
  }

  _ = sensor.issue(now) catch refusal {
    return match refusal {
      :before_epoch | :out_of_time | :too_far_ahead(_) => "can't issue"
    }
  }

  "issued"
}

test "a program can handle each of a plain worker's refusals by name" {
  expect resume_and_issue(Id.from_bits(0), epoch) == "can't resume"
  expect resume_and_issue(Id.from_bits(42), epoch + 48h) == "can't issue"
  expect resume_and_issue(Id.from_bits(42), epoch) == "issued"
}
