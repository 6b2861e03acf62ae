// The package's rules that compare several calls. Users can't import this file.

must not panic

import ./base32
import ./tickid { Field, Generator, Id, Layout, Lead, Parts, ReservingGenerator }

pub type Order {}

pub proof fn unpacking_undoes_packing(layout: Layout, parts: Parts) {
  require layout.fits(parts)
  claim layout.unpack(layout.pack<Order>(parts)) == parts
}

pub proof fn packing_undoes_unpacking(layout: Layout, id: Id<Order>) {
  claim if layout.unpack(id) is some(parts) { layout.pack<Order>(parts) == id }
}

// Identifiers sort by their time, then their worker, and then their counter.
pub proof fn packing_keeps_order(layout: Layout, a: Parts, b: Parts) {
  require layout.fits(a), layout.fits(b)
  claim (layout.pack<Order>(a) < layout.pack<Order>(b))
    == ((a.tick, a.worker, a.counter) < (b.tick, b.worker, b.counter))
}

// This holds for generators in any state, so it covers every identifier that the two ever issue.
pub proof fn workers_never_collide(
  a: Generator<Order>,
  b: Generator<Order>,
  a_now: Moment,
  b_now: Moment,
) {
  require a.layout == b.layout, a.worker != b.worker
  claim if a.next(a_now) returns from_a and b.next(b_now) returns from_b { from_a.0 != from_b.0 }
}

// Issues an identifier for each of a clock's readings, which can be in any order.
pub fn issue_all(edit generator: Generator<Order>, readings: [Moment]) -> List<Id<Order>> {
  claim every j in 0..result.size {
    every i in 0..j { result[i] < result[j] }
  }

  // It only comes back empty if the generator refuses every reading.
  claim if result.is_empty() {
    every now in readings { (old generator).next(now) fails }
  }

  var ids = List<Id<Order>>()
  for at, now in readings {
    invariant if ids.is_empty() {
      generator == old generator
        and every earlier in readings[..at] { generator.next(earlier) fails }
    }

    invariant every id in ids {
      generator.last is some(last) and id.bits <= generator.layout.number(last)
    }

    spec before = generator.last
    ids.push(generator.issue(now) catch _ { continue })
    proof if before is some(earlier) and generator.last is some(later) {
      generator.layout.number_keeps_order(earlier, later)
    }
  }

  ids
}

pub proof fn a_restart_loses_nothing(generator: Generator<Order>, now: Moment) {
  claim if generator.next(now) returns issued {
    Generator<Order>.resume(generator.layout, generator.worker, issued.0, generator.max_lead)
      == issued.1
  }
}

// The last identifier may be from anywhere, and the clock may have gone back during the restart.
pub proof fn a_resumed_worker_never_goes_back(
  layout: Layout,
  worker: Int,
  last: Id<Order>,
  max_lead: Lead?,
  now: Moment,
) {
  claim if Generator<Order>.resume(layout, worker, last, max_lead) returns resumed
      and resumed.next(now) returns issued {
    last < issued.0
  }
}

// Without a max_lead, no burst and no step back stops a worker before its layout's last tick.
pub proof fn a_running_worker_is_never_turned_away(generator: Generator<Order>, now: Moment) {
  spec last_tick = generator.layout.largest(:time)

  require generator.max_lead is none, generator.layout.tick_at(now) <= last_tick
  require generator.last is some(last) and last.tick < last_tick

  claim generator.next(now) succeeds
}

// Whatever its max_lead, a worker can issue in each of the layout's ticks that it hasn't reached.
pub proof fn a_fresh_tick_is_never_refused(generator: Generator<Order>, now: Moment) {
  spec tick = generator.layout.tick_at(now)

  require 0 <= tick <= generator.layout.largest(:time)
  require if generator.last is some(last) { last.tick < tick }

  claim generator.next(now) succeeds
}

pub proof fn waiting_ends_a_refusal(generator: Generator<Order>, now: Moment) {
  claim if generator.next(now) fails :too_far_ahead(retry_at) { generator.next(retry_at) succeeds }
}

// A running worker that only has to wait is told so, and isn't told to wait longer than it must.
pub proof fn a_worker_is_told_when_to_retry(
  generator: Generator<Order>,
  now: Moment,
  later: Moment,
) {
  require generator.last is not none, now < later
  claim if generator.next(now) fails refusal and generator.next(later) succeeds {
    refusal is :too_far_ahead(retry_at) and retry_at <= later
  }
}

// Sorting records by their keys never puts a later time before an earlier one.
pub proof fn times_sort_as_identifiers_do(layout: Layout, a: Id<Order>, b: Id<Order>) {
  require a <= b
  claim if layout.time_of(b) is some(later) { layout.time_of(a) is some(time) and time <= later }
}

// A record is never dated a whole tick before it was made, whatever the clock did earlier.
pub proof fn an_identifier_is_never_backdated(generator: Generator<Order>, now: Moment) {
  claim if generator.next(now) returns issued and generator.layout.time_of(issued.0) is some(time) {
    now - time < generator.layout.tick_length
  }
}

// Nor is it dated after the clock, unless the worker had already used the clock's tick or a later
// one.
pub proof fn running_ahead_ends_when_the_clock_catches_up(
  generator: Generator<Order>,
  now: Moment,
) {
  require if generator.last is some(last) { last.tick < generator.layout.tick_at(now) }
  claim if generator.next(now) returns issued {
    generator.layout.time_of(issued.0) is some(time) and time <= now
  }
}

// README.md's way to scan keys from a time on misses none that was issued at that time or later.
pub proof fn a_scan_misses_nothing(generator: Generator<Order>, from: Moment, now: Moment) {
  require from <= now

  spec start = Parts { tick: max(generator.layout.tick_at(from), 0), worker: 0, counter: 0 }
  claim if generator.next(now) returns issued {
    generator.layout.pack<Order>(start) returns first and first <= issued.0
  }
}

// What can happen to a reserving worker. A save needn't be of a mark that the worker asked for.
pub type Event =
  | issue(now: Moment)
  | save(Id<Order>)
  | confirm(Id<Order>)
  | close
  | save_closing_mark
  | start(span: Duration, max_lead: Lead?)  // For the first time, or after a crash or a shutdown.

// Runs a reserving worker whose user confirms nothing above the greatest saved mark, and resumes
// from that. A closing mark replaces the saved ones at any time before the next start, or never.
// `switched_at` is its last identifier as a plain worker, if it has one.
pub fn issue_through_crashes(
  layout: Layout,
  worker: Int,
  switched_at: Id<Order>?,
  events: [Event],
) -> List<Id<Order>> {
  claim every j in 0..result.size {
    every i in 0..j { result[i] < result[j] }
  }

  claim if switched_at is some(first) {
    every id in result { first < id }
  }

  var ids = List<Id<Order>>(), saved = switched_at
  var running: ReservingGenerator<Order>? = none
  var has_closed = false, closing_mark: Id<Order>? = none
  for event in events {
    invariant every id in ids { saved is some(greatest) and id <= greatest }
    invariant if switched_at is some(first) { saved is some(greatest) and first <= greatest }
    invariant if running is some(sensor) {
      sensor.plain.layout == layout
        and sensor.is_closed == has_closed
        and (if not has_closed and sensor.confirmed is some(mark) {
          saved is some(greatest) and mark <= greatest
        })
        and (if switched_at is some(first) { has_passed(sensor, first) })
        and every id in ids { has_passed(sensor, id) }
    }

    invariant if has_closed {
      (if switched_at is some(first) { closing_mark is some(mark) and first <= mark })
        and every id in ids { closing_mark is some(mark) and id <= mark }
    }

    match event {
      :issue(now) => if edit running is some(sensor) {
        spec before = sensor.plain.last
        ids.push(sensor.issue(now) catch _ { continue })
        proof if before is some(earlier) and sensor.plain.last is some(later) {
          layout.number_keeps_order(earlier, later)
        }
      }
      :save(mark) => saved = max(mark, saved else mark)
      :confirm(mark) => if edit running is some(sensor) and saved is some(greatest) {
        if mark <= greatest {
          sensor.confirm(mark) catch _ {}
        }
      }
      :close => if edit running is some(sensor) {
        closing_mark = sensor.close()
        has_closed = true
      }
      :save_closing_mark => if has_closed { saved = closing_mark }
      :start(span, max_lead) => {
        running = restart(layout, worker, saved, span, max_lead)
        has_closed = false
      }
    }
  }

  ids
}

fn restart(
  layout: Layout,
  worker: Int,
  saved: Id<Order>?,
  span: Duration,
  max_lead: Lead?,
) -> ReservingGenerator<Order>? {
  match saved {
    some(mark) => ReservingGenerator.resume(layout, worker, mark, span, max_lead)
    none => ReservingGenerator<Order>.new(layout, worker, span, max_lead)
  } catch _ {
    return none
  }
}

spec fn has_passed(sensor: ReservingGenerator<Order>, id: Id<Order>) -> Bool {
  sensor.plain.last is some(last) and id.bits <= sensor.plain.layout.number(last)
}

pub fn the_closing_mark_is_the_last_issued(
  edit sensor: ReservingGenerator<Order>,
  now: Moment,
) -> Bool {
  claim result

  last = sensor.issue(now) catch _ { return true }
  sensor.close() == last
}

pub fn an_unused_worker_closes_as_it_started(
  layout: Layout,
  worker: Int,
  saved: Id<Order>?,
  span: Duration,
  max_lead: Lead?,
  mark: Id<Order>,
) -> Bool {
  claim result

  var sensor = restart(layout, worker, saved, span, max_lead) else return true
  sensor.confirm(mark) catch _ {}
  sensor.close() == saved
}

pub type Step = reading(Moment) | planned_restart

// Runs a worker through planned restarts, beside a copy of it that keeps running.
pub fn planned_restarts_change_no_identifier(
  sensor: ReservingGenerator<Order>,
  steps: [Step],
) -> Bool {
  proved require not sensor.is_closed
  claim result

  var restarted = sensor, kept_running = sensor
  for step in steps {
    invariant restarted.plain == kept_running.plain

    match step {
      :reading(now) => {
        id = issue_as_asked(edit restarted, now)
        if id != issue_as_asked(edit kept_running, now) { return false }
      }
      :planned_restart => {
        mark = restarted.close()
        plain = restarted.plain
        restarted =
          restart(plain.layout, plain.worker, mark, sensor.span, plain.max_lead) else return false
      }
    }
  }

  true
}

// Issues an identifier, and first confirms a mark if the worker asks for one.
fn issue_as_asked(edit sensor: ReservingGenerator<Order>, now: Moment) -> Id<Order>? {
  proved require not sensor.is_closed
  claim not sensor.is_closed
  claim if (old sensor).plain.next(now) returns issued {
    result == issued.0 and sensor.plain == issued.1
  } else {
    result is none and sensor.plain == (old sensor).plain
  }

  sensor.issue(now) catch refusal {
    :unreserved(mark) = refusal else return none
    proof a_mark_covers_the_next_identifier(sensor, now)
    sensor.confirm(mark) catch _ { return none }
    sensor.issue(now) catch _ { return none }
  }
}

// This holds even if any other mark is confirmed in the meantime.
pub fn confirming_ends_a_refusal(
  edit sensor: ReservingGenerator<Order>,
  now: Moment,
  other: Id<Order>,
) -> Bool {
  claim result

  _ = sensor.issue(now) catch refusal {
    :unreserved(mark) = refusal else return true
    proof a_mark_covers_the_next_identifier(sensor, now)
    sensor.confirm(other) catch _ {}
    sensor.confirm(mark) catch _ { return false }
    _ = sensor.issue(now) catch _ { return false }
  }

  true
}

pub proof fn a_mark_covers_the_next_identifier(sensor: ReservingGenerator<Order>, now: Moment) {
  claim if sensor.plain.next(now) returns issued { issued.0 <= sensor.mark_to_save(now) }

  layout = sensor.plain.layout
  if sensor.plain.next(now) returns issued and layout.unpack(issued.0) is some(next) {
    if layout.unpack(sensor.mark_to_save(now)) is some(parts) {
      layout.number_keeps_order(parts, next)
    }
  }
}

// The mark to save is never below the confirmed one, or what the worker issued or resumed from.
pub proof fn a_mark_covers_all_that_came_before(sensor: ReservingGenerator<Order>, now: Moment) {
  claim if sensor.mark_to_save(now) returns mark {
    (if sensor.confirmed is some(confirmed) { confirmed <= mark }) and not has_passed(sensor, mark)
  }

  layout = sensor.plain.layout
  if sensor.mark_to_save(now) returns mark and layout.unpack(mark) is some(parts) {
    if sensor.plain.last is some(last) { layout.number_keeps_order(last, parts) }
  }
}

// README.md's stricter comparison, for a worker that can time how long ago it asked for the saved
// mark, never rejects a mark from a clock that kept time or stepped back.
pub proof fn a_steady_clock_is_never_called_wild(
  before: ReservingGenerator<Order>,
  asked_at: Moment,
  after: ReservingGenerator<Order>,
  now: Moment,
  elapsed: Duration,
) {
  spec layout = before.plain.layout

  require after.plain.layout == layout, after.span == before.span
  require elapsed >= 0s, now - asked_at <= elapsed

  claim if before.mark_to_save(asked_at) returns saved
      and (if after.confirmed is some(confirmed) { confirmed <= saved })
      and (if after.plain.last is some(last) { layout.number(last) <= saved.bits })
      and after.mark_to_save(now) returns mark
      and layout.time_of(saved) is some(saved_time)
      and layout.time_of(mark) is some(time) {
    time - saved_time <= elapsed + layout.tick_length
  }

  if before.mark_to_save(asked_at) returns saved
      and after.mark_to_save(now) returns mark
      and layout.unpack(saved) is some(from)
      and layout.unpack(mark) is some(to) {
    if after.confirmed is some(confirmed) and layout.unpack(confirmed) is some(parts) {
      layout.number_keeps_order(from, parts)
    }

    if after.plain.last is some(last) { layout.number_keeps_order(from, last) }
    prove if (if after.confirmed is some(confirmed) { confirmed <= saved })
        and (if after.plain.last is some(last) { layout.number(last) <= saved.bits }) {
      to.tick <= from.tick + 1 or layout.start_micros(to.tick) <= now.micros() + after.span.micros()
    }
  }
}

// README.md's check for a wild mark. test/readme.sh sees that the two are the same.
pub fn is_wild<Kind>(
  id_layout: Layout,
  mark: Id<Kind>,
  saved: Id<Kind>,
  span: Duration,
  longest_gap: Duration,
) -> Bool {
  time = id_layout.time_of(mark) else return true
  saved_time = id_layout.time_of(saved) else return true
  time - saved_time > longest_gap + span + id_layout.tick_length
}

// All that this knows of the saved mark is that it covers the last label. So it may be a closing
// mark, a plain worker's last identifier, or a mark that was asked for at any time, with any span.
pub proof fn a_steady_clock_is_never_called_wild_after_a_restart(
  before: Generator<Order>,
  labelled_at: Moment,
  saved: Id<Order>,
  after: ReservingGenerator<Order>,
  now: Moment,
  longest_gap: Duration,
) {
  spec layout = before.layout

  require after.plain.layout == layout
  require longest_gap >= 0s, now - labelled_at <= longest_gap

  claim if before.next(labelled_at) returns issued
      and issued.0 <= saved
      and (if after.confirmed is some(confirmed) { confirmed <= saved })
      and (if after.plain.last is some(last) { layout.number(last) <= saved.bits })
      and after.mark_to_save(now) returns mark
      and layout.time_of(saved) is not none
      and layout.time_of(mark) is not none {
    not is_wild(layout, mark, saved, after.span, longest_gap)
  }

  if before.next(labelled_at) returns issued
      and issued.0 <= saved
      and (if after.confirmed is some(confirmed) { confirmed <= saved })
      and (if after.plain.last is some(last) { layout.number(last) <= saved.bits })
      and after.mark_to_save(now) returns mark
      and layout.unpack(issued.0) is some(label)
      and layout.unpack(saved) is some(from)
      and layout.unpack(mark) is some(to) {
    layout.number_keeps_order(from, label)
    prove labelled_at.micros() < layout.start_micros(from.tick + 1)
    if after.confirmed is some(confirmed) and layout.unpack(confirmed) is some(parts) {
      layout.number_keeps_order(from, parts)
    }

    if after.plain.last is some(last) { layout.number_keeps_order(from, last) }
    prove to.tick <= from.tick + 1
      or layout.start_micros(to.tick) <= now.micros() + after.span.micros()
  }
}

// How late a reading the check can pass. A mark in the layout's last tick may not reach a whole
// span ahead, so it can hide a span more.
pub proof fn a_large_jump_is_always_called_wild(
  sensor: ReservingGenerator<Order>,
  saved: Id<Order>,
  now: Moment,
  longest_gap: Duration,
) {
  spec layout = sensor.plain.layout

  require longest_gap >= 0s

  claim if sensor.mark_to_save(now) returns mark
      and not is_wild(layout, mark, saved, sensor.span, longest_gap) {
    layout.time_of(saved) is some(saved_time)
      and layout.unpack(mark) is some(parts)
      and now.micros() - saved_time.micros()
        < longest_gap.micros()
          + 2 * layout.tick_length.micros()
          + (if parts.tick == layout.capacity(:time) - 1 { sensor.span.micros() } else { 0 })
  }
}

// A module's `must not panic` lets a call demand more of its caller, by a `require` or a narrower
// type, and the caller would then panic. So this makes each call with any arguments at all.
pub fn no_call_panics(
  layout: Layout,
  edit generator: Generator<Order>,
  edit sensor: ReservingGenerator<Order>,
  id: Id<Order>,
  numbers: (Int, Int, Int),
  bits: u64,
  field: Field,
  moment: Moment,
  duration: Duration,
  span: Duration,
  text: Str,
) {
  (a, b, c) = numbers
  _ = Layout.new(moment, a, b, c, duration) catch _ {}
  _ = layout.pack<Order>(Parts { tick: a, worker: b, counter: c }) catch _ {}
  _ = (layout.unpack(id), layout.time_of(id), layout.largest(field))
  _ = (layout.tick_at(moment), layout.start_of(a))
  _ = (Id<Order>.from_bits(bits), Id<Order>.parse(text), id.text())

  // The one thing that a caller has to rule out is a negative max_lead.
  max_lead: Lead? = if duration >= 0s { duration } else { none }
  _ = Generator<Order>.new(layout, a, max_lead) catch _ {}
  _ = Generator<Order>.resume(layout, a, id, max_lead) catch _ {}
  _ = generator.next(moment) catch _ {}
  _ = generator.issue(moment) catch _ {}

  _ = ReservingGenerator<Order>.new(layout, a, span, max_lead) catch _ {}
  _ = ReservingGenerator<Order>.resume(layout, a, id, span, max_lead) catch _ {}
  _ = sensor.mark_to_save(moment) catch _ {}
  _ = sensor.next(moment) catch _ {}
  _ = sensor.issue(moment) catch _ {}
  sensor.confirm(id) catch _ {}
  _ = sensor.close()
}

pub proof fn text_reads_back(id: Id<Order>) {
  claim Id<Order>.parse(id.text()) == id

  base32.reads_back(id.bits)
}

pub proof fn text_sorts_as_identifiers_do(a: Id<Order>, b: Id<Order>) {
  claim (a.text() < b.text()) == (a < b)

  base32.keeps_order(a.bits, b.bits)
}

// Texts are stored, so their form must never change. It's written out here from README.md, and
// shares no constant or helper with base32.stet.

pub proof fn text_is_the_number_in_base_32(id: Id<Order>) {
  claim id.text().size == 13
  claim every at in 0..13 { id.text()[at] == upper_digits[digit_of(id, at)] }
}

// This goes both ways, so every spelling is read as its identifier, and any other text is refused.
pub proof fn parse_reads_just_the_spellings(text: Str, id: Id<Order>) {
  claim (Id<Order>.parse(text) == id)
    == (text.size == 13 and every at in 0..13 { spells(text[at], digit_of(id, at)) })

  if Id<Order>.parse(text) is some(parsed) and text.size == 13 {
    if every at in 0..13 { spells(text[at], digit_of(id, at)) } {
      prove every at in 0..13 { digit_of(id, at) == digit_of(parsed, at) }
    }
  }
}

const upper_digits = "0123456789ABCDEFGHJKMNPQRSTVWXYZ"
const lower_digits = "0123456789abcdefghjkmnpqrstvwxyz"

spec fn spells(c: u8, digit: Int) -> Bool {
  require 0 <= digit < 32

  c == upper_digits[digit]
    or c == lower_digits[digit]
    or (digit == 0 and c is 'O' | 'o')
    or (digit == 1 and c is 'I' | 'i' | 'L' | 'l')
}

// Counts from the most significant of the 13 digits.
spec fn digit_of(id: Id<Order>, at: Int) -> Int {
  require 0 <= at < 13

  id.bits / (1 << (5 * (12 - at))) % 32
}
