// A plain worker never repeats an identifier, and is refused only when it has to be.

part of proved

// This holds for generators in any state, so it covers every identifier that the two ever issue.
pub proof fn workers_never_collide(
  a: Generator<Order>,
  b: Generator<Order>,
  a_now: Moment,
  b_now: Moment,
) {
  require a.layout == b.layout, a.worker != b.worker
  claim if a.next(a_now) returns from_a and b.next(b_now) returns from_b { from_a.0 != from_b.0 }
}

// Issues an identifier for each of a clock's readings, which can be in any order.
pub fn issue_all(edit generator: Generator<Order>, readings: [Moment]) -> List<Id<Order>> {
  claim every j in 0..result.size {
    every i in 0..j { result[i] < result[j] }
  }

  // It only comes back empty if the generator refuses every reading.
  claim if result.is_empty() {
    every now in readings { (old generator).next(now) fails }
  }

  var ids = List<Id<Order>>()
  for at, now in readings {
    invariant if ids.is_empty() {
      generator == old generator
        and every earlier in readings[..at] { generator.next(earlier) fails }
    }

    invariant every id in ids {
      generator.last is some(last) and id.bits <= generator.layout.number(last)
    }

    spec before = generator.last
    ids.push(generator.issue(now) catch _ { continue })
    proof if before is some(earlier) and generator.last is some(later) {
      generator.layout.number_keeps_order(earlier, later)
    }
  }

  ids
}

pub proof fn a_restart_loses_nothing(generator: Generator<Order>, now: Moment) {
  claim if generator.next(now) returns issued {
    Generator<Order>.resume(generator.layout, generator.worker, issued.0, generator.max_lead)
      == issued.1
  }
}

// The last identifier may be from anywhere, and the clock may have gone back during the restart.
pub proof fn a_resumed_worker_never_goes_back(
  layout: Layout,
  worker: Int,
  last: Id<Order>,
  max_lead: Lead?,
  now: Moment,
) {
  claim if Generator<Order>.resume(layout, worker, last, max_lead) returns resumed
      and resumed.next(now) returns issued {
    last < issued.0
  }
}

// Without a max_lead, no burst and no step back stops a worker before its layout's last tick.
pub proof fn a_running_worker_is_never_turned_away(generator: Generator<Order>, now: Moment) {
  spec last_tick = generator.layout.largest(:time)

  require generator.max_lead is none, generator.layout.tick_at(now) <= last_tick
  require generator.last is some(last) and last.tick < last_tick

  claim generator.next(now) succeeds
}

// Whatever its max_lead, a worker can issue in each of the layout's ticks that it hasn't reached.
pub proof fn a_fresh_tick_is_never_refused(generator: Generator<Order>, now: Moment) {
  spec tick = generator.layout.tick_at(now)

  require 0 <= tick <= generator.layout.largest(:time)
  require if generator.last is some(last) { last.tick < tick }

  claim generator.next(now) succeeds
}

pub proof fn waiting_ends_a_refusal(generator: Generator<Order>, now: Moment) {
  claim if generator.next(now) fails :too_far_ahead(retry_at) { generator.next(retry_at) succeeds }
}

// A running worker that only has to wait is told so, and isn't told to wait longer than it must.
pub proof fn a_worker_is_told_when_to_retry(
  generator: Generator<Order>,
  now: Moment,
  later: Moment,
) {
  require generator.last is not none, now < later
  claim if generator.next(now) fails refusal and generator.next(later) succeeds {
    refusal is :too_far_ahead(retry_at) and retry_at <= later
  }
}
