// What a closing mark is, and that a planned restart from one skips nothing.

part of proved

pub fn the_closing_mark_is_the_last_issued(
  edit sensor: ReservingGenerator<Order>,
  now: Moment,
) -> Bool {
  claim result

  last = sensor.issue(now) catch _ { return true }
  sensor.close() == last
}

pub fn an_unused_worker_closes_as_it_started(
  layout: Layout,
  worker: Int,
  saved: Id<Order>?,
  span: Duration,
  max_lead: Lead?,
  mark: Id<Order>,
) -> Bool {
  claim result

  var sensor = restart(layout, worker, saved, span, max_lead) else return true
  sensor.confirm(mark) catch _ {}
  sensor.close() == saved
}

pub type Step = reading(Moment) | planned_restart

// Runs a worker through planned restarts, beside a copy of it that keeps running.
pub fn planned_restarts_change_no_identifier(
  sensor: ReservingGenerator<Order>,
  steps: [Step],
) -> Bool {
  proved require not sensor.is_closed
  claim result

  var restarted = sensor, kept_running = sensor
  for step in steps {
    invariant restarted.plain == kept_running.plain

    match step {
      :reading(now) => {
        id = issue_as_asked(edit restarted, now)
        if id != issue_as_asked(edit kept_running, now) { return false }
      }
      :planned_restart => {
        mark = restarted.close()
        plain = restarted.plain
        restarted =
          restart(plain.layout, plain.worker, mark, sensor.span, plain.max_lead) else return false
      }
    }
  }

  true
}

// Issues an identifier, and first confirms a mark if the worker asks for one.
fn issue_as_asked(edit sensor: ReservingGenerator<Order>, now: Moment) -> Id<Order>? {
  proved require not sensor.is_closed
  claim not sensor.is_closed
  claim if (old sensor).plain.next(now) returns issued {
    result == issued.0 and sensor.plain == issued.1
  } else {
    result is none and sensor.plain == (old sensor).plain
  }

  sensor.issue(now) catch refusal {
    :unreserved(mark) = refusal else return none
    proof a_mark_covers_the_next_identifier(sensor, now)
    sensor.confirm(mark) catch _ { return none }
    sensor.issue(now) catch _ { return none }
  }
}
