// A reserving worker never goes back, whether it crashes or is restarted on purpose.

part of proved

// What can happen to a reserving worker. A save needn't be of a mark that the worker asked for.
pub type Event =
  | issue(now: Moment)
  | save(Id<Order>)
  | confirm(Id<Order>)
  | close
  | save_closing_mark
  | start(span: Duration, max_lead: Lead?)  // For the first time, or after a crash or a shutdown.

// Runs a reserving worker through crashes and planned restarts. Its user confirms nothing above the
// greatest saved mark, and resumes from that. A closing mark replaces the saved ones at any time
// before the next start, or never. `switched_at` is its last identifier as a plain worker, if any.
pub fn issue_through_restarts(
  layout: Layout,
  worker: Int,
  switched_at: Id<Order>?,
  events: [Event],
) -> List<Id<Order>> {
  claim every j in 0..result.size {
    every i in 0..j { result[i] < result[j] }
  }

  claim if switched_at is some(first) {
    every id in result { first < id }
  }

  var ids = List<Id<Order>>(), saved = switched_at
  var running: ReservingGenerator<Order>? = none
  var has_closed = false, closing_mark: Id<Order>? = none
  for event in events {
    invariant every id in ids { saved is some(greatest) and id <= greatest }
    invariant if switched_at is some(first) { saved is some(greatest) and first <= greatest }
    invariant if running is some(sensor) {
      sensor.plain.layout == layout
        and sensor.is_closed == has_closed
        and (if not has_closed and sensor.confirmed is some(mark) {
          saved is some(greatest) and mark <= greatest
        })
        and (if switched_at is some(first) { has_passed(sensor, first) })
        and every id in ids { has_passed(sensor, id) }
    }

    invariant if has_closed {
      (if switched_at is some(first) { closing_mark is some(mark) and first <= mark })
        and every id in ids { closing_mark is some(mark) and id <= mark }
    }

    match event {
      :issue(now) => if edit running is some(sensor) {
        spec before = sensor.plain.last
        ids.push(sensor.issue(now) catch _ { continue })
        proof if before is some(earlier) and sensor.plain.last is some(later) {
          layout.number_keeps_order(earlier, later)
        }
      }
      :save(mark) => saved = max(mark, saved else mark)
      :confirm(mark) => if edit running is some(sensor) and saved is some(greatest) {
        if mark <= greatest {
          sensor.confirm(mark) catch _ {}
        }
      }
      :close => if edit running is some(sensor) {
        closing_mark = sensor.close()
        has_closed = true
      }
      :save_closing_mark => if has_closed { saved = closing_mark }
      :start(span, max_lead) => {
        running = restart(layout, worker, saved, span, max_lead)
        has_closed = false
      }
    }
  }

  ids
}
