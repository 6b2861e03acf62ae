// Tasks share one reserving worker, and save its marks while others go on issuing. A save takes
// time, so the marks needn't be saved or confirmed in the order that they were asked for.
import tasks
import tickid { BadResume, Id, Layout, Refusal, ReservingGenerator, ReservingRefusal }

type Reading {}

const epoch = Moment.from_seconds(1_798_761_600)
const layout = Layout.new(epoch, time_bits: 41, worker_bits: 10, counter_bits: 1)
const worker = 7
const span = 3ms

// What the clock says when a task starts, and how long its saves take. That's none if they're lost.
data Task { clock_ms: u8, save_ms: u8?, asks_early: Bool = false }

shared port Sensor = Device { issue, mark_to_save, save, confirm, restart, issued }

type Device {
  generator: ReservingGenerator<Reading>,
  flash: Id<Reading>? = none,
  labels: List<Id<Reading>> = [],
}

fn Device.issue(edit self, now: Moment) fails ReservingRefusal<Reading> {
  @labels.push(@generator.issue(now))
}

fn Device.mark_to_save(self, now: Moment) -> Id<Reading> fails Refusal {
  @generator.mark_to_save(now)
}

// A saved mark is never replaced with a lower one.
fn Device.save(edit self, mark: Id<Reading>) { @flash = max(mark, @flash else mark) }

fn Device.confirm(edit self, mark: Id<Reading>) fails BadResume { @generator.confirm(mark) }

fn Device.restart(edit self) {
  mark = @flash else return
  @generator = ReservingGenerator.resume(layout, worker, mark, span) catch _ {
    panic("the mark is its own")
  }
}

fn Device.issued(self) -> List<Id<Reading>> { @labels }

with Sensor = Device { generator: ReservingGenerator.new(layout, worker, span) }

fn save_and_confirm(mark: Id<Reading>, save_ms: u8) {
  _ = tasks.sleep(Duration.from_ms(save_ms))
  Sensor.save(mark)
  Sensor.confirm(mark)
}

// Runs the tasks at the same time. Another task can use up a mark first, so each one tries until it
// gets an identifier or loses a save.
fn run(all: [Task]) {
  tasks.map(all, task => {
    now = epoch + Duration.from_ms(task.clock_ms)
    if task.asks_early and task.save_ms is some(ms) {
      save_and_confirm(Sensor.mark_to_save(now), ms)
    }

    loop {
      Sensor.issue(now) catch :unreserved(mark) {
        save_and_confirm(mark, task.save_ms else return)
        continue
      }

      return
    }
  })
}

test "a restart doesn't go back when the lower mark's save was the slowest" {
  run([Task { clock_ms: 0, save_ms: 50 }, Task { clock_ms: 100, save_ms: 5 }])
  Sensor.restart()
  run([Task { clock_ms: 0, save_ms: 5 }])
  expect Sensor.issued().map(id => layout.unpack(id)?.tick) == [100, 100, 104]
}

test "identifiers increase through clock steps, slow or lost saves, and restarts" (
  runs: List<List<Task>>,
) {
  for all in runs {
    before = Sensor.issued().size
    run(all)
    expect Sensor.issued().size - before >= all.count(task => task.save_ms is not none)
    Sensor.restart()
  }

  issued = Sensor.issued()
  for at in 1..issued.size { expect issued[at - 1] < issued[at] }
}
