// Tasks share one reserving worker, and save its marks while others go on issuing. A save takes
// time, so the marks needn't be saved or confirmed in the order that they were asked for.
import tasks
import tickid { BadResume, Id, Layout, Refusal, ReservingGenerator, ReservingRefusal }
import ./helpers { start_reserving }

type Reading {}

const epoch = Moment.from_seconds(1_798_761_600)
const layout = Layout.new(epoch, time_bits: 41, worker_bits: 10, counter_bits: 1)
const worker = 7
const span = 3ms

// What the clock says when a task starts, and how long its saves take. That's none if they're lost.
data Task { clock_ms: u8, save_ms: u8?, asks_early: Bool = false }

shared port Readings = SharedWorker {
  issue,
  mark_to_save,
  save,
  confirm,
  close,
  is_closed,
  replace_mark,
  restart,
  issued,
}

type SharedWorker {
  generator: ReservingGenerator<Reading>,
  flash: Id<Reading>? = none,
  labels: List<Id<Reading>> = [],
}

fn SharedWorker.issue(edit self, now: Moment) fails ReservingRefusal<Reading> {
  @labels.push(@generator.issue(now))
}

fn SharedWorker.mark_to_save(self, now: Moment) -> Id<Reading> fails Refusal {
  @generator.mark_to_save(now)
}

// Only a closing mark may replace a greater one.
fn SharedWorker.save(edit self, mark: Id<Reading>) { @flash = max(mark, @flash else mark) }

fn SharedWorker.confirm(edit self, mark: Id<Reading>) fails BadResume { @generator.confirm(mark) }

fn SharedWorker.close(edit self) -> Id<Reading>? { @generator.close() }

fn SharedWorker.is_closed(self) -> Bool { @generator.is_closed }

fn SharedWorker.replace_mark(edit self, closing_mark: Id<Reading>?) { @flash = closing_mark }

fn SharedWorker.restart(edit self) { @generator = start_reserving(layout, worker, @flash, span) }

fn SharedWorker.issued(self) -> List<Id<Reading>> { @labels }

with Readings = SharedWorker { generator: ReservingGenerator.new(layout, worker, span) }

// This confirms the very mark that it saved. That's safe here only because every task ends before
// the worker restarts, so the confirmation goes to the worker that asked, which issues nothing once
// it's closed. Confirming on a restarted worker could reserve a mark that the closing mark has
// replaced, which is why README.md's sensor has `confirm_saved`.
fn save_and_confirm(mark: Id<Reading>, save_ms: u8) {
  _ = tasks.sleep(Duration.from_ms(save_ms))
  Readings.save(mark)
  Readings.confirm(mark)
}

// Another task can use up a mark first, so this tries until it gets an identifier or loses a save.
fn label(task: Task) {
  now = epoch + Duration.from_ms(task.clock_ms)
  if task.asks_early and task.save_ms is some(ms) {
    save_and_confirm(Readings.mark_to_save(now), ms)
  }

  loop {
    Readings.issue(now) catch :unreserved(mark) {
      save_and_confirm(mark, task.save_ms else return)
      continue
    }

    return
  }
}

// Runs the tasks at the same time.
fn run(all: [Task]) { tasks.map(all, task => label(task)) }

fn expect_labels_to_increase() {
  issued = Readings.issued()
  for at in 1..issued.size { expect issued[at - 1] < issued[at] }
}

test "a restart doesn't go back when the lower mark's save was the slowest" {
  run([Task { clock_ms: 0, save_ms: 50 }, Task { clock_ms: 100, save_ms: 5 }])
  Readings.restart()
  run([Task { clock_ms: 0, save_ms: 5 }])
  expect Readings.issued().map(id => layout.unpack(id)?.tick) == [100, 100, 104]
}

test "identifiers increase through clock steps, slow or lost saves, and restarts" (
  runs: List<List<Task>>,
) {
  for all in runs {
    before = Readings.issued().size
    run(all)
    expect Readings.issued().size - before >= all.count(task => task.save_ms is not none)
    Readings.restart()
  }

  expect_labels_to_increase()
}

// When the worker is closed, and how long its closing mark then takes to save.
data Shutdown { after_ms: u8, save_ms: u8 }

fn shut_down(shutdown: Shutdown) {
  _ = tasks.sleep(Duration.from_ms(shutdown.after_ms))
  closing_mark = Readings.close()
  _ = tasks.sleep(Duration.from_ms(shutdown.save_ms))
  Readings.replace_mark(closing_mark)
}

// Nobody tells the tasks of the shutdown, so they go on saving, confirming and trying to issue.
// The restart has to wait for all of them, as `save_and_confirm` explains.
fn restart_during(busy: [Task], shutdown: Shutdown) {
  _ = tasks.all(
    () => tasks.map(busy, task => label(task) catch _ { expect Readings.is_closed() }),
    () => shut_down(shutdown),
  )

  Readings.restart()
}

test "a task whose mark is confirmed while the closing mark is being saved gets no identifier" {
  busy = [Task { clock_ms: 0, save_ms: 5 }, Task { clock_ms: 100, save_ms: 20 }]
  restart_during(busy, Shutdown { after_ms: 10, save_ms: 50 })
  run([Task { clock_ms: 1, save_ms: 5 }])
  expect Readings.issued().map(id => layout.unpack(id)?.tick) == [0, 1]
}

test "a save that outlasts the closing mark's costs only what a crash would" {
  busy = [Task { clock_ms: 0, save_ms: 5 }, Task { clock_ms: 100, save_ms: 90 }]
  restart_during(busy, Shutdown { after_ms: 10, save_ms: 50 })
  run([Task { clock_ms: 1, save_ms: 5 }])
  expect Readings.issued().map(id => layout.unpack(id)?.tick) == [0, 104]
}

test "identifiers increase through planned restarts that come while tasks are busy" (
  runs: List<(List<Task>, Shutdown)>,
) {
  for (busy, shutdown) in runs { restart_during(busy, shutdown) }
  expect_labels_to_increase()
}
