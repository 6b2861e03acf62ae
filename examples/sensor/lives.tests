// Runs the sensor through generated lives, on a fake disk where its mark is behind a link.
import io
import system { FakeDisk }
import tasks
import tickid { Generator, Id, ReservingGenerator }
import ./main { Reading, confirm_saved, epoch, label, layout, save, saved_mark }
import ./main { set_up, shut_down, start }
import ./storage

with Fs, Disk, FileInfo, FileControl = FakeDisk.new()

// The clock has few readings, over three spans, so that it often goes back to one that it had.
type HalfHours = Int where 0 <= it <= 6

// How many of a save's changes to the disk work before one fails.
type Changes = Int where 0 <= it <= 7

type Attempt = start | reading(HalfHours) | shut_down

type Step =
  | reading(HalfHours)
  | crash
  | planned_restart
  | update
  | without_storage(Attempt)
  | set_up_again
  | ask(HalfHours)
  | finish_save(which: u8, fails_after: Changes?)
  | hear_news
  | power_cut(seed: u8)

type Life = List<Step> where it.size <= 24

type Device {
  sensor: ReservingGenerator<Reading>,
  last_label: Id<Reading>? = none,
  saving: List<Id<Reading>> = [],  // These can outlast any restart.

  // A worker that never stops, which the sensor has to match until a crash makes it skip ahead.
  unbroken: Generator<Reading>?,
}

fn new_device() -> Device {
  storage.mount_and_install()
  set_up()
  Device { sensor: start(7), unbroken: Generator.new(layout, 7) }
}

fn Device.read(edit self, now: Moment) {
  id = label(edit @sensor, now)
  if @last_label is some(last) { expect last < id }
  if edit @unbroken is some(worker) { expect id == worker.issue(now) }
  @last_label = id
}

fn Device.crash(edit self) {
  if saved_mark() is not none { @unbroken = none }
  @sensor = start(7)
}

// Only a reading that's already reserved can do without storage, and nothing may be written there.
fn Device.try_without_storage(edit self, attempt: Attempt) {
  storage.unmount()
  match attempt {
    :start => expect start(7) fails :not_set_up
    :reading(time) => {
      now = epoch + time * 30m
      if @sensor.next(now) succeeds {
        @read(now)
      } else {
        expect label(edit @sensor, now) fails :not_set_up
      }
    }
    :shut_down => expect shut_down(edit @sensor) fails :not_set_up
  }

  storage.remount()
  if attempt is :start | :shut_down { @crash() }
}

fn Device.finish_save(edit self, which: u8, fails_after: Changes?) {
  if @saving.is_empty() { return }
  mark = @saving.remove(Int(which) % @saving.size)
  if fails_after is some(changes) { Disk.failing_changes = [changes] }
  save(mark) catch io.Error(_) { expect fails_after is not none }
  Disk.failing_changes = []
}

fn Device.live(edit self, step: Step) {
  match step {
    :reading(time) => @read(epoch + time * 30m)
    :crash => @crash()
    :planned_restart | :update => {
      shut_down(edit @sensor)
      if step is :update { storage.install() }
      @sensor = start(7)
    }
    :without_storage(attempt) => @try_without_storage(attempt)
    :set_up_again => expect set_up() fails :already_set_up
    :ask(time) => @saving.push(@sensor.mark_to_save(epoch + time * 30m))
    :finish_save(which, fails_after) => @finish_save(which, fails_after)
    :hear_news => confirm_saved(edit @sensor)
    :power_cut(seed) => {
      Disk.restart(seed)
      @crash()
    }
  }
}

// Whatever has happened, the sensor may use all that's confirmed, and then lose power.
fn Device.end(edit self) {
  if @sensor.confirmed is some(mark) { @read(layout.time_of(mark) else panic("it's the layout's")) }
  @live(:power_cut(0))
  @read(epoch)
}

fn live_through(life: [Step]) {
  var device = new_device()
  for step in life {
    device.live(step)
    expect io.stat_no_follow("mark") is some(stat) and stat.kind is :link
  }

  device.end()
}

test "the sensor keeps its marks in one place, and its labels always increase" (life: Life) {
  live_through(life)
}

// A drawn life seldom has all of these, in an order that matters.
test "news is safe among a planned restart and another save, which may fail at any point" {
  var life: List<Step> = [:reading(0), :ask(1), :finish_save(0, none), :ask(each(0, 3))]
  var rest: List<Step> = [:planned_restart, :finish_save(0, each(0..8)), :hear_news]
  while not rest.is_empty() { life.push(rest.remove(each(0..rest.size))) }
  live_through(life)
}

test "a background save can overlap a reading, news, a planned restart and another save" {
  var device = new_device()
  device.read(epoch)
  save(device.sensor.mark_to_save(epoch + 10m))
  marks = [20m, 30m].map(time => device.sensor.mark_to_save(epoch + time))
  is_restarted = each(false, true)
  simulate(
    only: [],
    () => tasks.all(
      () => {
        if is_restarted {
          shut_down(edit device.sensor)
          device.sensor = start(7)
          confirm_saved(edit device.sensor)
        }

        device.read(epoch + 2h)
      },
      () => tasks.map(marks, mark => save(mark)),
    ),
  )

  device.end()
}
