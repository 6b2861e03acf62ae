#!/bin/sh
# Runs README.md's sensor through generated lives, on a fake disk where its mark is behind a link.
set -eu
. test/support/user_project.sh

example 2 > src/main.stet

cat > src/main.tests <<'END'
import file_details
import local/tickid { Generator }
import system { FakeDisk }

with Fs, Disk, FileInfo, FileControl = FakeDisk.new()

// The clock has few readings, over three spans, so that it often goes back to one that it had.
type HalfHours = Int where 0 <= it <= 6

type Attempt = start | reading(HalfHours) | shut_down
type Step =
  | reading(HalfHours)
  | crash
  | planned_restart
  | update
  | without_storage(Attempt)
  | set_up_again

type Life = List<Step> where it.size <= 24

type Device {
  sensor: ReservingGenerator<Reading>,
  last_label: Id<Reading>? = none,

  // A worker that never stops, which the sensor has to match until a crash makes it skip ahead.
  unbroken: Generator<Reading>?,
}

// A new version's folder has nothing but the link.
fn install() {
  io.remove("mark")
  file_details.make_symlink("/state/mark", "mark")
  io.sync_parent("mark")
}

fn new_device() -> Device {
  io.make_folders("/state")
  install()
  set_up()
  Device { sensor: start(7), unbroken: Generator.new(layout, 7) }
}

fn Device.read(edit self, now: Moment) {
  id = label(edit @sensor, now)
  if @last_label is some(last) { expect last < id }
  if edit @unbroken is some(worker) { expect id == worker.issue(now) }
  @last_label = id
}

fn Device.crash(edit self) {
  if @last_label is not none { @unbroken = none }
  @sensor = start(7)
}

// Only a reading that's already reserved can do without storage, and nothing may be written there.
fn Device.try_without_storage(edit self, attempt: Attempt) {
  io.rename("/state", "/unmounted")
  io.make_folders("/state")
  match attempt {
    :start => expect start(7) fails :not_set_up
    :reading(time) => {
      now = epoch + time * 30m
      if @sensor.next(now) succeeds {
        @read(now)
      } else {
        expect label(edit @sensor, now) fails :not_set_up
      }
    }
    :shut_down => expect shut_down(edit @sensor) fails :not_set_up
  }

  expect io.list_names("/state").is_empty()
  io.remove("/state")
  io.rename("/unmounted", "/state")
  if attempt is :start | :shut_down { @crash() }
}

fn Device.live(edit self, step: Step) {
  match step {
    :reading(time) => @read(epoch + time * 30m)
    :crash => @crash()
    :planned_restart | :update => {
      shut_down(edit @sensor)
      if step is :update { install() }
      @sensor = start(7)
    }
    :without_storage(attempt) => @try_without_storage(attempt)
    :set_up_again => expect set_up() fails :already_set_up
  }
}

test "the sensor keeps its marks in one place, and its labels always increase" (life: Life) {
  var device = new_device()
  for step in life {
    device.live(step)
    expect io.stat_no_follow("mark") is some(stat) and stat.kind is :link
  }

  device.read(epoch)
}
END

stet test --thorough
