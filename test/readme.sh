#!/bin/sh
# Runs README.md's examples as they're printed, in a project that has added the package.
set -eu
. test/support/user_project.sh

example 1 > src/main.stet

# The clock is a fake, so the output is exact, and doesn't depend on this machine's date.
cat > src/main.tests <<'END'
import clock { FakeClock }
import system { FakeLog, FakeStdout }

test "README.md's example counts on through a clock step and a restart" {
  var stdout = FakeStdout.new()
  var clock = FakeClock { ms: 1_803_891_600_000, frozen: true }  // 2027-03-01 09:00
  code = with Clock = edit clock, Console = edit stdout, Log = FakeLog.new() { main() }
  expect code == 0

  // These are tick 5,130,000,000 and worker 7, with the counters 0, 1 and 2.
  expect stdout.out.utf8_lossy() == "00K3HCPG00W00 < 00K3HCPG00W01 < 00K3HCPG00W02\n"
}
END

stet test

# The check for a wild mark has to be the one that's proved.
example 3 > check
sed -n '/^pub fn is_wild/,/^}/p' "$package/proved.stet" | diff - check

example 2 | cat - check > src/main.stet

cat > src/main.tests <<'END'
import clock { FakeClock }
import sim
import system { FakeDisk, FakeEnv, FakeLog, FakeStdout }

with Fs, Disk, FileInfo, FileControl = FakeDisk.new(), Env = FakeEnv.new()

test "README.md's sensor skips its reservation after a crash, but not after a planned restart" {
  set_up()
  var stdout = FakeStdout.new()
  var clock = FakeClock { ms: 1_803_891_600_000, frozen: true }  // 2027-03-01 09:00
  code = with Clock = edit clock, Console = edit stdout, Log = FakeLog.new() { main() }
  expect code == 0

  // These are dated 09:00:00, 09:00:01, 09:00:02 and 10:00:02.001, and the mark 10:00:03.
  expect stdout.out.utf8_lossy() == "00K3HCPG00W00 < 00K3HCTD00W00 < 00K3HCYA00W00 < 00K3Z4CT40W00\n"
  expect io.read_text("mark") == "00K3Z4GQ00ZZZ"
}

test "it doesn't start afresh from a damaged mark, or save a lower one" {
  set_up()
  save(Id.from_bits(99))
  save(Id.from_bits(98))
  expect saved_mark() == Id<Reading>.from_bits(99)
  io.save("mark", "")
  expect set_up() fails :already_set_up
  expect start(7) fails DamagedMark { .. }
}

test "a new sensor that's shut down unused drops its saved mark" {
  set_up()
  var sensor = start(7)
  save(sensor.mark_to_save(epoch))
  shut_down(edit sensor)
  expect saved_mark() is none
}

test "news of a save that comes after a planned restart repeats nothing" {
  set_up()
  var sensor = start(7)
  var last = label(edit sensor, epoch + 5s)
  mark = sensor.mark_to_save(epoch + 6s)
  expect mark.text() == "0000DR5Y00ZZZ"
  save(mark)
  shut_down(edit sensor)
  if each(false, true) { confirm_saved(edit sensor) }  // Nor does news spoil the closing mark.
  sensor = start(7)
  confirm_saved(edit sensor)
  for second in 7..=3606 {
    last = label(edit sensor, epoch + second * 1s)
    expect layout.time_of(last) == epoch + second * 1s
  }

  sensor = start(7)
  for second in 7..=3606 {
    id = label(edit sensor, epoch + second * 1s)
    expect last < id
    last = id
  }
}

test "news in good time spares the next hour's readings a save" {
  set_up()
  var sensor = start(7)
  _ = label(edit sensor, epoch + 5s)
  mark = sensor.mark_to_save(epoch + 1800s)
  save(mark)
  confirm_saved(edit sensor)
  changes = Disk.changes_tried
  for second in 1801..=5400 { _ = label(edit sensor, epoch + second * 1s) }
  expect Disk.changes_tried == changes
}

// Labels each second up to a stop, and returns the saved mark and the sensor that starts next.
fn stop_after(seconds: Int, is_planned: Bool) -> (Id<Reading>, ReservingGenerator<Reading>) {
  set_up()
  var sensor = start(7)
  for second in 0..=seconds { _ = label(edit sensor, epoch + second * 1s) }
  if is_planned { shut_down(edit sensor) }
  (saved_mark() else panic("it has labelled"), start(7))
}

test "a good mark passes the check after a crash at 30m" {
  (saved, sensor) = stop_after(1800, is_planned: false)
  mark = sensor.mark_to_save(epoch + 30m + 10s)
  expect saved.text() == "0000DQEG00ZZZ" and mark.text() == "0000MMCT00ZZZ"
  expect not is_wild(layout, mark, saved, sensor.span, 5m)
}

test "wherever the sensor stops, a good mark passes the check, and a wild one doesn't" {
  minutes = each(1..=60)
  (saved, sensor) = stop_after(minutes * 60, is_planned: each(false, true))
  for off in [10s, 5m] {
    now = epoch + minutes * 1m + off
    for days in [0, 1, 3653] {
      mark = sensor.mark_to_save(now + days * 24h)
      expect is_wild(layout, mark, saved, sensor.span, 5m) == (days > 0)
    }
  }
}

test "the largest jump that the check misses is the one that README.md gives" {
  (saved, sensor) = stop_after(0, is_planned: false)
  limit = epoch + 1h + 5m + 2ms
  expect not is_wild(layout, sensor.mark_to_save(limit - 1us), saved, sensor.span, 5m)
  expect is_wild(layout, sensor.mark_to_save(limit), saved, sensor.span, 5m)
}

// The labels that others have seen, which outlast a crash.
shared port Sent = Labels { add, all }
type Labels { ids: List<Id<Reading>> = [] }
fn Labels.add(edit self, id: Id<Reading>) { @ids.push(id) }
fn Labels.all(self) -> List<Id<Reading>> { @ids }

test "it never goes back, through shutdowns, crashes, disk failures and power cuts" with Sent = Labels {} {
  set_up()
  is_planned = each(false, true)
  for hours in [[5, 5, 7], [6, 1, 9]] {
    simulate(() => sim.with_crashes(() => {
      {
        var sensor = start(7)
        for hour in hours { Sent.add(label(edit sensor, epoch + hour * 1h)) }
        if is_planned { shut_down(edit sensor) }
      } catch _ {}
    }))

    Disk.restart(Sim.below(9))
  }

  var sensor = start(7)
  Sent.add(label(edit sensor, epoch))
  labels = Sent.all()
  for at in 1..labels.size { expect labels[at - 1] < labels[at] }
}
END

stet test
