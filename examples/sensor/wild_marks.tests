// README.md's check for a wild mark, on the sensor's marks.
import system { FakeDisk }

// These are imported by path, since a file that imports `tickid` can see only what a user can.
import /tickid { Id, ReservingGenerator }
import /proved { is_wild }
import ./main { Reading, epoch, label, layout, saved_mark, set_up, shut_down, start }

with Fs, Disk, FileInfo, FileControl = FakeDisk.new()

// Labels each second up to a stop, and returns the saved mark and the sensor that starts next.
fn stop_after(seconds: Int, is_planned: Bool) -> (Id<Reading>, ReservingGenerator<Reading>) {
  set_up()
  var sensor = start(7)
  for second in 0..=seconds { _ = label(edit sensor, epoch + second * 1s) }
  if is_planned { shut_down(edit sensor) }
  (saved_mark() else panic("it has labelled"), start(7))
}

test "a good mark passes the check after a crash at 30m" {
  (saved, sensor) = stop_after(1800, is_planned: false)
  mark = sensor.mark_to_save(epoch + 30m + 10s)
  expect saved.text() == "0000DQEG00ZZZ" and mark.text() == "0000MMCT00ZZZ"
  expect not is_wild(layout, mark, saved, sensor.span, 5m)
}

test "wherever the sensor stops, a good mark passes the check, and a wild one doesn't" {
  minutes = each(1..=60)
  (saved, sensor) = stop_after(minutes * 60, is_planned: each(false, true))
  for off in [10s, 5m] {
    now = epoch + minutes * 1m + off
    for days in [0, 1, 3653] {
      mark = sensor.mark_to_save(now + days * 24h)
      expect is_wild(layout, mark, saved, sensor.span, 5m) == (days > 0)
    }
  }
}

test "the largest jump that the check misses is the one that README.md gives" {
  (saved, sensor) = stop_after(0, is_planned: false)
  limit = epoch + 1h + 5m + 2ms
  expect not is_wild(layout, sensor.mark_to_save(limit - 1us), saved, sensor.span, 5m)
  expect is_wild(layout, sensor.mark_to_save(limit), saved, sensor.span, 5m)
}

fn parsed(text: Str) -> Id<Reading> { Id<Reading>.parse(text) else panic("it's an identifier") }

test "after the span is shortened, marks pass until a gap and two ticks after the saved one" {
  saved = parsed("0000DR2100ZZZ")
  sensor = ReservingGenerator.resume(layout, 7, saved, span: 1m)
  (elapsed, text, is_called_wild) = each(
    (10s, "0000DR2140ZZZ", false),
    (3600s, "0000DYRW00ZZZ", false),
    (3905.001s, "0000F40940ZZZ", false),
    (3905.002s, "0000F40980ZZZ", true),
  )
  mark = sensor.mark_to_save(epoch + elapsed)
  expect mark.text() == text
  expect is_wild(layout, mark, saved, sensor.span, 5m) == is_called_wild
}

test "the check answers wild if either mark has no time" {
  too_wide = parsed("8000000000W00")
  good = parsed("0000DR2100ZZZ")
  expect is_wild(layout, too_wide, good, 1h, 5m) and is_wild(layout, good, too_wide, 1h, 5m)
}
