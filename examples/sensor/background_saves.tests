// How the sensor handles the news of a background save. lives.tests also has saves that overlap.
import system { FakeDisk }
import ./main { confirm_saved, epoch, label, layout, save, set_up, shut_down, start }
import ./storage

with Fs, Disk, FileInfo, FileControl = FakeDisk.new()

test "news of a save that comes after a planned restart repeats nothing" {
  set_up()
  var sensor = start(7)
  var last = label(edit sensor, epoch + 5s)
  mark = sensor.mark_to_save(epoch + 6s)
  expect mark.text() == "0000DR5Y00ZZZ"
  save(mark)
  shut_down(edit sensor)
  if each(false, true) { confirm_saved(edit sensor) }  // Nor does news spoil the closing mark.
  sensor = start(7)
  confirm_saved(edit sensor)
  for second in 7..=3606 {
    last = label(edit sensor, epoch + second * 1s)
    expect layout.time_of(last) == epoch + second * 1s
  }

  sensor = start(7)
  for second in 7..=3606 {
    id = label(edit sensor, epoch + second * 1s)
    expect last < id
    last = id
  }
}

test "news in good time spares the next hour's readings a save" {
  set_up()
  var sensor = start(7)
  _ = label(edit sensor, epoch + 5s)
  mark = sensor.mark_to_save(epoch + 1800s)
  save(mark)
  confirm_saved(edit sensor)
  changes = Disk.changes_tried
  for second in 1801..=5400 { _ = label(edit sensor, epoch + second * 1s) }
  expect Disk.changes_tried == changes
}

test "while the storage is missing, a save and its news are refused, and what's reserved is used" {
  storage.mount_and_install()
  set_up()
  var sensor = start(7)
  _ = label(edit sensor, epoch + 5s)
  mark = sensor.mark_to_save(epoch + 1800s)

  storage.unmount()
  before = sensor
  expect save(mark) fails :not_set_up
  expect confirm_saved(edit sensor) fails :not_set_up
  expect sensor == before
  expect label(edit sensor, epoch + 3605s).text() == "0000DR2100W00"
  expect label(edit sensor, epoch + 3606s) fails :not_set_up

  storage.remount()
  expect label(edit sensor, epoch + 3606s).text() == "0000DR5Y00W00"
}
