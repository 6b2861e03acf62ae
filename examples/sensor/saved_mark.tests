// What the sensor keeps in its file, and how it starts from what it finds there.
import io
import system { FakeDisk }
import tickid { Id }
import ./main { DamagedMark, Reading, epoch, save, saved_mark, set_up, shut_down, start }

with Fs, Disk, FileInfo, FileControl = FakeDisk.new()

test "it doesn't start afresh from a damaged mark, or save a lower one" {
  set_up()
  save(Id.from_bits(99))
  save(Id.from_bits(98))
  expect saved_mark() == Id<Reading>.from_bits(99)
  io.save("mark", "")
  expect set_up() fails :already_set_up
  expect start(7) fails DamagedMark { .. }
}

test "a new sensor that's shut down unused drops its saved mark" {
  set_up()
  var sensor = start(7)
  save(sensor.mark_to_save(epoch))
  shut_down(edit sensor)
  expect saved_mark() is none
}
