// What the sensor keeps in its file, and how it starts from what it finds there.
import io
import system { FakeDisk }
import tickid { BadResume, Id }
import ./main { DamagedMark, Reading, epoch, label, save, saved_mark, set_up, shut_down, start }

with Fs, Disk, FileInfo, FileControl = FakeDisk.new()

test "it doesn't start afresh from a damaged mark, or save a lower one" {
  set_up()
  save(Id.from_bits(99))
  save(Id.from_bits(98))
  expect saved_mark() == Id<Reading>.from_bits(99)
  io.save("mark", "")
  expect set_up() fails :already_set_up
  expect start(7) fails DamagedMark { .. }
}

test "a new sensor that's shut down unused drops its saved mark" {
  set_up()
  var sensor = start(7)
  save(sensor.mark_to_save(epoch))
  shut_down(edit sensor)
  expect saved_mark() is none
}

test "a sensor that crashes with an unused mark saved resumes from that mark" {
  set_up()
  mark = start(7).mark_to_save(epoch + 5s)
  expect mark.text() == "0000DR2100ZZZ"
  save(mark)

  var sensor = start(7)
  expect label(edit sensor, epoch + 5s).text() == "0000DR2140W00"
}

test "a mark that was edited into lower case is read" {
  io.save("mark", "0000dr2100zzz")
  var sensor = start(7)
  expect label(edit sensor, epoch + 5s).text() == "0000DR2140W00"
  expect io.read_text("mark") == "0000DR2140ZZZ"
}

test "a mark with a newline, or NEW, is refused as damaged and left as it was" {
  text = each("0000DR2100ZZZ\n", "NEW")
  io.save("mark", text)
  expect start(7) fails DamagedMark { .. }
  expect io.read_text("mark") == text
}

test "another device's mark is refused with the reason, and left as it was" {
  (text, reason) = each(
    ("0000DR21013ZZ", "the identifier or mark belongs to worker 8"),
    ("8000000000W00", "the identifier or mark has more bits than the layout"),
  )
  io.save("mark", text)
  expect start(7) fails BadResume(problem) and "{problem}" == reason
  expect io.read_text("mark") == text
}
