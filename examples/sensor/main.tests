// Runs the sensor's `main`. The other files here each test one of its rules.
import clock { FakeClock }
import system { FakeDisk, FakeEnv, FakeLog, FakeStdout }

with Fs, Disk, FileInfo, FileControl = FakeDisk.new(), Env = FakeEnv.new()

test "README.md's sensor skips its reservation after a crash, but not after a planned restart" {
  set_up()
  var stdout = FakeStdout.new()
  var clock = FakeClock { ms: 1_803_891_600_000, frozen: true }  // 2027-03-01 09:00
  code = with Clock = edit clock, Console = edit stdout, Log = FakeLog.new() { main() }
  expect code == 0

  // These are dated 09:00:00, 09:00:01, 09:00:02 and 10:00:02.001, and the mark 10:00:03.
  expect stdout.out.utf8_lossy()
    == "00K3HCPG00W00 < 00K3HCTD00W00 < 00K3HCYA00W00 < 00K3Z4CT40W00\n"
  expect io.read_text("mark") == "00K3Z4GQ00ZZZ"
}
