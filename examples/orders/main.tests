// The clock is a fake, so the output is exact, and doesn't depend on this machine's date.
import clock { FakeClock }
import system { FakeLog, FakeStdout }

test "README.md's example counts on through a clock step and a restart" {
  var stdout = FakeStdout.new()
  var clock = FakeClock { ms: 1_803_891_600_000, frozen: true }  // 2027-03-01 09:00
  code = with Clock = edit clock, Console = edit stdout, Log = FakeLog.new() { main() }
  expect code == 0

  // These are tick 5,130,000,000 and worker 7, with the counters 0, 1 and 2.
  expect stdout.out.utf8_lossy() == "00K3HCPG00W00 < 00K3HCPG00W01 < 00K3HCPG00W02\n"
}
