import system { FakeLog, FakeStdout }

test "the demo's keys keep increasing through a burst, a clock step and a restart" {
  var stdout = FakeStdout.new()
  code = with Console = edit stdout, Log = FakeLog.new() { main() }
  expect code == 0
  expect stdout.out.utf8_lossy().lines() == [
    "0000054SE0008  2027-01-01T12:00:00.000Z  shard 2  counter 0  two shards in one millisecond",
    "0000054SE0004  2027-01-01T12:00:00.000Z  shard 1  counter 0  a burst",
    "0000054SE0005  2027-01-01T12:00:00.000Z  shard 1  counter 1  a burst",
    "0000054SE0006  2027-01-01T12:00:00.000Z  shard 1  counter 2  a burst",
    "0000054SE0007  2027-01-01T12:00:00.000Z  shard 1  counter 3  a burst",
    "0000054SE0404  2027-01-01T12:00:00.001Z  shard 1  counter 0  the counter was full, so it borrowed a tick",
    "0000054SE0405  2027-01-01T12:00:00.001Z  shard 1  counter 1  the clock stepped back an hour",
    "0000054SE0406  2027-01-01T12:00:00.001Z  shard 1  counter 2  a restart, with the clock still behind",
    "0000054SHX004  2027-01-01T12:00:01.000Z  shard 1  counter 0  the clock caught up",
    "Shipping order 0000054SHX004 to customer 0000054SNT004",
  ]
}
