import system { FakeLog, FakeStdout }

test "the demo prints each stage" {
  var stdout = FakeStdout.new()
  code = with Console = edit stdout, Log = FakeLog.new() { main() }
  expect code == 0
  expect stdout.out.utf8_lossy() == """
    As entered:
      10.0.0.0/24 -> east
      10.0.1.0/24 -> west
      10.0.2.0/23 -> east
      10.0.4.0/22 -> east
    10.0.1.9 goes west
    Compressed:
      10.0.0.0/21 -> east
      10.0.1.0/24 -> west
    Without 10.0.6.0/23:
      10.0.0.0/22 -> east
      10.0.1.0/24 -> west
      10.0.4.0/23 -> east
    First change: 10.0.6.0
    Free in 10.0.0.0/20: [10.0.6.0/23, 10.0.8.0/21]
    10.0.6.0 to 10.0.7.255: east -> nowhere
    Rollout, with a peak of 6 entries:
      add(10.0.4.0/23, "east")
      add(10.0.0.0/22, "east")
      remove(10.0.0.0/24, "east")
      remove(10.0.2.0/23, "east")
      remove(10.0.4.0/22, "east")

    """
}
