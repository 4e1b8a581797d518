import system { FakeLog, FakeStdout }

test "the demo interrupts, shortens, replaces, drops, resumes and repeats" {
  var stdout = FakeStdout.new()
  code = with Console = edit stdout, Log = FakeLog.new() { main() }
  expect code == 0
  expect stdout.out.utf8_lossy() == """
    0.0s start 0 first: Traffic is slow ahead. Expect a short delay.
    0.8s stop  0 interrupted(3)
    0.8s start 3 first: Turn left.
    1.0s drop  1 replaced(4)
    1.2s stop  3 finished
    1.2s start 0 resumed: Expect a short delay.
    1.4s drop  2 stale
    2.0s stop  0 finished
    2.0s start 4 first: Arriving at 5:25.
    2.6s stop  4 finished
    3.0s start 5 first: Arriving at 5:25.
    3.6s stop  5 finished

    """
}
