import system { FakeLog, FakeStdout }

test "each photo gets an answer that's as specific as its evidence" {
  var stdout = FakeStdout.new()
  code = with Console = edit stdout, Log = FakeLog.new() { main() }
  expect code == 0
  expect stdout.out.utf8_lossy().lines() == [
    "Threshold 0.55 gets 1 of 5 wrong.",
    "A clear photo: Norwich terrier (0.90)",
    "Torn between terriers: terrier (0.90)",
    "Torn between dogs: dog (0.95)",
    "More beagle than dog: beagle (0.70)",
    "A blur: animal (1.00)",
  ]
}
