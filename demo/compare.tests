import system { FakeLog, FakeStdout }

// Noise has a contrast near twice its variance, which is 180,000 and 405,000 here.
test "bins let uniformity tell the two grains apart, and leave contrast alone" {
  var stdout = FakeStdout.new()
  code = with Console = edit stdout, Log = FakeLog.new() { main() }
  expect code == 0
  expect stdout.out.utf8_lossy().lines() == [
    "grain 300, without bins: contrast 185167, uniformity 0.0024",
    "grain 300, with bins:    contrast 185167, uniformity 0.0518",
    "grain 450, without bins: contrast 342027, uniformity 0.0024",
    "grain 450, with bins:    contrast 342027, uniformity 0.0314",
  ]
}
