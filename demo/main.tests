import system { FakeLog, FakeStdout }

// Even noise of up to n levels has a contrast near 2n(n + 1) / 3, which is 1.3, 13.3 and 60 here.
test "a rougher patch has more contrast and less uniformity" {
  var stdout = FakeStdout.new()
  code = with Console = edit stdout, Log = FakeLog.new() { main() }
  expect code == 0
  expect stdout.out.utf8_lossy().lines().last_items(3) == [
    "polished: contrast 1.5, uniformity 0.1146",
    "brushed: contrast 10.9, uniformity 0.0151",
    "sanded: contrast 58.9, uniformity 0.0059",
  ]
}
