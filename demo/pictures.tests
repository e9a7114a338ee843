import system { FakeLog, FakeStdout }

// Twice the grain has about four times the contrast.
test "on one scale, only the coarse scan gets near white" {
  var stdout = FakeStdout.new()
  code = with Console = edit stdout, Log = FakeLog.new() { main() }
  expect code == 0

  lines = stdout.out.utf8_lossy().lines().map(line => "{line}")
  expect lines.size == 10
  expect lines[0] == "Fine grain, from . for 65 to @ for 54390"
  expect lines[1] == "........................................:::::::::::---------"
  expect lines[5] == "Coarse grain, from . for 65 to @ for 54390"
  expect lines[6] == "...................:::::::-------=-======+++***#@@@@@@@@@@@@"
}
