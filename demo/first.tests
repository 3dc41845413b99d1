import system { FakeLog, FakeStdout }

test "the first example prints what its comment says" {
  var stdout = FakeStdout.new()
  code = with Console = edit stdout, Log = FakeLog.new() { main() }
  expect code == 0 and stdout.out.utf8_lossy() == "[0, 2.302585087613637, NaN, -Infinity]\n"
}
