import system { FakeLog, FakeStdout }

test "the demo prints each of its parts" {
  var stdout = FakeStdout.new()
  code = with Console = edit stdout, Log = FakeLog.new() { main() }
  expect code == 0

  printed = stdout.out.utf8_lossy()
  lines = printed.lines()
  expect lines[0] == "softmax: 0.2447 0.6652 0.0000 0.0900"
  expect lines[1] == "  at a temperature of 0.5: 0.1173 0.8668 0.0000 0.0159"
  expect lines[2] == "  at a temperature of 2: 0.3072 0.5065 0.0000 0.1863"
  expect lines[3].starts_with("ln at the single level: [0, 2.302585")
  expect lines[10] == " :-+*#%@@@@@@@@@@@@@@@@@%#*+-:"
  expect lines[18].ends_with("an error of 3.00e-8")
  expect lines[20].starts_with("F32 exp within 1e-12 is refused")
}
