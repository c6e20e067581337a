import system { FakeLog, FakeStdout }

fn error_on_third_day(learning_rate: F64) -> F64 {
  var heater = Controller(heating(learning_rate)), room = Room {}
  for _ in 0..2 { _ = run_day(edit heater, edit room) }
  run_day(edit heater, edit room)
}

test "learning brings the room much closer to its target" {
  expect error_on_third_day(0.0) > 1.5
  expect error_on_third_day(0.1) < 0.4
}

test "the demo shows a locked rule and a gap" {
  var stdout = FakeStdout.new()
  code = with Console = edit stdout, Log = FakeLog.new() { main() }
  printed = stdout.out.utf8_lossy()
  expect code == 0
  expect printed.contains("0.0    0.0  if room is hot then stop (locked)\n")
  expect printed.ends_with("60.0 is the fallback.\nGaps so far: 1\n")
}
