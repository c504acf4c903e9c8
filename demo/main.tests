import system { FakeLog, FakeStdout }

test "the demo prices the option, and carries on when the pendulum's budget runs out" {
  set_time_limit(120s)
  var stdout = FakeStdout.new()
  code = with Console = edit stdout, Log = FakeLog.new() { main() }
  expect code == 0
  expect stdout.out.contains("estimate        10.4") and stdout.out.contains("the budget ran out")
}
