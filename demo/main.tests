import system { FakeLog, FakeStdout }

test "only the trucks within their rating pass" {
  var stdout = FakeStdout.new()
  code = with Console = edit stdout, Log = FakeLog.new() { main() }
  expect code == 0
  expect stdout.out.utf8_lossy().lines() == [
    "The table takes 46 bytes.",
    "18 t on 1.2 m: pass",
    "29.8 t on 4.8 m: pass",
    "30 t on 4.8 m: stop, too heavy",
    "10 t on 9.7 m: stop, no rating",
  ]
}
