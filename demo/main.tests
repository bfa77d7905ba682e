import system { FakeLog, FakeStdout }

test "the shop drops twice, and is told how to recover" {
  var stdout = FakeStdout.new()
  code = with Console = edit stdout, Log = FakeLog.new() { main() }
  expect code == 0
  printed = stdout.out.utf8_lossy()
  expect printed.lines().filter(line => line.starts_with("  run ")) == [
    "  run full on database, card, node 1, node 2 (penalty 0)",
    "  run read-only on replica for database (penalty 5)",
    "  run offline on local cache (penalty 0)",
  ]

  expect printed.contains("repairing database and node 2 gives full")
  expect printed.contains("losing local cache leaves no mode")
}
