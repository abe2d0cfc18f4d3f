import system { FakeLog, FakeStdout }

test "two updates are accepted, and two are refused" {
  var stdout = FakeStdout.new()
  code = with Console = edit stdout, Log = FakeLog.new() { main() }
  printed = stdout.out.utf8_lossy()
  expect code == 0 and printed.count("  accepted: ") == 2
  expect printed.lines().filter_map(line => line.strip_prefix("  refused: ")) == [
    `lines[sku="nut"].cents can't change, since lines is frozen`,
    `lines[sku="bolt"] can't change, since lines is frozen`,
    "payment.reference is already set",
    "revision can't decrease",
    "history can only be added to",
  ]
}
