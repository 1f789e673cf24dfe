import system { FakeLog, FakeStdout }

test "the demo tells each product's history" {
  var stdout = FakeStdout.new()
  code = with Console = edit stdout, Log = FakeLog.new() { main() }
  expect code == 0
  expect stdout.out.utf8_lossy().lines() == [
    "tools/saw",
    "  appeared at $20 by 2026-03-01",
    "  went from $20 to $24 between 2026-03-02 and 2026-03-04",
    "garden/hose",
    "  appeared at $15 between 2026-03-01 and 2026-03-02",
    "  disappeared between 2026-03-02 and 2026-03-03",
    "  returned at $12 between 2026-03-04 and 2026-03-05",
    "On 2026-03-03",
    "  tools/saw: unknown",
    "  garden/hose: not for sale",
  ]
}
