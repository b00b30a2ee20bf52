import system { FakeLog, FakeStdout }

test "the demo finds the partners, the planted mistake and the fragment's type" {
  var stdout = FakeStdout.new()
  code = with Console = edit stdout, Log = FakeLog.new() { main() }
  expect code == 0
  expect stdout.out.utf8_lossy().lines() == [
    "kenyon.swc mirrors cell3.swc, scoring 0.94 and 0.95",
    "local.swc mirrors cell1.swc, scoring 0.96 and 0.96",
    "projection.swc mirrors cell2.swc, scoring 0.95 and 0.80",
    "  cell2.swc: branch [2005, 2950, 2951] has 62 µm unmatched, from node 2950",
    "the fragment fits the type projection, scoring 0.93",
  ]
}
