import system { FakeLog, FakeStdout }

test "the jobs fill two machines exactly, and one fits nowhere" {
  var stdout = FakeStdout.new()
  code = with Console = edit stdout, Log = FakeLog.new() { main() }
  expect code == 0
  expect stdout.out.utf8_lossy().lines() == [
    "Machine 1: database, builds, metrics (spare: 0 cores, 0 GB)",
    "Machine 2: replica, web, cache, search (spare: 0 cores, 0 GB)",
    "No machine for training: it needs more memory than a machine has",
    "2 machines. That meets the lower bound, so it's the fewest possible.",
  ]
}
