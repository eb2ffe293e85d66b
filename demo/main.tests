import system { FakeLog, FakeStdout }

// The true sizes are 2001 * (2^57 - 2^48) = 2.88e20, 144, and 5.68e8 by the area of a lens.
test "the demo's ranges hold the true sizes" {
  var stdout = FakeStdout.new()
  code = with Console = edit stdout, Log = FakeLog.new() { main() }
  expect code == 0

  printed = stdout.out.utf8_lossy()
  expect printed.lines().filter(line => not line.starts_with("  such as")) == [
    "Packets that the filter blocks: about 2.83e20 (2.71e20 to 2.91e20)",
    "Configurations that the tests cover: exactly 144",
    "Square meters that the survey saw: about 5.68e8 (5.43e8 to 5.93e8)",
  ]
  expect printed.count("  such as") == 6
}

test "discs can be as far apart as their coordinates allow" {
  far = Int.max_value() - 2
  var surveyed = Estimator<(Int, Int)>.new(100, 1)
  surveyed.add(Disc { x: far, y: -far, radius: 2 })
  surveyed.add(Disc { x: -far, y: far, radius: 2 })
  expect "{surveyed.estimate()}" == "exactly 26"
}
