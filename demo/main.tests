import system { FakeStdout }

test "the demo lists and times each changeover" {
  var stdout = FakeStdout.new()
  with Console = edit stdout { main() }
  expect stdout.out.utf8_lossy().lines() == [
    "White hood to white door (4 s)",
    "  1. adjust: flow_rate",
    "  2. adjust: fan_air",
    "White door to red door (67 s)",
    "  1. full flush",
    "  2. refill: color, hose_set",
    "  3. adjust: bell_speed",
    "Red door to red door (0 s)",
  ]
}
