import system { FakeStdout }

test "the demo prints and times each changeover's sheet" {
  var stdout = FakeStdout.new()
  with Console = edit stdout { main() }
  expect stdout.out.utf8_lossy().lines() == [
    "White hood to white door (4 s)",
    "adjust: flow_rate",
    "  flow_rate: 320 -> 260",
    "adjust: fan_air",
    "  fan_air: 280 -> 240",
    "",
    "White door to red door (67 s)",
    "full flush",
    "refill: color, hose_set",
    `  color: "arctic white" -> "signal red"`,
    "  hose_set: narrow -> wide",
    "adjust: bell_speed",
    "  bell_speed: 45000 -> 50000",
    "",
    "Red door to red door (0 s)",
  ]
}
