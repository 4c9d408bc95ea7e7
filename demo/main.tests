import system { FakeLog, FakeStdout }

test "the demo mends a crack, finds a leak and names the sensors around each gap" {
  var stdout = FakeStdout.new()
  with Console = edit stdout, Log = FakeLog.new() { main() }
  expect stdout.out.utf8_lossy().lines() == [
    "The mesh is open along [2, 3] + [3, 0] + [0, 4] + [4, 2]",
    "After welding 4 to 3, its boundary is 0",
    "The tank gains 1/2 of a liter",
    "The net lift is 42 liter-meters",
    "There's a gap: [south, west] totals 1 on the fence",
    "The sensors around a gap are south, north, west",
    "The field is covered by [north, east, south] + [north, south, west]",
    "There's a gap: [east, south] totals 1 on the fence",
    "The sensors around a gap are mast, north, west",
    "The sensors around a gap are south, east, mast",
  ]
}
