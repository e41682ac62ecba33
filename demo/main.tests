import system { FakeLog, FakeStdout }

test "the demo compares the two surveys" {
  var stdout = FakeStdout.new()
  code = with Console = edit stdout, Log = FakeLog.new() { main() }
  expect code == 0
  expect stdout.out.utf8_lossy().lines() == [
    "Shared boundaries: [18, 35]",
    "18 to 34: 100 in the north, 90 in the south",
    "35 and over: 200 in the north, 170 in the south",
    "18 to 29 in the north: between 40 and 100",
    "18 to 29 in the south: exactly 70",
    "18 to 29 in both: between 110 and 170",
    "A record of 25 to 34 is recoded as 18 to 34",
    "It has no place in the south's brackets: 25 to 34 straddles the boundary at 30",
  ]
}
