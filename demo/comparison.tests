import system { FakeLog, FakeStdout }

test "the demo prints the table that's in the README" {
  var stdout = FakeStdout.new()
  code = with Console = edit stdout, Log = FakeLog.new() { main() }
  expect code == 0
  expect stdout.out.utf8_lossy().lines() == [
    "Both cover 18 to 64",
    "Bracket      Survey                             Census",
    "16 to 24     exactly 40 (40.0%), 18 to 24 only  between 0 and 20 (0.0% to 21.1%)",
    "25 to 64     exactly 60 (60.0%)                 exactly 50 (52.6% to 66.7%)",
    "65 and over  not covered                        exactly 25 (26.3% to 33.4%)",
    "Coverage     18 to 64 only                      covered",
    "Base         exactly 100                        between 75 and 95",
    "Total        100                                125",
    "Median       in 25 to 64                        in 25 to 64",
  ]
}
