import system { FakeLog, FakeStdout }

test "the last round explains why Ann meets Di" {
  var stdout = FakeStdout.new()
  code = with Console = edit stdout, Log = FakeLog.new() { main() }
  expect code == 0
  expect stdout.out.utf8_lossy().lines().last_items(6) == [
    "Round 4: Ann, Bo, Ed, Cy, Di, Flo, Gus",
    "  Ann has white against Di",
    "  Bo has white against Ed",
    "  Gus has white against Flo",
    "  Cy sits out",
    "  Ann went 4 places down to Di: 1 forbidden, 1 met before, 1 sitting out",
  ]
}
