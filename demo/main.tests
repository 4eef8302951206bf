import pairing { Pair }
import system { FakeLog, FakeStdout }

test "the last round explains why Ann meets Di" {
  var stdout = FakeStdout.new()
  code = with Console = edit stdout, Log = FakeLog.new() { main() }
  expect code == 0
  expect stdout.out.utf8_lossy().lines().last_items(6) == [
    "Round 4: Ann, Bo, Ed, Cy, Di, Flo, Gus",
    "  Ann has white against Di",
    "  Bo has white against Ed",
    "  Gus has white against Flo",
    "  Cy sits out",
    "  Ann went 4 places down to Di: 1 forbidden, 1 met before, 1 sitting out",
  ]
}

test "anyone who missed out on a color is printed" {
  earlier = Round<Text> {
    pairs: [Pair { first: "Ann", second: "Cy" }, Pair { first: "Bo", second: "Di" }],
  }

  next = next_round<Text>(["Ann", "Bo"], [earlier, earlier], (_, _) => false, options)
  var stdout = FakeStdout.new()
  with Console = edit stdout { print_pairing(next) }
  expect stdout.out.utf8_lossy().lines()
    == ["  Bo has white against Ann", "  Bo missed out on the color due by the lead limit"]
}
