import random
import ./budget { Exhausted }

fn steps_to_choose(edit line: [Seat], cost: fn(Choice) -> Cost?) -> Size {
  var budget = Budget { left: 1_000_000 }
  choose_nearest(edit line, line.size, cost, Prices {}, edit budget)
  1_000_000 - budget.left
}

test "each look for a nearer partner is paid for" {
  half = each(1, 5, 50)

  // Each pair is looked at twice. A chooser who has its neighbor only looks at the next chooser.
  var line = List<Seat>.filled_by(2 * half, rank => rank)
  expect steps_to_choose(edit line, _ => 0) == 2 * half + (half - 1)

  // With the top half paired with the bottom half, each looks at all the pairs below it.
  line = List.filled_by(2 * half, at => at / 2 + half * (at % 2))
  expect steps_to_choose(edit line, choice => {
    if choice.partner - choice.chooser == half { 0 } else { none }
  }) == 2 * half + half * (half - 1)
}

test "trading partners is paid for, and so is moving their pair to its place" {
  var line: List<Seat> = [0, 6, 1, 7, 2, 3, 4, 5]
  steps = steps_to_choose(edit line, _ => 0)
  expect line == [0, 1, 2, 3, 4, 5, 6, 7]

  // 0 looks at three seats and then at four pairs, and 6 and 7 move down two places.
  expect steps == 8 + (3 + 4 + 2) + 1 + 1

  // The bench looks at all four seats and trades, and 0 and 3 move up a place. Then 0 trades too.
  line = [bench, 0, 1, 2, 3, 4]
  expect steps_to_choose(edit line, _ => 0) == 6 + (4 + 4 + 1) + (2 + 4)
  expect line == [bench, 4, 0, 1, 2, 3]
}

test "wherever the budget runs out, choosing has paid for each pair that it looked at" (seed: u64) {
  var rng = random.new(seed), line = List<Seat>.filled_by(2 * rng.below(10), rank => rank)
  rng.shuffle(edit line)
  line =
    choices(line).sorted_by(pair => pair.chooser).flat_map(pair => [pair.chooser, pair.partner])
  var free = Set.of(choices(line))
  for a in line {
    for b in 0..a {
      if rng.below(3) == 0 { free.add(Choice.of(a, b)) }
    }
  }

  steps = rng.below(500)
  var budget = Budget { left: steps }, looks = 0
  choose_nearest(edit line, line.size, choice => {
    looks += 1
    if free.has(choice) { 0 } else { none }
  }, Prices {}, edit budget) catch Exhausted(_) {}

  expect looks <= steps - budget.left
}
