// Large rounds that an organizer could write out by hand, but that need backing up. They have to
// fit in the default budget. The items are numbers, ranked from 1 at the top.

import pairing { Miss, Options, Pair, Round, SideLimits, next_round }

fn up_to(last: Int) -> List<Int> { List.filled_by(last, at => at + 1) }

fn pairs(sides: [(Int, Int)]) -> List<Pair<Int>> {
  sides.map(((first, second)) => Pair { first, second })
}

// 1-2, 3-4 and so on.
fn neighbors(last: Int) -> Round<Int> {
  Round { pairs: up_to(last / 2).map(i => Pair { first: 2 * i - 1, second: 2 * i }) }
}

test "two dropouts among 1,500 who take sides by turns cause one clash" {
  ranking = up_to(1500).filter(item => item != 2 and item != 4)
  options = Options { side_limits: SideLimits { lead: 1, run: 1, clashes: :if_needed } }
  next = next_round(ranking, [neighbors(1500)], (_, _) => false, options)

  var expected = pairs([(3, 1)])
  for n in 8..=1500 by 4 { expected += pairs([(n, n - 3), (n - 2, n - 1)]) }
  expect next.round == Round { pairs: expected }
  expect next.missed_out == [Miss { item: 3, limit: :lead }]
}

test "one pair among 1,200 partners has to meet again" {
  options = Options { repeats: :if_needed }
  next = next_round(up_to(1200), [neighbors(1200)], (a, b) => a == 1200 and b != 1199, options)

  var expected = List<Pair<Int>>()
  for n in 4..=1192 by 4 { expected += pairs([(n - 1, n - 3), (n - 2, n)]) }
  expected += pairs([(1195, 1193), (1194, 1197), (1196, 1198), (1200, 1199)])
  expect next.round == Round { pairs: expected }
}

test "the weakest 700 of 1,401 are one club" {
  next = next_round(up_to(1401), [], (a, b) => a >= 702 and b >= 702)

  var expected = pairs([(1, 2)])
  for n in 3..=701 {
    expected += pairs([if n % 2 == 1 { (n + 699, n) } else { (n, n + 699) }])
  }

  expect next.round == Round { pairs: expected, bye: 1401 }
}

test "the third of 20,000 may only meet the two above it" {
  next = next_round(up_to(20_000), [], (a, b) => a == 3 and b > 3)

  var expected = pairs([(1, 3), (4, 2)])
  for n in 8..=20_000 by 4 { expected += pairs([(n - 3, n - 2), (n, n - 1)]) }
  expect next.round == Round { pairs: expected }
}

test "the last of 20,000 may meet nobody" {
  expect next_round(up_to(20_000), [], (a, _) => a == 20_000) fails :impossible
}

test "all the mentees among 20,001 are spared, and there's one too many" {
  set_time_limit(120s)
  ranking = up_to(20_001)
  mentees = ranking.filter(item => item % 2 == 1)
  next = next_round(ranking, [], (a, b) => a % 2 == b % 2, spared: mentees)

  var expected = List<Pair<Int>>()
  for n in 4..=20_000 by 4 { expected += pairs([(n - 3, n - 2), (n, n - 1)]) }
  expect next.round == Round { pairs: expected, bye: 20_001 }
}
