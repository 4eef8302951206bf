// Plays whole seasons, in which items come and go, and looks at them as an entrant would. These
// tests know nothing of how a round is chosen.

import pairing { Clashes, Options, Pair, Round, SideLimits, next_round }
import random

const item_count = 12

// Plays a round among these items, in a random order of rank, and returns its bye.
fn play(edit rng: random.Rng, present: [Int], edit rounds: List<Round<Int>>) -> Int? {
  var ranking = copy present
  rng.shuffle(edit ranking)
  round = next_round(ranking, rounds, (_, _) => false, Options { repeats: :if_needed }).round
  rounds.push(round)
  round.bye
}

// How likely each item is to come to a round, in percent. Some never do, and some always do.
fn random_habits(edit rng: random.Rng) -> List<Int> {
  List.filled_by(item_count, _ => [0, 10, 50, 100][rng.below(4)])
}

fn who_comes(edit rng: random.Rng, habits: [Int]) -> List<Int> {
  var present = List<Int>()
  for item, percent in habits {
    if rng.below(100) < percent { present.push(item) }
  }

  present
}

test "whatever went before, a group that stays together takes the bye in turns" (seed: u64) {
  var rng = random.new(seed), rounds = List<Round<Int>>()
  habits = random_habits(edit rng)
  for _ in 0..rng.below(60) { _ = play(edit rng, who_comes(edit rng, habits), edit rounds) }

  group = List.filled_by(1 + 2 * rng.below(item_count / 2), item => item)
  var byes = List<Int>()
  for _ in 0..3 * group.size {
    byes.push(play(edit rng, group, edit rounds) else panic("the group is odd"))
  }

  for from in 0..=byes.size - group.size { expect byes[from..from + group.size].sorted() == group }
}

test "however rarely someone comes, they get to play between one bye and the next" (seed: u64) {
  var rng = random.new(seed), rounds = List<Round<Int>>(), owed_a_game = Set<Int>()
  habits = random_habits(edit rng)
  for _ in 0..60 {
    present = who_comes(edit rng, habits)
    bye = play(edit rng, present, edit rounds)
    if bye is some(item) and owed_a_game.has(item) {
      expect present.all(other => owed_a_game.has(other))
    }

    owed_a_game.retain(item => not present.has(item))
    if bye is some(item) { owed_a_game.add(item) }
  }
}

test "whoever is spared, nobody sits out twice while someone who came has yet to" (seed: u64) {
  var rng = random.new(seed), rounds = List<Round<Int>>(), has_sat_out = Set<Int>()
  habits = random_habits(edit rng)
  for _ in 0..30 {
    var ranking = who_comes(edit rng, habits)
    rng.shuffle(edit ranking)
    spared = ranking.filter(_ => rng.below(2) == 0)
    round =
      next_round(ranking, rounds, (_, _) => false, Options { repeats: :if_needed }, spared).round
    if round.bye is some(item) {
      if has_sat_out.has(item) { expect ranking.all(other => has_sat_out.has(other)) }
      has_sat_out.add(item)
    }

    rounds.push(round)
  }
}

test "someone who joins a tournament late, and is spared, plays at once" (seed: u64) {
  var rng = random.new(seed)
  var rounds = List<Round<Int>>()
  var present = List.filled_by(20, item => item)
  for _ in 0..rng.below(6) { _ = play(edit rng, present, edit rounds) }

  present.push(20)
  expect next_round(present, rounds, (_, _) => false).round.bye == 20
  expect next_round(present, rounds, (_, _) => false, spared: [20]).round.bye != 20
}

test "a group has at least half as many rounds as items before a dead end" {
  size = each(1..=item_count)
  side_limits = each<SideLimits?>(none, SideLimits { lead: 1, run: 1, clashes: :if_needed })
  var rng = random.new(u64(size)), ranking = List.filled_by(size, item => item)
  for _ in 0..100 {
    var rounds = List<Round<Int>>()
    while 2 * rounds.size < size {
      rng.shuffle(edit ranking)
      spared = ranking.filter(_ => rng.below(4) == 0)
      round = next_round(ranking, rounds, (_, _) => false, Options { side_limits }, spared).round
      expect round.pairs.size == size / 2
      rounds.push(round)
    }
  }
}

fn have_met(round: Round<Int>, a: Int, b: Int) -> Bool {
  round.pairs.has(Pair { first: a, second: b }) or round.pairs.has(Pair { first: b, second: a })
}

fn expect_new_partners_each_round(rounds: [Round<Int>]) {
  for at in 1..rounds.size {
    for pair in rounds[at].pairs { expect not have_met(rounds[at - 1], pair.first, pair.second) }
  }
}

test "in a year of weekly practice, nobody gets last week's partner" (seed: u64) {
  var rng = random.new(seed), rounds = List<Round<Int>>()
  var ranking = List.filled_by(3 + rng.below(item_count - 2), item => item)
  for _ in 0..52 {
    rounds.push(next_round(ranking, rounds, (_, _) => false, Options { repeats: :if_needed }).round)

    // The ranking drifts.
    at = rng.below(ranking.size - 1)
    ranking.swap(at, at + 1)
  }

  expect_new_partners_each_round(rounds)
}

test "two whose ban is lifted meet at once, but never two rounds running" {
  var rounds = List<Round<Int>>()
  for number in 1..=60 {
    next = next_round(
      [0, 1, 2, 3, 4, 5],
      rounds,
      (a, b) => { number <= 40 and a == 0 and b == 1 },
      Options { repeats: :if_needed },
    )

    rounds.push(next.round)
  }

  expect rounds.find_where(round => have_met(round, 0, 1)) == 40
  expect_new_partners_each_round(rounds)
}

// Whether an item's colors, such as "WBBW", end with too long a run or too large a lead.
fn breaks(colors: Str, limits: SideLimits) -> Bool {
  (colors.count("W") - colors.count("B")).abs() > limits.lead
    or colors.ends_with("W".repeat(limits.run + 1))
    or colors.ends_with("B".repeat(limits.run + 1))
}

test "in 200 chess events of 21 players and 7 rounds, nobody's colors break the rules" {
  limits = SideLimits { clashes: each(Clashes.all) }
  var rng = random.new(1)
  for _ in 0..200 {
    var ranking = List.filled_by(21, item => item), rounds = List<Round<Int>>()
    var colors = List<Text>.filled(21, ""), wins = List.filled(21, 0)
    for _ in 0..7 {
      round = next_round(ranking, rounds, (_, _) => false, Options { side_limits: limits }).round
      for pair in round.pairs {
        colors[pair.first].add("W")
        colors[pair.second].add("B")
        wins[[pair.first, pair.second][rng.below(2)]] += 1
      }

      expect not colors.any(each => breaks(each, limits))
      rounds.push(round)
      ranking.sort_by(item => (-wins[item], item))
    }
  }
}

test "as items come and go, the first time that one breaks a limit is listed" (
  seed: u64,
  clashes: Clashes,
) {
  var rng = random.new(seed), rounds = List<Round<Int>>()
  var colors = List<Text>.filled(item_count, ""), has_broken = Set<Int>()
  habits = random_habits(edit rng)
  limits = SideLimits { lead: 1 + rng.below(3), run: 1 + rng.below(3), clashes }
  for _ in 0..40 {
    var ranking = who_comes(edit rng, habits)
    rng.shuffle(edit ranking)
    options = Options { repeats: :if_needed, side_limits: limits }
    next = next_round(ranking, rounds, (_, _) => false, options) catch :impossible {
      expect clashes is :refused
      continue
    }

    for pair in next.round.pairs {
      colors[pair.first].add("W")
      colors[pair.second].add("B")
    }

    for item in ranking.filter(each => not has_broken.has(each)) {
      expect breaks(colors[item], limits) == next.missed_out.any(miss => miss.item == item)
      if breaks(colors[item], limits) { has_broken.add(item) }
    }

    rounds.push(next.round)
  }

  if clashes is :refused { expect has_broken.is_empty() }
}
