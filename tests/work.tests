// The claims allow any round that needs backing up to run out of budget. This says how much is
// enough.

import pairing { Options, Pair, Pairing, Round, SideLimits, next_round }
import random

test "a round of repeats needs steps in proportion to the cube of its size" {
  size = each(20, 21, 50, 51, 100, 101)
  side_limits = each<SideLimits?>(none, SideLimits { clashes: :if_needed })
  is_sparing = each(false, true)
  var rng = random.new(u64(size))
  for _ in 0..6 {
    // Everyone has met for some laps, and some pairs have met in the next lap too.
    laps = 1 + rng.below(3)
    percent_ahead = rng.below(100)
    percent_forbidden = rng.below(15)
    var pairs = List<Pair<Int>>(), forbidden = Set<(Int, Int)>()
    for first in 0..size {
      for second in 0..first {
        times = if rng.below(100) < percent_ahead { laps + 1 } else { laps }
        pairs.grow_by(times, Pair { first, second })
        if rng.below(100) < percent_forbidden { forbidden.add((first, second)) }
      }
    }

    ranking = List.filled_by(size, rank => rank)
    spared = if is_sparing { ranking[size / 2..] } else { ranking[..0] }
    options = Options { repeats: :if_needed, work_budget: 8 * size.pow(3), side_limits }

    // At first every pair is back to back, then none is, and then those that were just chosen are.
    var earlier: List<Round<Int>> = [Round { pairs }]
    for step in 0..3 {
      round = next_round(ranking, earlier, (a, b) => forbidden.has((a, b)), options, spared).round
      expect round.pairs.size == size / 2
      earlier.push(if step == 0 { Round { pairs: [] } } else { round })
    }
  }
}

test "going past the lowest 50,000 of 100,001 entrants needs no budget" {
  ranking = List.filled_by(100_001, rank => rank)
  next = next_round(ranking, [], (_, _) => false, Options { work_budget: 0 }, ranking[50_001..])
  expect next.round.bye == 50_000
}

// As many steps for each pair of items as the default budget has among 20,001.
fn budget_for(size: Size) -> Size { Options {}.work_budget * size * size / (20_001 * 20_001) }

// Plays an event in which only a few pairs, or a few large clubs, are hard to place. A round of it
// may take some passes over all the pairs, but not one for each chooser.
fn play_crowded(
  edit rng: random.Rng,
  size: Size,
  round_count: Size,
  options: Options,
  is_forbidden: pure fn(Int, Int) -> Bool,
  percent_leaving: Int = 0,
) {
  var ranking = List.filled_by(size, item => item), rounds = List<Round<Int>>()
  var wins = List.filled(size, 0)
  limited = Options { ..options, work_budget: budget_for(size) }
  is_reranked = rng.below(2) == 0
  for _ in 0..round_count {
    round = next_round(ranking, rounds, is_forbidden, limited).round
    expect round.pairs.size == ranking.size / 2
    for pair in round.pairs { wins[[pair.first, pair.second][rng.below(2)]] += 1 }
    rounds.push(round)
    ranking.retain(_ => rng.below(100) >= percent_leaving)
    if is_reranked { ranking.sort_by(item => (-wins[item], item)) }
  }
}

test "whoever drops out, taking sides by turns needs steps in proportion to the pairs" {
  size = each(200, 201)
  percent_leaving = each(1, 3, 10)
  var rng = random.new(u64(size + percent_leaving))
  options = Options { side_limits: SideLimits { lead: 1, run: 1, clashes: :if_needed } }
  for _ in 0..8 {
    play_crowded(edit rng, size, 6, options, (_, _) => false, percent_leaving)
  }
}

test "whoever has to meet again, a round needs steps in proportion to the pairs" {
  size = each(200, 201)
  var rng = random.new(u64(size))
  for _ in 0..20 {
    picky = [rng.below(size), size - 1][rng.below(2)]
    only = (picky + size - 1 - [0, rng.below(size - 1)][rng.below(2)]) % size
    options = Options { repeats: :if_needed }
    play_crowded(edit rng, size, 4, options, (a, b) => a == picky and b != only)
  }
}

test "wherever its large clubs are ranked, a round needs steps in proportion to the pairs" {
  size = each(200, 201)
  club_size = each(size / 2, size * 2 / 5, size / 3)
  var rng = random.new(u64(size + club_size))
  for _ in 0..8 {
    // Counting from the bottom, there are one or more clubs, and then those who are in none.
    club_count = 1 + rng.below(size / club_size)
    var clubs = List.filled_by(size, item => (size - 1 - item) / club_size)
    for _ in 0..[0, 10, size][rng.below(3)] { clubs.swap(rng.below(size), rng.below(size)) }
    play_crowded(edit rng, size, 3, Options {}, (a, b) => {
      clubs[a] == clubs[b] and clubs[a] < club_count
    })
  }
}

test "whichever entrant may meet few or none, the answer needs steps in proportion to the pairs" {
  size = each(200, 201)
  partner_count = each(0, 1, 2, 5)
  has_mentors = each(false, true)
  var rng = random.new(u64(size + partner_count))
  ranking = List.filled_by(size, item => item)
  for _ in 0..30 {
    picky = [rng.below(5), rng.below(size), size - 1 - rng.below(5)][rng.below(3)]
    reach = [4, size][rng.below(2)]
    partners = List.filled_by(partner_count, _ => (picky + size - rng.below(reach)) % size)
    spared = if rng.below(2) == 0 { [picky][..] } else { [] }
    options = Options { work_budget: budget_for(size) }
    next: Pairing<Int>? = next_round(ranking, [], (a, b) => {
      (a == picky and not partners.has(b)) or (has_mentors and a % 2 == b % 2)
    }, options, spared) catch :impossible {
      none
    }

    has_partner =
      partners.any(other => other != picky and not (has_mentors and other % 2 == picky % 2))
    can_sit_out = size % 2 == 1 and not (has_mentors and picky % 2 == 1)
    expect (next is not none) == (has_partner or can_sit_out)
  }
}

test "however they're ranked, sparing the mentees needs steps in proportion to the pairs" {
  size = each(201, 255, 259)
  var rng = random.new(u64(size))
  for _ in 0..20 {
    // The even numbers are the mentees, and there's one too many of them.
    var ranking = List.filled_by(size, item => item), rounds = List<Round<Int>>()
    if rng.below(3) == 0 { ranking.sort_by(item => item % 2) }
    if rng.below(2) == 0 { ranking.reverse() }
    for _ in 0..[0, 10, size][rng.below(3)] { ranking.swap(rng.below(size), rng.below(size)) }

    options = Options { work_budget: budget_for(size) }
    mentees = ranking.filter(item => item % 2 == 0)
    for _ in 0..3 {
      usual = next_round(ranking, rounds, (a, b) => a % 2 == b % 2, options)
      expect next_round(ranking, rounds, (a, b) => a % 2 == b % 2, options, mentees) == usual
      rounds.push(usual.round)
    }
  }
}
