// The claims allow any round that needs backing up to run out of budget. This says how much is
// enough.

import pairing { Options, Pair, Round, SideLimits, next_round }
import random

test "a round of repeats needs steps in proportion to the cube of its size" {
  size = each(20, 21, 50, 51, 100, 101)
  side_limits = each<SideLimits?>(none, SideLimits { clashes: :if_needed })
  has_names = each(false, true)
  var rng = random.new(u64(size))
  for _ in 0..6 {
    // Everyone has met for some laps, and some pairs have met in the next lap too.
    laps = 1 + rng.below(3)
    percent_ahead = rng.below(100)
    percent_forbidden = rng.below(15)
    var pairs = List<Pair<Int>>(), forbidden = Set<(Int, Int)>()
    for first in 0..size {
      for second in 0..first {
        times = if rng.below(100) < percent_ahead { laps + 1 } else { laps }
        pairs.grow_by(times, Pair { first, second })
        if rng.below(100) < percent_forbidden { forbidden.add((first, second)) }
      }
    }

    ranking = List.filled_by(size, rank => rank)
    spared = if has_names { ranking[size / 2..] } else { ranking[..0] }
    options = Options { repeats: :if_needed, work_budget: 8 * size.pow(3), side_limits }

    // At first every pair is back to back, then none is, and then those that were just chosen are.
    var earlier: List<Round<Int>> = [Round { pairs }]
    for step in 0..3 {
      round = next_round(ranking, earlier, (a, b) => forbidden.has((a, b)), options, spared).round
      expect round.pairs.size == size / 2
      earlier.push(if step == 0 { Round { pairs: [] } } else { round })
    }
  }
}

test "going past the lowest 50,000 of 100,001 entrants needs no budget" {
  ranking = List.filled_by(100_001, rank => rank)
  next = next_round(ranking, [], (_, _) => false, Options { work_budget: 0 }, ranking[50_001..])
  expect next.round.bye == 50_000
}
