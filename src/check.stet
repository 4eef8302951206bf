// Checks a finished round against the caller's own input. It shares nothing with the search, so a
// mistake there can't get out as a round that breaks these rules.

import ../pairing { Pair, Round, pairs_in, times_met }

// Whether the round has each ranked item once, and nothing else.
pub fn places_everyone<T: Key + Copy + Owned>(round: Round<T>, ranking: [T]) -> Bool {
  claim result == every item: T {
    round.places_of(item) == if ranking.has(item) { 1 } else { 0 }
  }

  var unplaced = Set.of(ranking)
  for at, pair in round.pairs {
    invariant every item: T {
      round.pairs[..at].count(done => done.first == item)
          + round.pairs[..at].count(done => done.second == item)
        == if ranking.has(item) and not unplaced.has(item) { 1 } else { 0 }
    }

    invariant every item in unplaced { ranking.has(item) }

    if not unplaced.swap_remove(pair.first) or not unplaced.swap_remove(pair.second) {
      return false
    }
  }

  if round.bye is some(item) and not unplaced.swap_remove(item) { return false }
  unplaced.is_empty()
}

pub fn has_forbidden<T>(round: Round<T>, is_forbidden: pure fn(T, T) -> Bool) -> Bool {
  round.pairs.any(
    pair => is_forbidden(pair.first, pair.second) or is_forbidden(pair.second, pair.first)
  )
}

pub fn has_repeat<T: Key + Copy + Owned>(round: Round<T>, earlier: [Round<T>]) -> Bool {
  claim result == any past in earlier {
    any pair in round.pairs { past.has_met(pair.first, pair.second) }
  }

  made = Set.of(round.pairs)
  earlier.any(past => past.pairs.any(pair => {
    made.has(pair) or made.has(Pair { first: pair.second, second: pair.first })
  }))
}

// A round that has no repeat has no earlier meetings to count.
pub proof fn repeats_nothing<T: Equal>(round: Round<T>, earlier: [Round<T>]) {
  claim every pair in round.pairs {
    if every past in earlier { not past.has_met(pair.first, pair.second) } {
      times_met(pair.first, pair.second, pairs_in(earlier)) == 0
    }
  }
}
