// Pairs each item in a ranked list with one close to it, avoiding earlier partners and forbidden
// pairs, and rotating byes.

pub module

import ./src/history { History }
import ./src/search

// Two items that meet.
pub data Pair<T> { first: T, second: T }

// Who meets whom, and who sits out.
pub data Round<T> { pairs: List<Pair<T>>, bye: T? = none }

pub type Problem =
  | listed_twice(Size)        // The item at this index of the ranking is also listed above it.
  | paired_with_itself(Size)  // The earlier round at this index pairs an item with itself.
  | impossible                // No round keeps the rules.

Problem is Shown {
  fn text(self) -> Text {
    match self {
      :listed_twice(index) => "the item at index {index} of the ranking is listed twice"
      :paired_with_itself(index) => "the earlier round at index {index} pairs an item with itself"
      :impossible => "every way to pair the items has a forbidden pair or a repeat"
    }
  }
}

// Pairs the items of `ranking`, whose best is first, given the `earlier` rounds. Two items are kept
// apart if `is_forbidden` is true of them in either order.
pub fn next_round<T: Key + Copy + Owned>(
  ranking: [T],
  earlier: [Round<T>],
  is_forbidden: pure fn(T, T) -> Bool,
) -> Round<T> fails Problem {
  history = History.of(ranks_of(ranking), earlier)
  choices = search.pair_up(ranking.size, (chooser, partner) => {
    if chooser == search.bench { return history.extra_byes(partner) == 0 }
    history.times_met(chooser, partner) == 0
      and not is_forbidden(ranking[chooser], ranking[partner])
      and not is_forbidden(ranking[partner], ranking[chooser])
  }) else fail :impossible

  var round = Round<T> { pairs: [] }
  for choice in choices {
    if choice.chooser == search.bench {
      round.bye = ranking[choice.partner]
    } else {
      round.pairs.push(Pair { first: ranking[choice.chooser], second: ranking[choice.partner] })
    }
  }

  round
}

// Maps each item to its index in the ranking.
fn ranks_of<T: Key + Copy + Owned>(ranking: [T]) -> Map<T, Size> fails Problem {
  var ranks = Map<T, Size>()
  for rank, item in ranking {
    if ranks.put(item, rank) is not none { fail :listed_twice(rank) }
  }

  ranks
}
