// Pairs each item in a ranked list with one close to it, avoiding earlier partners and forbidden
// pairs, rotating byes and balancing sides.

pub module

import ./src/budget { Budget, Exhausted }
import ./src/history { History }
import ./src/search { Choice }
import ./src/sides

// Two items that meet, by the sides that they take, such as white and black, or host and guest.
pub data Pair<T> { first: T, second: T }

// Who meets whom, and who sits out.
pub data Round<T> { pairs: List<Pair<T>>, bye: T? = none }

// Whether earlier partners may meet again. With `if_needed` they only do when the round can't be
// completed otherwise, or to spare someone an extra bye.
pub type Repeats = refused | if_needed

pub data Options {
  repeats: Repeats = :refused,
  // How many steps may go into backing up. A step is a look at one item or one possible pair. The
  // first pass from the top down is free.
  work_budget: Size = 1_000_000_000,
}

pub type Problem =
  | listed_twice(Size)  // The item at this index of the ranking is also listed above it.
  | paired_with_itself(Size)  // The earlier round at this index pairs an item with itself.
  | impossible  // No round keeps the rules.
  | out_of_budget  // Backing up needed more steps than the work budget. A round may still exist.

Problem is Shown {
  fn text(self) -> Text {
    match self {
      :listed_twice(index) => "the item at index {index} of the ranking is listed twice"
      :paired_with_itself(index) => "the earlier round at index {index} pairs an item with itself"
      :impossible => "every way to pair the items has a forbidden pair or a refused repeat"
      :out_of_budget => "the search for a pairing needs a larger work_budget"
    }
  }
}

// Pairs the items of `ranking`, whose best is first, given the `earlier` rounds, oldest first. Two
// items are kept apart if `is_forbidden` is true of them in either order.
pub fn next_round<T: Key + Copy + Owned>(
  ranking: [T],
  earlier: [Round<T>],
  is_forbidden: pure fn(T, T) -> Bool,
  options: Options = Options {},
) -> Round<T> fails Problem {
  history = History.of(ranks_of(ranking), earlier)
  var budget = Budget { left: options.work_budget }
  found = search.pair_up(ranking.size, choice => {
    cost_of(choice, history, options.repeats, (a, b) => is_forbidden(ranking[a], ranking[b]))
  }, edit budget) catch Exhausted(_) {
    fail :out_of_budget
  }

  round_of(found else fail :impossible, ranking, history)
}

// Puts items in place of ranks, and gives each its side.
fn round_of<T: Copy + Owned>(choices: [Choice], ranking: [T], history: History) -> Round<T> {
  var round = Round<T> { pairs: [] }
  for choice in choices {
    Choice { chooser, partner } = choice
    if chooser == search.bench {
      round.bye = ranking[partner]
      continue
    }

    side = sides.side_of_higher(history.sides[chooser], history.sides[partner], round.pairs.size)
    (first, second) = if side is :first { (chooser, partner) } else { (partner, chooser) }
    round.pairs.push(Pair { first: ranking[first], second: ranking[second] })
  }

  round
}

// What a choice counts against a round, or none if it can't be made.
fn cost_of(
  choice: Choice,
  history: History,
  repeats: Repeats,
  is_forbidden: fn(Size, Size) -> Bool,
) -> Size? {
  Choice { chooser, partner } = choice

  // One extra bye outweighs all the repeats that a round could have.
  if chooser == search.bench {
    return history.extra_byes(partner) * (history.meeting_count + 1)
  }

  if is_forbidden(chooser, partner) or is_forbidden(partner, chooser) { return none }
  times_met = history.times_met(chooser, partner)
  if times_met == 0 or repeats is :if_needed { times_met } else { none }
}

// Maps each item to its index in the ranking.
fn ranks_of<T: Key + Copy + Owned>(ranking: [T]) -> Map<T, Size> fails Problem {
  var ranks = Map<T, Size>()
  for rank, item in ranking {
    if ranks.put(item, rank) is not none { fail :listed_twice(rank) }
  }

  ranks
}
