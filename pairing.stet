// Pairs each item in a ranked list with one close to it, avoiding earlier partners and forbidden
// pairs, rotating byes and balancing sides.

pub module

must only panic explicitly

part terms, src/verify, src/proofs/limits

import ./src/check
import ./src/detours
import ./src/event { Event, are_ranks_of, has_ranks_of, none_is_better }
import ./src/history { History }
import ./src/lists { lookup }
import ./src/prices { Prices }
import ./src/seating { Choice, bench }
import ./src/sides

// Two items that meet, by the sides that they take, such as white and black, or host and guest.
pub data Pair<T> { first: T, second: T }

// Who meets whom, and who sits out.
pub data Round<T> { pairs: List<Pair<T>>, bye: T? = none }

// A new round, whose pairs are listed from the top down, the reasons for its far pairs, and those
// who didn't get the side that they were due, in the order of their pairs.
pub data Pairing<T> { round: Round<T>, detours: List<Detour<T>>, missed_out: List<Miss<T>> = [] }

// An item that didn't get the side that it was due, and the limit that made it due.
pub data Miss<T> { item: T, limit: Limit }

pub type Limit = lead | run

// Two items that were paired although they're far apart in rank.
pub data Detour<T> {
  higher: T,
  lower: T,
  distance: Distance,
  // How many of the items between them `higher` went past for each reason.
  passed_over: Map<Reason, Int>,
}

// Why an item went past one that was nearer. If several apply, the first of them is given.
pub table Reason   | phrase: Str {
  sitting_out      | "sitting out"
  taken            | "taken by a higher rank"
  forbidden        | "forbidden"
  // They'd be back to back, and the pair that was made isn't. Or that's true of both or neither,
  // and they've met more often.
  met_before       | "met before"
  // They'd clash. If clashes are permitted, the pair that was made doesn't, and is as much of a
  // repeat.
  same_side        | "due the same side"
  // Without that item, the rest couldn't have been paired, or only with worse repeats or more
  // clashes.
  needed_elsewhere | "needed to pair the rest"
}

// Such as "2 met before, 1 forbidden".
pub fn Detour.why(self) -> Text {
  @passed_over.map((reason, count) => "{count} {reason.phrase}").join(", ")
}

// Whether earlier partners may meet again. With `if_needed` they only do when the round can't be
// completed otherwise, or to spare someone a bye out of turn. Then as few pairs as possible are
// back to back, which means that they met in the last of the earlier rounds.
pub type Repeats = refused | if_needed

// A difference in rank, which is 1 for neighbors.
pub type Distance = Size where it >= 1

// An item that has reached one of these limits on a side is due the other side. If it has reached
// both, its lead decides. The defaults are those of chess.
pub data SideLimits {
  // How many more times an item may have one side than the other.
  lead: Times = 2,
  // How many times running it may have one side.
  run: Times = 2,
  clashes: Clashes,
}

// Whether two items that are due the same side may meet. With `if_needed`, as few do as the byes
// and repeats allow.
pub type Clashes = refused | if_needed

pub type Times = Size where it >= 1

pub data Options {
  repeats: Repeats = :refused,
  // A pair that's more than this many places apart gets a Detour. It doesn't affect who meets whom.
  near: Distance = 2,
  // How many steps may go into backing up. A step is a look at one item or one possible pair. The
  // first pass from the top down is free.
  work_budget: Size = 1_000_000_000,
  // Without these, nobody is due a side.
  side_limits: SideLimits? = none,
}

pub type Problem =
  | listed_twice(Size)  // The item at this index of the ranking is also listed above it.
  | paired_with_itself(Size)  // The earlier round at this index pairs an item with itself.
  | impossible  // No round keeps the rules.
  | out_of_budget  // Backing up needed more steps than the work budget. A round may still exist.

Problem is Shown {
  fn text(self) -> Text {
    match self {
      :listed_twice(index) => "the item at index {index} of the ranking is listed twice"
      :paired_with_itself(index) => "the earlier round at index {index} pairs an item with itself"
      :impossible =>
        "every way to pair the items has a forbidden pair, or a refused repeat or clash"
      :out_of_budget => "the search for a pairing needs a larger work_budget"
    }
  }
}

// Pairs the items of `ranking`, whose best is first, given the `earlier` rounds, oldest first. Two
// items are kept apart if `is_forbidden` is true of them in either order. A `spared` item doesn't
// sit out if another that's just as due the bye can, with no worse repeats and no more clashes.
pub fn next_round<T: Key + Copy + Owned>(
  ranking: [T],
  earlier: [Round<T>],
  is_forbidden: pure fn(T, T) -> Bool,
  options: Options = Options {},
  spared: [T] = [],
) -> Pairing<T> fails Problem {
  spec limits = options.side_limits
  spec rules = Rules { ranking, earlier, repeats: options.repeats, limits }

  // The first four claims are the rules of SPEC.md.

  // Each ranked item is in exactly one pair or has the bye, and nothing else is in the round.
  claim if succeeds {
    every item: T {
      result.round.places_of(item) == if ranking.has(item) { 1 } else { 0 }
    }
  }

  // No pair is forbidden.
  claim if succeeds {
    every pair in result.round.pairs {
      not is_forbidden(pair.first, pair.second) and not is_forbidden(pair.second, pair.first)
    }
  }

  // No pair has met before, unless the caller permits it.
  claim if succeeds and options.repeats is :refused {
    every past in earlier {
      every pair in result.round.pairs { not past.has_met(pair.first, pair.second) }
    }
  }

  // Nobody sits out twice if the round could be completed with a first-time bye.
  claim if succeeds and result.round.bye is some(item) and has_sat_out(item, earlier) {
    every other: Round<T> {
      if rules.allow(other, is_forbidden) and other.bye is some(instead) {
        has_sat_out(instead, earlier)
      }
    }
  }

  // The next ones say that the round is allowed, and when a call may fail.

  // No pair clashes, unless the caller permits it.
  claim if succeeds and limits?.clashes == :refused {
    every pair in result.round.pairs { not is_clash(pair.first, pair.second, earlier, limits) }
  }

  // So the round is one of those that other claims compare it with.
  claim if succeeds { rules.allow(result.round, is_forbidden) }

  // It's only called impossible if no round is allowed.
  claim if fails :impossible {
    every other: Round<T> { not rules.allow(other, is_forbidden) }
  }

  // With clashes permitted, it's only impossible if it would be without limits.
  claim if fails :impossible and limits?.clashes == :if_needed {
    every other: Round<T> { not rules.without_limits().allow(other, is_forbidden) }
  }

  // A round that needs no backing up never runs out of budget, however small that is.
  claim if fails :out_of_budget {
    needs_backing_up(ranking, earlier, is_forbidden, limits, spared)
  }

  // Malformed input is always refused, and good input is never refused as malformed.
  claim (fails :listed_twice(_) | :paired_with_itself(_)) == not is_well_formed(ranking, earlier)
  claim if fails problem and problem is :listed_twice(_) | :paired_with_itself(_) {
    problem.is_fault_in(ranking, earlier)
  }

  claim terminates

  // These compare it with every allowed round, by each of five drawbacks in turn.

  // No allowed round gives the bye to someone who has waited longer for it.
  claim if succeeds {
    every other: Round<T> {
      if rules.allow(other, is_forbidden) {
        result.round.bye_wait(earlier) >= other.bye_wait(earlier)
      }
    }
  }

  // None that has as fair a bye has fewer back-to-back pairs.
  claim if succeeds {
    every other: Round<T> {
      if rules.allow(other, is_forbidden)
          and other.bye_wait(earlier) == result.round.bye_wait(earlier) {
        result.round.back_to_back_count(earlier) <= other.back_to_back_count(earlier)
      }
    }
  }

  // And none that's as good in both those ways has fewer earlier meetings.
  claim if succeeds {
    every other: Round<T> {
      if rules.allow(other, is_forbidden)
          and other.bye_wait(earlier) == result.round.bye_wait(earlier)
          and other.back_to_back_count(earlier) == result.round.back_to_back_count(earlier) {
        result.round.earlier_meetings(earlier) <= other.earlier_meetings(earlier)
      }
    }
  }

  // And none that's as good in all three has fewer clashes.
  claim if succeeds {
    every other: Round<T> {
      if rules.allow(other, is_forbidden)
          and other.bye_wait(earlier) == result.round.bye_wait(earlier)
          and other.back_to_back_count(earlier) == result.round.back_to_back_count(earlier)
          and other.earlier_meetings(earlier) == result.round.earlier_meetings(earlier) {
        result.round.clash_count(earlier, limits) <= other.clash_count(earlier, limits)
      }
    }
  }

  // A spared item only sits out if every round that's as good in all four has one sit out.
  claim if succeeds and result.round.sits_out_one_of(spared) {
    every other: Round<T> {
      if rules.allow(other, is_forbidden) and other.ties_with(result.round, earlier, limits) {
        other.sits_out_one_of(spared)
      }
    }
  }

  // These say that three kinds of harm are never done needlessly.

  // Nobody meets an earlier partner if a round with as fair a bye has no repeat.
  claim if succeeds and result.round.earlier_meetings(earlier) > 0 {
    every other: Round<T> {
      if rules.allow(other, is_forbidden)
          and other.bye_wait(earlier) >= result.round.bye_wait(earlier) {
        other.earlier_meetings(earlier) > 0
      }
    }
  }

  // Nobody has the same partner two rounds running if a round with as fair a bye has no such pair.
  claim if succeeds and earlier.last() is some(last) and result.round.shares_a_pair_with(last) {
    every other: Round<T> {
      if rules.allow(other, is_forbidden)
          and other.bye_wait(earlier) >= result.round.bye_wait(earlier) {
        other.shares_a_pair_with(last)
      }
    }
  }

  // Nobody sits out two rounds running if anyone else could sit out instead.
  claim if succeeds and result.round.bye is some(item) and earlier.last()?.bye == item {
    every other: Round<T> {
      if rules.allow(other, is_forbidden) and other.bye is some(instead) { instead == item }
    }
  }

  // The last ones are about sides.

  // If one of a pair is due a side and they don't clash, nobody gets the wrong side. In any other
  // pair, the first side goes to the smaller lead of firsts over seconds.
  claim if succeeds {
    every pair in result.round.pairs {
      first_due = side_due(pair.first, earlier, limits)
      second_due = side_due(pair.second, earlier, limits)
      if first_due != second_due {
        first_due != -1 and second_due != 1
      } else {
        lead_of(pair.first, pairs_in(earlier)) <= lead_of(pair.second, pairs_in(earlier))
      }
    }
  }

  // Those who didn't get the side that they were due are listed, in order, and nobody else is.
  claim if succeeds {
    result.missed_out == result.round.pairs.flat_map(pair => {
      miss_of(pair.first, 1, earlier, limits) + miss_of(pair.second, -1, earlier, limits)
    })
  }

  // With clashes refused, an item that has always been within both limits still is.
  claim if succeeds and limits is some(given) and given.clashes is :refused {
    every item in ranking {
      if has_stayed_within(item, pairs_in(earlier), given) {
        is_within(item, pairs_in(earlier) + result.round.pairs, given)
      }
    }
  }

  event = Event.new(ranking, earlier, options.repeats, options.side_limits, spared)
  found = event.pair_up(is_forbidden, options.work_budget)
  choices = found.choices else {
    verify_impossible(event, found.prices, is_forbidden)
    fail :impossible
  }

  ranks = with_sides(choices, event.history, options.side_limits)
  round = with_items(ranks, ranking)
  verify_allowed(round, ranks, event, is_forbidden)
  verify_best(round, ranks, event, found.prices, is_forbidden)

  proof all_stay_within(round, ranking, earlier, options.side_limits)
  proof misses_go_by_item(ranks.pairs, round.pairs, event)

  Pairing {
    round,
    detours: detours.explain(choices, event, is_forbidden, options.near),
    missed_out: misses_in(ranks, event),
  }
}

// Makes a round of ranks, and gives each its side.
fn with_sides(choices: [Choice], history: History, limits: SideLimits?) -> Round<Size> {
  claim every pair in result.pairs {
    pair.first < history.sides.size
      and pair.second < history.sides.size
      and sides.are_in_order(history.sides[pair.first], history.sides[pair.second], limits)
  }

  var round = Round<Size> { pairs: [] }
  for choice in choices {
    Choice { chooser, partner } = choice
    if chooser == bench {
      round.bye = partner
      continue
    }

    side = sides.side_of_higher(
      lookup(history.sides, chooser),
      lookup(history.sides, partner),
      round.pairs.size,
      limits,
    )
    (first, second) = if side is :first { (chooser, partner) } else { (partner, chooser) }
    round.pairs.push(Pair { first, second })
  }

  round
}

// The items that a round of ranks gives one side, although they're due the other.
fn misses_in<T: Key + Copy + Owned>(round: Round<Size>, event: Event<T>) -> List<Miss<T>> {
  claim result
    == round.pairs.flat_map(pair => miss_at(pair.first, 1, event) + miss_at(pair.second, -1, event))

  Event { ranking, history, limits, .. } = event
  var misses = List<Miss<T>>()
  for at, pair in round.pairs {
    invariant misses == round.pairs[..at].flat_map(
      done => miss_at(done.first, 1, event) + miss_at(done.second, -1, event)
    )

    if history.due(pair.first, limits) is some(due) and due.side is :second {
      misses.push(Miss { item: lookup(ranking, pair.first), limit: due.limit })
    }

    if history.due(pair.second, limits) is some(due) and due.side is :first {
      misses.push(Miss { item: lookup(ranking, pair.second), limit: due.limit })
    }
  }

  misses
}

spec fn miss_at<T: Key + Copy + Owned>(rank: Size, side: Int, event: Event<T>) -> [Miss<T>] {
  if rank >= event.ranking.size { return [] }
  miss_of(event.ranking[rank], side, event.earlier, event.limits)
}

// Puts items in place of ranks.
fn with_items<T: Copy + Owned>(round: Round<Size>, ranking: [T]) -> Round<T> {
  Round {
    pairs: round.pairs.map(pair => Pair {
      first: lookup(ranking, pair.first),
      second: lookup(ranking, pair.second),
    }),
    bye: round.bye.map(rank => lookup(ranking, rank)),
  }
}
