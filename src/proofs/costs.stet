// From the prices of seats to the rounds of items that next_round's claims are about.

part of costs

// If the prices fit with every pair free, and their floor is above 0, no round is allowed.
pub proof fn none_is_allowed<T: Equal>(
  other: Round<T>,
  prices: Prices,
  ranking: [T],
  earlier: [Round<T>],
  history: History,
  repeats: Repeats,
  is_forbidden: pure fn(T, T) -> Bool,
) {
  require is_well_formed(ranking, earlier) and history.describes(ranking, earlier)
  require prices_fit(prices, :as_if_free, ranking, history, repeats, is_forbidden)
  require prices.exact_floor(all_seats(ranking.size)) > 0
  claim not other.is_allowed(ranking, earlier, is_forbidden, repeats)

  if other.is_allowed(ranking, earlier, is_forbidden, repeats) {
    costs_at_least_the_floor(
      other, prices, :as_if_free, ranking, earlier, history, repeats, is_forbidden,
    )
  }
}

// If an allowed round costs no more than the floor, no other is better.
pub proof fn none_is_better<T: Equal>(
  other: Round<T>,
  round: Round<T>,
  prices: Prices,
  ranking: [T],
  earlier: [Round<T>],
  history: History,
  repeats: Repeats,
  is_forbidden: pure fn(T, T) -> Bool,
) {
  require is_well_formed(ranking, earlier) and history.describes(ranking, earlier)
  require prices_fit(prices, :as_they_are, ranking, history, repeats, is_forbidden)
  require round.places_exactly(ranking)
    and other.is_allowed(ranking, earlier, is_forbidden, repeats)
  require 2 * cost_of_round(round, earlier, history) <= prices.exact_floor(all_seats(ranking.size))
  claim round.earlier_byes(earlier) <= other.earlier_byes(earlier)
  claim if round.earlier_byes(earlier) == other.earlier_byes(earlier) {
    round.earlier_meetings(earlier) <= other.earlier_meetings(earlier)
  }

  costs_at_least_the_floor(
    other, prices, :as_they_are, ranking, earlier, history, repeats, is_forbidden,
  )
  has_each_rank_once(round, ranking)
  has_each_rank_once(other, ranking)
  each_meeting_counts_once(other, ranking, pairs_in(earlier))
  prove other.earlier_meetings(earlier) <= history.meeting_count
  prove round.earlier_meetings(earlier) >= 0
  prove (round.bye is none) == (other.bye is none)
  prove cost_of_round(round, earlier, history) <= cost_of_round(other, earlier, history)
}

proof fn costs_at_least_the_floor<T: Equal>(
  round: Round<T>,
  prices: Prices,
  counting: Counting,
  ranking: [T],
  earlier: [Round<T>],
  history: History,
  repeats: Repeats,
  is_forbidden: pure fn(T, T) -> Bool,
) {
  require is_well_formed(ranking, earlier) and history.describes(ranking, earlier)
  require prices_fit(prices, counting, ranking, history, repeats, is_forbidden)
  require round.is_allowed(ranking, earlier, is_forbidden, repeats)
  claim prices.exact_floor(all_seats(ranking.size))
    <= counting.in_halves(cost_of_round(round, earlier, history))

  has_each_rank_once(round, ranking)
  pairs_up_the_seats(round, ranking)
  no_way_is_below_the_floor(
    prices,
    all_seats(ranking.size),
    rank_pairs(round, ranking) + bye_pair(round, ranking),
  )
  prove every pair in round.pairs {
    prices.of_pair(rank_of(pair.first, ranking), rank_of(pair.second, ranking))
      <= counting.in_halves(times_met(pair.first, pair.second, pairs_in(earlier)))
  } by {
    a = rank_of(pair.first, ranking)
    b = rank_of(pair.second, ranking)
    prove ranking[a] == pair.first and ranking[b] == pair.second and a != b
    prove history.times_met(a, b) == times_met(pair.first, pair.second, pairs_in(earlier))
    prove may_meet(a, b, ranking, history, repeats, is_forbidden)
  }

  prove rank_pairs(round, ranking).sum(pair => prices.of_pair(pair.0, pair.1))
      <= counting.in_halves(round.earlier_meetings(earlier)) by {
    cases counting
  }
}

proof fn pairs_up_the_seats<T: Equal>(round: Round<T>, ranking: [T]) {
  require is_permutation(ranks_in(round, ranking), range_list(0, ranking.size))
  require (round.bye is none) == (ranking.size % 2 == 0)
  claim pairs_up(rank_pairs(round, ranking) + bye_pair(round, ranking), all_seats(ranking.size))

  ends = ends_of(rank_pairs(round, ranking) + bye_pair(round, ranking))
  ranks = range_list(0, ranking.size)
  extra = if round.bye is none { [] } else { [-1] }
  prove all_seats(ranking.size) == extra + ranks
  prove every seat in ends + all_seats(ranking.size) {
    ends.count_of(seat) == all_seats(ranking.size).count_of(seat)
  } by {
    permutation_count_of(ranks_in(round, ranking), ranks, seat)
    prove ends.count_of(seat) == extra.count_of(seat) + ranks_in(round, ranking).count_of(seat)
  }
}

proof fn has_each_rank_once<T: Equal>(round: Round<T>, ranking: [T]) {
  require is_distinct(ranking) and round.places_exactly(ranking)
  claim every pair in round.pairs {
    ranking.has(pair.first) and ranking.has(pair.second) and pair.first != pair.second
  }

  claim if round.bye is some(item) { ranking.has(item) }
  claim is_permutation(ranks_in(round, ranking), range_list(0, ranking.size))
  claim (round.bye is none) == (ranking.size % 2 == 0)

  prove every pair in round.pairs {
    ranking.has(pair.first) and ranking.has(pair.second) and pair.first != pair.second
  } by {
    prove round.places_of(pair.first) >= 1 and round.places_of(pair.second) >= 1
    prove if pair.first == pair.second { round.places_of(pair.first) >= 2 }
  }

  if round.bye is some(item) { prove round.places_of(item) >= 1 }
  ranks = ranks_in(round, ranking)
  prove every rank in ranks { 0 <= rank < ranking.size }
  prove every rank in 0..ranking.size {
    ranks.count_of(rank) == 1 and range_list(0, ranking.size).count_of(rank) == 1
  } by {
    item = ranking[rank]
    prove round.places_of(item) == 1
    prove round.pairs.count(pair => rank_of(pair.first, ranking) == rank)
      == round.pairs.count(pair => pair.first == item)
    prove round.pairs.count(pair => rank_of(pair.second, ranking) == rank)
      == round.pairs.count(pair => pair.second == item)

    pairs = rank_pairs(round, ranking)
    prove pairs.map(pair => pair.0).count_of(rank) == round.pairs.count(pair => pair.first == item)
    prove pairs.map(pair => pair.1).count_of(rank) == round.pairs.count(pair => pair.second == item)
    prove bye_pair(round, ranking).map(pair => pair.1).count_of(rank)
      == if round.bye == item { 1 } else { 0 }
  }

  prove is_permutation(ranks, range_list(0, ranking.size))
  permutation_size(ranks, range_list(0, ranking.size))
}

// An earlier pair is repeated by at most one of a round's pairs.
proof fn each_meeting_counts_once<T: Equal>(round: Round<T>, ranking: [T], past: [Pair<T>]) {
  require round.places_exactly(ranking)
  claim round.pairs.sum(pair => times_met(pair.first, pair.second, past))
    <= past.count(pair => ranking.has(pair.first) and ranking.has(pair.second))
  decreases past.size

  if past.last() is some(last) {
    rest = past[..past.size - 1]
    each_meeting_counts_once(round, ranking, rest)
    repeats = round.pairs.count(pair => last.is_between(pair.first, pair.second))
    prove every pair in round.pairs {
      times_met(pair.first, pair.second, past)
        == times_met(pair.first, pair.second, rest)
          + if last.is_between(pair.first, pair.second) { 1 } else { 0 }
    }

    prove round.pairs.sum(pair => times_met(pair.first, pair.second, past))
      == round.pairs.sum(pair => times_met(pair.first, pair.second, rest)) + repeats
    prove repeats <= round.places_of(last.first)
    prove repeats <= round.places_of(last.second)
  }
}

spec fn rank_of<T: Equal>(item: T, ranking: [T]) -> Int { ranking.find(item) else 0 }

spec fn rank_pairs<T: Equal>(round: Round<T>, ranking: [T]) -> [(Int, Int)] {
  round.pairs.map(pair => (rank_of(pair.first, ranking), rank_of(pair.second, ranking)))
}

spec fn bye_pair<T: Equal>(round: Round<T>, ranking: [T]) -> [(Int, Int)] {
  if round.bye is some(item) { [(search.bench, rank_of(item, ranking))] } else { [] }
}

spec fn ranks_in<T: Equal>(round: Round<T>, ranking: [T]) -> [Int] {
  ends_of(rank_pairs(round, ranking)) + bye_pair(round, ranking).map(pair => pair.1)
}
