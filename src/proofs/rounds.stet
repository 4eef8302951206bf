// From the prices of seats to the rounds of items that next_round's claims are about.

part of event

// If a round costs no more than the floor, no other has a fairer bye, or as fair a one and better
// repeats, or all those as good and fewer clashes, or as few and spares the item that it doesn't.
pub proof fn none_is_better<T: Key + Copy + Owned>(
  event: Event<T>,
  round: Round<T>,
  prices: Prices,
  is_forbidden: pure fn(T, T) -> Bool,
) {
  require round.places_exactly(event.ranking)
    and event.prices_fit(prices, :as_they_are, is_forbidden)
  require 2 * event.cost_of_round(round) <= event.floor(prices)
  claim every other: Round<T> {
    if other.is_allowed(event.ranking, event.earlier, is_forbidden, event.repeats, event.limits) {
      is_no_worse(round, other, event.earlier)
        and does_no_needless_harm(round, other, event.earlier)
        and clashes_no_more(round, other, event.earlier, event.limits)
        and spares_no_less(round, other, event.earlier, event.limits, event.names)
    }
  } by {
    back_to_back_basics(other, event.earlier)
    costs_at_least_the_floor(event, other, prices, :as_they_are, is_forbidden)
    sparing_counts_least(event, round, other)
    clashes_count_least(event, round, other)
    byes_outweigh_repeats(event, round, other)
  }
}

pub spec fn is_no_worse<T: Equal>(round: Round<T>, other: Round<T>, earlier: [Round<T>]) -> Bool {
  round.bye_wait(earlier) > other.bye_wait(earlier)
    or (round.bye_wait(earlier) == other.bye_wait(earlier)
      and repeats_no_worse(round, other, earlier))
}

// Whether a round has a repeat, or a back-to-back pair, only if one with as fair a bye does too.
pub spec fn does_no_needless_harm<T: Equal>(
  round: Round<T>,
  other: Round<T>,
  earlier: [Round<T>],
) -> Bool {
  if other.bye_wait(earlier) >= round.bye_wait(earlier) {
    (if round.earlier_meetings(earlier) > 0 { other.earlier_meetings(earlier) > 0 })
      and if earlier.last() is some(last) and round.shares_a_pair_with(last) {
        other.shares_a_pair_with(last)
      }
  }
}

spec fn repeats_no_worse<T: Equal>(round: Round<T>, other: Round<T>, earlier: [Round<T>]) -> Bool {
  round.back_to_back_count(earlier) < other.back_to_back_count(earlier)
    or (round.back_to_back_count(earlier) == other.back_to_back_count(earlier)
      and round.earlier_meetings(earlier) <= other.earlier_meetings(earlier))
}

// Whether a round has no more clashes than another, if their byes and repeats are as good.
pub spec fn clashes_no_more<T: Equal>(
  round: Round<T>,
  other: Round<T>,
  earlier: [Round<T>],
  limits: SideLimits?,
) -> Bool {
  if other.bye_wait(earlier) == round.bye_wait(earlier)
      and other.back_to_back_count(earlier) == round.back_to_back_count(earlier)
      and other.earlier_meetings(earlier) == round.earlier_meetings(earlier) {
    round.clash_count(earlier, limits) <= other.clash_count(earlier, limits)
  }
}

// Whether a round only sits out a named item if another does, when they're otherwise as good.
pub spec fn spares_no_less<T: Equal>(
  round: Round<T>,
  other: Round<T>,
  earlier: [Round<T>],
  limits: SideLimits?,
  names: [T],
) -> Bool {
  if round.sits_out_one_of(names) and other.ties_with(round, earlier, limits) {
    other.sits_out_one_of(names)
  }
}

proof fn sparing_counts_least<T: Key + Copy + Owned>(
  event: Event<T>,
  round: Round<T>,
  other: Round<T>,
) {
  require round.places_exactly(event.ranking) and other.places_exactly(event.ranking)
  require event.cost_of_round(round) <= event.cost_of_round(other)
  claim event.cost_apart_from_names(round) <= event.cost_apart_from_names(other)
  claim spares_no_less(round, other, event.earlier, event.limits, event.names)

  has_each_rank_once(round, event.ranking)
  has_each_rank_once(other, event.ranking)
  if not other.ties_with(round, event.earlier, event.limits) { return }
  item = round.bye else return
  instead = other.bye else return

  if event.spared.is_empty() {
    only_the_longest_wait_is_shared(item, instead, event.earlier)
    a = rank_of(item, event.ranking)
    b = rank_of(instead, event.ranking)
    prove event.ranking[a] == item and event.ranking[b] == instead
    if item != instead {
      longest = event.history.waits.find(event.history.longest_wait) else 0
      no_wait_is_longer(event.ranking[longest], event.earlier)
      prove event.history.has_longest_wait(a) and event.history.has_longest_wait(b)
    }
  } else {
    pair_costs_add_up(event, round.pairs)
    clashes_add_up(event, round.pairs)
    pair_costs_add_up(event, other.pairs)
    clashes_add_up(event, other.pairs)
    prove event.cost_apart_from_names(round) == event.cost_apart_from_names(other)
  }
}

// Each round has a single bye, so two items have only waited as long if neither has had one.
proof fn only_the_longest_wait_is_shared<T: Equal>(a: T, b: T, rounds: [Round<T>]) {
  claim if a != b and wait_of(a, rounds) == wait_of(b, rounds) {
    wait_of(a, rounds) == rounds.size * rounds.size
  }
}

proof fn no_wait_is_longer<T: Equal>(item: T, rounds: [Round<T>]) {
  claim wait_of(item, rounds) <= rounds.size * rounds.size
}

proof fn clashes_count_least<T: Key + Copy + Owned>(
  event: Event<T>,
  round: Round<T>,
  other: Round<T>,
) {
  require round.places_exactly(event.ranking) and other.places_exactly(event.ranking)
  require event.limits?.clashes == :if_needed or other.clash_count(event.earlier, event.limits) == 0
  require event.cost_apart_from_names(round) <= event.cost_apart_from_names(other)
  claim event.cost_of_repeats_and_bye(round) <= event.cost_of_repeats_and_bye(other)
  claim clashes_no_more(round, other, event.earlier, event.limits)

  has_each_rank_once(round, event.ranking)
  has_each_rank_once(other, event.ranking)
  pair_costs_add_up(event, round.pairs)
  clashes_add_up(event, round.pairs)

  // The other round's cost comes apart in the same way.
  pair_costs_add_up(event, other.pairs)

  // So do its clashes.
  clashes_add_up(event, other.pairs)

  first_digit_decides(
    event.above_all_clashes(),
    (event.cost_of_repeats_and_bye(round), round.clash_count(event.earlier, event.limits)),
    (event.cost_of_repeats_and_bye(other), other.clash_count(event.earlier, event.limits)),
  )
}

proof fn clashes_add_up<T: Key + Copy + Owned>(event: Event<T>, pairs: [Pair<T>]) {
  claim pairs.sum(pair => event.cost_of_items(pair.first, pair.second))
    == event.cost_of_pairs(pairs) * event.above_all_clashes()
      + pairs.count(pair => is_clash(pair.first, pair.second, event.earlier, event.limits))
  decreases pairs.size

  if pairs.size > 0 { clashes_add_up(event, pairs[..pairs.size - 1]) }
}

proof fn byes_outweigh_repeats<T: Key + Copy + Owned>(
  event: Event<T>,
  round: Round<T>,
  other: Round<T>,
) {
  require round.places_exactly(event.ranking) and other.places_exactly(event.ranking)
  require event.cost_of_repeats_and_bye(round) <= event.cost_of_repeats_and_bye(other)
  claim is_no_worse(round, other, event.earlier)

  has_each_rank_once(round, event.ranking)
  has_each_rank_once(other, event.ranking)
  each_meeting_counts_once(other, event.ranking, pairs_in(event.earlier))

  // Both rounds have a bye or neither does.
  prove (round.bye is none) == (other.bye is none)

  pair_costs_add_up(event, round.pairs)
  pair_costs_add_up(event, other.pairs)

  // All the meetings cost less than a back-to-back pair.
  prove other.earlier_meetings(event.earlier) < event.history.back_to_back_cost()

  // And all the repeats cost less than an early bye.
  prove other.back_to_back_count(event.earlier) <= event.ranking.size / 2
  prove event.cost_of_pairs(other.pairs) < event.above_all_repeats()

  if round.bye is not none {
    longest = event.history.longest_wait
    first_digit_decides(
      event.above_all_repeats(),
      (longest - round.bye_wait(event.earlier), event.cost_of_pairs(round.pairs)),
      (longest - other.bye_wait(event.earlier), event.cost_of_pairs(other.pairs)),
    )
  }
}

// Numbers of two digits are in the order of their first digits, and then of their second.
proof fn first_digit_decides(base: Int, a: (Int, Int), b: (Int, Int)) {
  require 0 <= a.1 and 0 <= b.1 < base and a.0 * base + a.1 <= b.0 * base + b.1
  claim a.0 < b.0 or (a.0 == b.0 and a.1 <= b.1)
}

// A round has a back-to-back pair just if it shares one with the last round, and that's a repeat.
proof fn back_to_back_basics<T: Equal>(round: Round<T>, earlier: [Round<T>]) {
  claim (round.back_to_back_count(earlier) > 0)
    == (earlier.last() is some(last) and round.shares_a_pair_with(last))
  claim if round.back_to_back_count(earlier) > 0 { round.earlier_meetings(earlier) > 0 }
}

proof fn pair_costs_add_up<T: Key + Copy + Owned>(event: Event<T>, pairs: [Pair<T>]) {
  claim event.cost_of_pairs(pairs)
    == pairs.sum(pair => times_met(pair.first, pair.second, pairs_in(event.earlier)))
      + event.history.back_to_back_cost() * pairs.count(
        pair => is_back_to_back(pair.first, pair.second, event.earlier)
      )
  decreases pairs.size

  if pairs.size > 0 { pair_costs_add_up(event, pairs[..pairs.size - 1]) }
}

// An allowed round pairs up the seats by choices that can be made, so the floor applies to it.
proof fn costs_at_least_the_floor<T: Key + Copy + Owned>(
  event: Event<T>,
  round: Round<T>,
  prices: Prices,
  counting: Counting,
  is_forbidden: pure fn(T, T) -> Bool,
) {
  require round.is_allowed(event.ranking, event.earlier, is_forbidden, event.repeats, event.limits)
  claim if event.prices_fit(prices, counting, is_forbidden) {
    event.floor(prices) <= counting.in_halves(event.cost_of_round(round))
  }

  ranking = event.ranking
  if not event.prices_fit(prices, counting, is_forbidden) { return }
  has_each_rank_once(round, ranking)
  pairs_up_the_seats(round, ranking)
  no_way_is_below_the_floor(
    prices,
    all_seats(ranking.size),
    rank_pairs(round, ranking) + bye_pair(round, ranking),
  )
  prove every pair in round.pairs {
    prices.of_pair(rank_of(pair.first, ranking), rank_of(pair.second, ranking))
      <= counting.in_halves(event.cost_of_items(pair.first, pair.second) * event.above_sparing())
  } by {
    a = rank_of(pair.first, ranking)
    b = rank_of(pair.second, ranking)
    prove event.may_meet(a, b, is_forbidden)
      and event.pair_fits(a, b, prices, counting, is_forbidden)
  }

  if round.bye is some(item) {
    prove event.bye_fits(rank_of(item, ranking), prices, counting)
  }

  prices_add_up(event, round.pairs, prices, counting)
}

proof fn prices_add_up<T: Key + Copy + Owned>(
  event: Event<T>,
  pairs: [Pair<T>],
  prices: Prices,
  counting: Counting,
) {
  require every pair in pairs {
    prices.of_pair(rank_of(pair.first, event.ranking), rank_of(pair.second, event.ranking))
      <= counting.in_halves(event.cost_of_items(pair.first, pair.second) * event.above_sparing())
  }

  claim pairs.sum(
    pair => prices.of_pair(rank_of(pair.first, event.ranking), rank_of(pair.second, event.ranking))
  )
    <= counting.in_halves(
      pairs.sum(pair => event.cost_of_items(pair.first, pair.second)) * event.above_sparing()
    )
  decreases pairs.size

  if pairs.size > 0 {
    prices_add_up(event, pairs[..pairs.size - 1], prices, counting)
  }
}

proof fn pairs_up_the_seats<T: Equal>(round: Round<T>, ranking: [T]) {
  require is_permutation(ranks_in(round, ranking), range_list(0, ranking.size))
  require (round.bye is none) == (ranking.size % 2 == 0)
  claim pairs_up(rank_pairs(round, ranking) + bye_pair(round, ranking), all_seats(ranking.size))

  ranks = range_list(0, ranking.size)
  extra = if round.bye is none { [] } else { [-1] }
  prove all_seats(ranking.size) == extra + ranks
}

proof fn has_each_rank_once<T: Equal>(round: Round<T>, ranking: [T]) {
  require is_distinct(ranking) and round.places_exactly(ranking)
  claim every pair in round.pairs {
    ranking.has(pair.first) and ranking.has(pair.second) and pair.first != pair.second
  }

  claim if round.bye is some(item) { ranking.has(item) }
  claim is_permutation(ranks_in(round, ranking), range_list(0, ranking.size))
  claim (round.bye is none) == (ranking.size % 2 == 0)
  claim round.pairs.size == ranking.size / 2

  prove every pair in round.pairs {
    ranking.has(pair.first) and ranking.has(pair.second) and pair.first != pair.second
  } by {
    prove round.places_of(pair.first) >= 1 and round.places_of(pair.second) >= 1
    prove if pair.first == pair.second { round.places_of(pair.first) >= 2 }
  }

  if round.bye is some(item) { prove round.places_of(item) >= 1 }
  ranks = ranks_in(round, ranking)
  prove every rank in ranks { 0 <= rank < ranking.size }
  prove every rank in 0..ranking.size {
    ranks.count_of(rank) == 1 and range_list(0, ranking.size).count_of(rank) == 1
  } by {
    item = ranking[rank]
    prove round.places_of(item) == 1
    prove round.pairs.count(pair => rank_of(pair.first, ranking) == rank)
      == round.pairs.count(pair => pair.first == item)
    prove round.pairs.count(pair => rank_of(pair.second, ranking) == rank)
      == round.pairs.count(pair => pair.second == item)

    pairs = rank_pairs(round, ranking)
    prove pairs.map(pair => pair.0).count_of(rank) == round.pairs.count(pair => pair.first == item)
    prove pairs.map(pair => pair.1).count_of(rank) == round.pairs.count(pair => pair.second == item)
    prove bye_pair(round, ranking).map(pair => pair.1).count_of(rank)
      == if round.bye == item { 1 } else { 0 }
  }

  prove is_permutation(ranks, range_list(0, ranking.size))
  permutation_size(ranks, range_list(0, ranking.size))
}

// An earlier pair is repeated by at most one of a round's pairs.
proof fn each_meeting_counts_once<T: Equal>(round: Round<T>, ranking: [T], past: [Pair<T>]) {
  require round.places_exactly(ranking)
  claim round.pairs.sum(pair => times_met(pair.first, pair.second, past))
    <= past.count(pair => ranking.has(pair.first) and ranking.has(pair.second))
  decreases past.size

  if past.last() is some(last) {
    rest = past[..past.size - 1]
    each_meeting_counts_once(round, ranking, rest)
    repeats = round.pairs.count(pair => last.is_between(pair.first, pair.second))

    prove round.pairs.sum(pair => times_met(pair.first, pair.second, past))
      == round.pairs.sum(pair => times_met(pair.first, pair.second, rest)) + repeats
    prove repeats <= round.places_of(last.first)
  }
}

spec fn rank_of<T: Equal>(item: T, ranking: [T]) -> Int { ranking.find(item) else 0 }

spec fn rank_pairs<T: Equal>(round: Round<T>, ranking: [T]) -> [(Int, Int)] {
  round.pairs.map(pair => (rank_of(pair.first, ranking), rank_of(pair.second, ranking)))
}

spec fn bye_pair<T: Equal>(round: Round<T>, ranking: [T]) -> [(Int, Int)] {
  if round.bye is some(item) { [(bench, rank_of(item, ranking))] } else { [] }
}

spec fn ranks_in<T: Equal>(round: Round<T>, ranking: [T]) -> [Int] {
  ends_of(rank_pairs(round, ranking)) + bye_pair(round, ranking).map(pair => pair.1)
}
