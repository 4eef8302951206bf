// From the prices of seats to the rounds of items that next_round's claims are about.

part of event

// If a round costs no more than the floor, no other has a fairer bye, or as fair a one and better
// repeats, or all those as good and fewer clashes, or as few and spares the item that it doesn't.
pub proof fn none_is_better<T: Key + Copy + Owned>(
  event: Event<T>,
  round: Round<T>,
  ranks: Round<Size>,
  prices: Prices,
  is_forbidden: pure fn(T, T) -> Bool,
) {
  require round.places_exactly(event.ranking) and has_ranks_of(ranks, round, event.ranking)
  require event.prices_fit(prices, :as_they_are, is_forbidden)
  require 2 * event.exact_cost(ranks) <= event.floor(prices)
  claim every other: Round<T> {
    if event.allows(other, is_forbidden) { event.is_as_good(round, other) }
  } by {
    back_to_back_basics(round, event.earlier)
    back_to_back_basics(other, event.earlier)
    costs_at_least_the_floor(event, other, prices, :as_they_are, is_forbidden)
    weights_rank_rounds(event, round, other, is_forbidden)
    drawbacks_decide(event, round, other)
  }

  costs_add_up(event, ranks.pairs, round.pairs)
  prove event.exact_cost(ranks) == event.weights.weigh(event.drawbacks_of_round(round))
}

pub spec fn Event.is_as_good(self, round: Round<T>, other: Round<T>) -> Bool {
  is_no_worse(round, other, @earlier)
    and does_no_needless_harm(round, other, @earlier)
    and clashes_no_more(round, other, @earlier, @limits)
    and spares_no_less(round, other, @earlier, @limits, @spared)
}

pub spec fn is_no_worse<T: Equal>(round: Round<T>, other: Round<T>, earlier: [Round<T>]) -> Bool {
  round.bye_wait(earlier) > other.bye_wait(earlier)
    or (round.bye_wait(earlier) == other.bye_wait(earlier)
      and repeats_no_worse(round, other, earlier))
}

// Whether a round has a repeat, or a back-to-back pair, only if one with as fair a bye does too.
pub spec fn does_no_needless_harm<T: Equal>(
  round: Round<T>,
  other: Round<T>,
  earlier: [Round<T>],
) -> Bool {
  if other.bye_wait(earlier) >= round.bye_wait(earlier) {
    (if round.earlier_meetings(earlier) > 0 { other.earlier_meetings(earlier) > 0 })
      and if earlier.last() is some(last) and round.shares_a_pair_with(last) {
        other.shares_a_pair_with(last)
      }
  }
}

spec fn repeats_no_worse<T: Equal>(round: Round<T>, other: Round<T>, earlier: [Round<T>]) -> Bool {
  round.back_to_back_count(earlier) < other.back_to_back_count(earlier)
    or (round.back_to_back_count(earlier) == other.back_to_back_count(earlier)
      and round.earlier_meetings(earlier) <= other.earlier_meetings(earlier))
}

// Whether a round has no more clashes than another, if their byes and repeats are as good.
pub spec fn clashes_no_more<T: Equal>(
  round: Round<T>,
  other: Round<T>,
  earlier: [Round<T>],
  limits: SideLimits?,
) -> Bool {
  if other.bye_wait(earlier) == round.bye_wait(earlier)
      and other.back_to_back_count(earlier) == round.back_to_back_count(earlier)
      and other.earlier_meetings(earlier) == round.earlier_meetings(earlier) {
    round.clash_count(earlier, limits) <= other.clash_count(earlier, limits)
  }
}

// Whether a round only sits out a spared item if another does, when they're otherwise as good.
pub spec fn spares_no_less<T: Equal>(
  round: Round<T>,
  other: Round<T>,
  earlier: [Round<T>],
  limits: SideLimits?,
  spared: [T],
) -> Bool {
  if round.sits_out_one_of(spared) and other.ties_with(round, earlier, limits) {
    other.sits_out_one_of(spared)
  }
}

spec fn Event.drawbacks_of_round(self, round: Round<T>) -> Drawbacks {
  item = round.bye else return @drawbacks_of_pairs(round.pairs)
  Drawbacks {
    ..@drawbacks_of_pairs(round.pairs),
    earliness: @history.longest_wait - wait_of(item, @earlier),
    spared_byes: if @worth_sparing.has(item) { 1 } else { 0 },
  }
}

spec fn Event.drawbacks_of_pairs(self, pairs: [Pair<T>]) -> Drawbacks {
  Drawbacks {
    back_to_back: pairs.count(pair => is_back_to_back(pair.first, pair.second, @earlier)),
    meetings: pairs.sum(pair => times_met(pair.first, pair.second, pairs_in(@earlier))),
    clashes: pairs.count(pair => is_clash(pair.first, pair.second, @earlier, @limits)),
  }
}

// Whether one round has the ranks of the other's items.
pub spec fn has_ranks_of<T: Equal>(ranks: Round<Size>, round: Round<T>, ranking: [T]) -> Bool {
  are_ranks_of(ranks.pairs, round.pairs, ranking)
    and if ranks.bye is some(rank) {
      rank < ranking.size and round.bye == ranking[rank]
    } else {
      round.bye is none
    }
}

pub spec fn are_ranks_of<T: Equal>(ranks: [Pair<Size>], items: [Pair<T>], ranking: [T]) -> Bool {
  ranks.size == items.size and every at, pair in ranks {
    ranking.get(pair.first) == items[at].first and ranking.get(pair.second) == items[at].second
  }
}

proof fn costs_add_up<T: Key + Copy + Owned>(
  event: Event<T>,
  ranks: [Pair<Size>],
  items: [Pair<T>],
) {
  require are_ranks_of(ranks, items, event.ranking)
  claim ranks.sum(pair => event.weights.weigh(event.drawbacks_of_pair(pair.first, pair.second)))
    == event.weights.weigh(event.drawbacks_of_pairs(items))
  decreases ranks.size

  last = ranks.last() else return
  costs_add_up(event, ranks[..ranks.size - 1], items[..items.size - 1])
  last_pair_adds_its_cost(event, items, last.first, last.second)
}

proof fn last_pair_adds_its_cost<T: Key + Copy + Owned>(
  event: Event<T>,
  pairs: [Pair<T>],
  a: Int,
  b: Int,
) {
  require pairs.last() is some(last)
    and event.ranking.get(a) == last.first
    and event.ranking.get(b) == last.second

  spec others = event.drawbacks_of_pairs(pairs[..pairs.size - 1])
  claim event.weights.weigh(event.drawbacks_of_pairs(pairs))
    == event.weights.weigh(others) + event.weights.weigh(event.drawbacks_of_pair(a, b))

  weights_add_up(event.weights, others, event.drawbacks_of_pair(a, b))
}

// An allowed round has no more of any drawback than the weights were made for.
proof fn weights_rank_rounds<T: Key + Copy + Owned>(
  event: Event<T>,
  round: Round<T>,
  other: Round<T>,
  is_forbidden: pure fn(T, T) -> Bool,
) {
  spec ours = event.drawbacks_of_round(round)
  spec theirs = event.drawbacks_of_round(other)

  require event.allows(other, is_forbidden)
  require event.weights.weigh(ours) <= event.weights.weigh(theirs)

  claim ours.are_no_worse_than(theirs)

  has_each_rank_once(other, event.ranking)
  each_meeting_counts_once(other, event.ranking, pairs_in(event.earlier))
  cheaper_is_no_worse(event.weights, ours, theirs)
}

// The order of drawbacks is the one that next_round's claims give.
proof fn drawbacks_decide<T: Key + Copy + Owned>(
  event: Event<T>,
  round: Round<T>,
  other: Round<T>,
) {
  require round.places_exactly(event.ranking) and other.places_exactly(event.ranking)
  require event.drawbacks_of_round(round).are_no_worse_than(event.drawbacks_of_round(other))
  claim is_no_worse(round, other, event.earlier)
  claim clashes_no_more(round, other, event.earlier, event.limits)
  claim spares_no_less(round, other, event.earlier, event.limits, event.spared)

  has_each_rank_once(round, event.ranking)
  has_each_rank_once(other, event.ranking)
  if not other.ties_with(round, event.earlier, event.limits) { return }
  item = round.bye else return
  instead = other.bye else return

  // If sparing wasn't worth it, the two byes are both spared or neither is.
  if event.worth_sparing.is_empty() {
    only_the_longest_wait_is_shared(item, instead, event.earlier)
    a = rank_of(item, event.ranking)
    b = rank_of(instead, event.ranking)
    prove event.ranking[a] == item and event.ranking[b] == instead
    if item != instead {
      longest = event.history.waits.find(event.history.longest_wait) else 0
      no_wait_is_longer(event.ranking[longest], event.earlier)
      prove event.history.has_longest_wait(a) and event.history.has_longest_wait(b)
    }
  }
}

// Each round has a single bye, so two items have only waited as long if neither has had one.
proof fn only_the_longest_wait_is_shared<T: Equal>(a: T, b: T, rounds: [Round<T>]) {
  claim if a != b and wait_of(a, rounds) == wait_of(b, rounds) {
    wait_of(a, rounds) == rounds.size * rounds.size
  }
}

proof fn no_wait_is_longer<T: Equal>(item: T, rounds: [Round<T>]) {
  claim wait_of(item, rounds) <= rounds.size * rounds.size
}

// A round has a back-to-back pair just if it shares one with the last round, and that's a repeat.
proof fn back_to_back_basics<T: Equal>(round: Round<T>, earlier: [Round<T>]) {
  claim (round.back_to_back_count(earlier) > 0)
    == (earlier.last() is some(last) and round.shares_a_pair_with(last))
  claim if round.back_to_back_count(earlier) > 0 { round.earlier_meetings(earlier) > 0 }
}

// An allowed round pairs up the seats by choices that can be made, so the floor applies to it.
proof fn costs_at_least_the_floor<T: Key + Copy + Owned>(
  event: Event<T>,
  round: Round<T>,
  prices: Prices,
  counting: Counting,
  is_forbidden: pure fn(T, T) -> Bool,
) {
  require event.allows(round, is_forbidden)
  claim if event.prices_fit(prices, counting, is_forbidden) {
    event.floor(prices) <= counting.in_halves(event.weights.weigh(event.drawbacks_of_round(round)))
  }

  ranking = event.ranking
  if not event.prices_fit(prices, counting, is_forbidden) { return }
  has_each_rank_once(round, ranking)
  pairs_up_the_seats(round, ranking)
  no_way_is_below_the_floor(
    prices,
    all_seats(ranking.size),
    rank_pairs(round, ranking) + bye_pair(round, ranking),
  )
  prove every pair in round.pairs { event.is_within_its_cost(pair, prices, counting) } by {
    a = rank_of(pair.first, ranking)
    b = rank_of(pair.second, ranking)
    prove event.may_meet(a, b, is_forbidden)
      and event.pair_fits(a, b, prices, counting, is_forbidden)
  }

  if round.bye is some(item) {
    prove event.bye_fits(rank_of(item, ranking), prices, counting)
  }

  prices_add_up(event, round.pairs, prices, counting)
}

proof fn prices_add_up<T: Key + Copy + Owned>(
  event: Event<T>,
  pairs: [Pair<T>],
  prices: Prices,
  counting: Counting,
) {
  require every pair in pairs { event.is_within_its_cost(pair, prices, counting) }
  claim pairs.sum(
    pair => prices.of_pair(rank_of(pair.first, event.ranking), rank_of(pair.second, event.ranking))
  ) <= counting.in_halves(event.weights.weigh(event.drawbacks_of_pairs(pairs)))
  decreases pairs.size

  last = pairs.last() else return
  prices_add_up(event, pairs[..pairs.size - 1], prices, counting)
  last_pair_adds_its_cost(
    event,
    pairs,
    rank_of(last.first, event.ranking),
    rank_of(last.second, event.ranking),
  )
}

spec fn Event.is_within_its_cost(self, pair: Pair<T>, prices: Prices, counting: Counting) -> Bool {
  (a, b) = (rank_of(pair.first, @ranking), rank_of(pair.second, @ranking))
  @ranking.get(a) == pair.first
    and @ranking.get(b) == pair.second
    and prices.of_pair(a, b) <= counting.in_halves(@weights.weigh(@drawbacks_of_pair(a, b)))
}

proof fn pairs_up_the_seats<T: Equal>(round: Round<T>, ranking: [T]) {
  require is_permutation(ranks_in(round, ranking), range_list(0, ranking.size))
  require (round.bye is none) == (ranking.size % 2 == 0)
  claim pairs_up(rank_pairs(round, ranking) + bye_pair(round, ranking), all_seats(ranking.size))

  ranks = range_list(0, ranking.size)
  extra = if round.bye is none { [] } else { [-1] }
  prove all_seats(ranking.size) == extra + ranks
}

proof fn has_each_rank_once<T: Equal>(round: Round<T>, ranking: [T]) {
  require is_distinct(ranking) and round.places_exactly(ranking)
  claim every pair in round.pairs {
    ranking.has(pair.first) and ranking.has(pair.second) and pair.first != pair.second
  }

  claim if round.bye is some(item) { ranking.has(item) }
  claim is_permutation(ranks_in(round, ranking), range_list(0, ranking.size))
  claim (round.bye is none) == (ranking.size % 2 == 0)
  claim round.pairs.size == ranking.size / 2

  prove every pair in round.pairs {
    ranking.has(pair.first) and ranking.has(pair.second) and pair.first != pair.second
  } by {
    prove round.places_of(pair.first) >= 1 and round.places_of(pair.second) >= 1
    prove if pair.first == pair.second { round.places_of(pair.first) >= 2 }
  }

  if round.bye is some(item) { prove round.places_of(item) >= 1 }
  ranks = ranks_in(round, ranking)
  prove every rank in ranks { 0 <= rank < ranking.size }
  prove every rank in 0..ranking.size {
    ranks.count_of(rank) == 1 and range_list(0, ranking.size).count_of(rank) == 1
  } by {
    item = ranking[rank]
    prove round.places_of(item) == 1
    prove round.pairs.count(pair => rank_of(pair.first, ranking) == rank)
      == round.pairs.count(pair => pair.first == item)
    prove round.pairs.count(pair => rank_of(pair.second, ranking) == rank)
      == round.pairs.count(pair => pair.second == item)

    pairs = rank_pairs(round, ranking)
    prove pairs.map(pair => pair.0).count_of(rank) == round.pairs.count(pair => pair.first == item)
    prove pairs.map(pair => pair.1).count_of(rank) == round.pairs.count(pair => pair.second == item)
    prove bye_pair(round, ranking).map(pair => pair.1).count_of(rank)
      == if round.bye == item { 1 } else { 0 }
  }

  prove is_permutation(ranks, range_list(0, ranking.size))
  permutation_size(ranks, range_list(0, ranking.size))
}

// An earlier pair is repeated by at most one of a round's pairs.
proof fn each_meeting_counts_once<T: Equal>(round: Round<T>, ranking: [T], past: [Pair<T>]) {
  require round.places_exactly(ranking)
  claim round.pairs.sum(pair => times_met(pair.first, pair.second, past))
    <= past.count(pair => ranking.has(pair.first) and ranking.has(pair.second))
  decreases past.size

  if past.last() is some(last) {
    rest = past[..past.size - 1]
    each_meeting_counts_once(round, ranking, rest)
    repeats = round.pairs.count(pair => last.is_between(pair.first, pair.second))

    prove round.pairs.sum(pair => times_met(pair.first, pair.second, past))
      == round.pairs.sum(pair => times_met(pair.first, pair.second, rest)) + repeats
    prove repeats <= round.places_of(last.first)
  }
}

spec fn rank_of<T: Equal>(item: T, ranking: [T]) -> Int { ranking.find(item) else 0 }

spec fn rank_pairs<T: Equal>(round: Round<T>, ranking: [T]) -> [(Int, Int)] {
  round.pairs.map(pair => (rank_of(pair.first, ranking), rank_of(pair.second, ranking)))
}

spec fn bye_pair<T: Equal>(round: Round<T>, ranking: [T]) -> [(Int, Int)] {
  if round.bye is some(item) { [(bench, rank_of(item, ranking))] } else { [] }
}

spec fn ranks_in<T: Equal>(round: Round<T>, ranking: [T]) -> [Int] {
  ends_of(rank_pairs(round, ranking)) + bye_pair(round, ranking).map(pair => pair.1)
}
