// What counts against a round, and the checks that the search missed no round that costs less.

part proofs/costs, proofs/first_pass

import ../pairing {
  Pair, Repeats, Round, is_distinct, is_next_to_sit_out, is_well_formed, may_meet_anew,
  needs_backing_up, pairs_in, runs_out_of_partners, times_met,
}
import ./amounts { Cost, total }
import ./history { History }
import ./lists { lookup }
import ./prices { Prices, ends_of, no_way_is_below_the_floor, pair_price_basics, pairs_up }
import ./search { Choice, all_seats, gets_stuck, is_free, takes }

// What a choice counts against a round, or none if it can't be made.
pub fn of_choice<T>(
  choice: Choice,
  ranking: [T],
  history: History,
  repeats: Repeats,
  is_forbidden: pure fn(T, T) -> Bool,
) -> Cost? {
  claim if history.byes.size == ranking.size and choice.partner < ranking.size {
    if choice.chooser == search.bench {
      result is some(cost) and cost == cost_of_byes(history.byes[choice.partner], history)
    } else if may_meet(choice.chooser, choice.partner, ranking, history, repeats, is_forbidden) {
      result is some(cost) and cost == history.times_met(choice.chooser, choice.partner)
    } else {
      result is none
    }
  }

  Choice { chooser, partner } = choice
  if chooser == search.bench { return of_bye(partner, history) }
  if are_kept_apart(lookup(ranking, chooser), lookup(ranking, partner), is_forbidden) {
    return none
  }

  meetings = history.times_met(chooser, partner)
  if meetings == 0 or repeats is :if_needed { meetings } else { none }
}

// One extra bye outweighs all the repeats that a round could have.
fn of_bye(rank: Size, history: History) -> Cost {
  i128(history.extra_byes(rank)) * (history.meeting_count + 1)
}

pub fn are_kept_apart<T>(a: T, b: T, is_forbidden: pure fn(T, T) -> Bool) -> Bool {
  is_forbidden(a, b) or is_forbidden(b, a)
}

// Whether the prices show that no round costs less than this round of ranks.
pub fn is_cheapest<T>(
  round: Round<Size>,
  prices: Prices,
  ranking: [T],
  history: History,
  repeats: Repeats,
  is_forbidden: pure fn(T, T) -> Bool,
) -> Bool {
  claim if result and history.byes.size == ranking.size {
    prices_fit(prices, :as_they_are, ranking, history, repeats, is_forbidden)
      and 2 * cost_of_ranks(round, history) <= prices.exact_floor(all_seats(ranking.size))
  }

  bye_cost = if round.bye is some(rank) { of_bye(rank, history) } else { 0 }
  cost = bye_cost + total(round.pairs, pair => history.times_met(pair.first, pair.second))
  2 * cost <= prices.floor(search.seats(ranking.size))
    and fit(prices, :as_they_are, ranking, history, repeats, is_forbidden)
}

// Whether the prices show that there's no round. If each choice that can be made were free, any
// round would cost 0, so none can exist if the floor is above that.
pub fn rule_out_every_round<T>(
  prices: Prices,
  ranking: [T],
  history: History,
  repeats: Repeats,
  is_forbidden: pure fn(T, T) -> Bool,
) -> Bool {
  claim if result and history.byes.size == ranking.size {
    prices_fit(prices, :as_if_free, ranking, history, repeats, is_forbidden)
      and prices.exact_floor(all_seats(ranking.size)) > 0
  }

  prices.floor(search.seats(ranking.size)) > 0
    and fit(prices, :as_if_free, ranking, history, repeats, is_forbidden)
}

// How the choices that can be made are counted.
pub type Counting = as_they_are | as_if_free

fn fit<T>(
  prices: Prices,
  counting: Counting,
  ranking: [T],
  history: History,
  repeats: Repeats,
  is_forbidden: pure fn(T, T) -> Bool,
) -> Bool {
  claim if result and history.byes.size == ranking.size {
    prices_fit(prices, counting, ranking, history, repeats, is_forbidden)
  }

  seats = search.seats(ranking.size)
  is_fit = prices.fit(seats, (a, b) => {
    cost = try of_choice(Choice.of(a, b), ranking, history, repeats, is_forbidden)
    if counting is :as_if_free { 0 } else { cost }
  })

  prove every a in 0..ranking.size, b in 0..ranking.size {
    if is_fit
        and history.byes.size == ranking.size
        and a != b
        and prices.of_pair(a, b) > counting.in_halves(history.times_met(a, b)) {
      not may_meet(a, b, ranking, history, repeats, is_forbidden)
    }
  } by {
    pair_price_basics(prices, a, b)
    prove seats[a + ranking.size % 2] == a and seats[b + ranking.size % 2] == b
  }

  prove every rank, byes in history.byes {
    if is_fit and history.byes.size == ranking.size and ranking.size % 2 == 1 {
      prices.of_pair(search.bench, rank) <= counting.in_halves(cost_of_byes(byes, history))
    }
  } by {
    pair_price_basics(prices, search.bench, rank)
    prove seats[0] == search.bench and seats[rank + 1] == rank
    prove cost_of_byes(byes, history) >= 0
  }

  is_fit
}

// The claims are written in these terms.

// Whether no choice that can be made has a price above its cost.
pub spec fn prices_fit<T>(
  prices: Prices,
  counting: Counting,
  ranking: [T],
  history: History,
  repeats: Repeats,
  is_forbidden: pure fn(T, T) -> Bool,
) -> Bool {
  history.byes.size == ranking.size
    and (every a in 0..ranking.size, b in 0..ranking.size {
      if a != b and prices.of_pair(a, b) > counting.in_halves(history.times_met(a, b)) {
        not may_meet(a, b, ranking, history, repeats, is_forbidden)
      }
    })
    and every rank, byes in history.byes {
      if ranking.size % 2 == 1 {
        prices.of_pair(search.bench, rank) <= counting.in_halves(cost_of_byes(byes, history))
      }
    }
}

spec fn Counting.in_halves(self, cost: Int) -> Int {
  if self is :as_if_free { 0 } else { 2 * cost }
}

spec fn may_meet<T>(
  a: Size,
  b: Size,
  ranking: [T],
  history: History,
  repeats: Repeats,
  is_forbidden: pure fn(T, T) -> Bool,
) -> Bool {
  a < ranking.size
    and b < ranking.size
    and not is_forbidden(ranking[a], ranking[b])
    and not is_forbidden(ranking[b], ranking[a])
    and (repeats is :if_needed or history.times_met(a, b) == 0)
}

spec fn cost_of_byes(byes: Int, history: History) -> Int {
  (byes - history.fewest_byes) * (history.meeting_count + 1)
}

pub spec fn cost_of_ranks(round: Round<Size>, history: History) -> Int {
  round.pairs.sum(pair => history.times_met(pair.first, pair.second))
    + if round.bye is some(rank) and rank < history.byes.size {
      cost_of_byes(history.byes[rank], history)
    } else {
      0
    }
}

pub spec fn cost_of_round<T: Equal>(round: Round<T>, earlier: [Round<T>], history: History) -> Int {
  round.earlier_meetings(earlier)
    + if round.bye is none { 0 } else { cost_of_byes(round.earlier_byes(earlier), history) }
}
