// What counts against a round, and the checks that the search missed no round that costs less.

import ../pairing { Repeats, Round }
import ./amounts { Cost, total }
import ./history { History }
import ./lists { lookup }
import ./prices { Prices }
import ./search { Choice }

// What a choice counts against a round, or none if it can't be made.
pub fn of_choice<T>(
  choice: Choice,
  ranking: [T],
  history: History,
  repeats: Repeats,
  is_forbidden: pure fn(T, T) -> Bool,
) -> Cost? {
  Choice { chooser, partner } = choice
  if chooser == search.bench { return of_bye(partner, history) }
  if are_kept_apart(lookup(ranking, chooser), lookup(ranking, partner), is_forbidden) {
    return none
  }

  times_met = history.times_met(chooser, partner)
  if times_met == 0 or repeats is :if_needed { times_met } else { none }
}

// One extra bye outweighs all the repeats that a round could have.
fn of_bye(rank: Size, history: History) -> Cost {
  i128(history.extra_byes(rank)) * (history.meeting_count + 1)
}

pub fn are_kept_apart<T>(a: T, b: T, is_forbidden: pure fn(T, T) -> Bool) -> Bool {
  is_forbidden(a, b) or is_forbidden(b, a)
}

// Whether the prices show that no round costs less than this round of ranks.
pub fn is_cheapest<T>(
  round: Round<Size>,
  prices: Prices,
  ranking: [T],
  history: History,
  repeats: Repeats,
  is_forbidden: pure fn(T, T) -> Bool,
) -> Bool {
  seats = search.seats(ranking.size)
  bye_cost = if round.bye is some(rank) { of_bye(rank, history) } else { 0 }
  cost = bye_cost + total(round.pairs, pair => history.times_met(pair.first, pair.second))
  2 * cost <= prices.floor(seats) and prices.fit(seats, (a, b) => {
    of_choice(Choice.of(a, b), ranking, history, repeats, is_forbidden)
  })
}

// Whether the prices show that there's no round. If each choice that can be made were free, any
// round would cost 0, so none can exist if the floor is above that.
pub fn rule_out_every_round<T>(
  prices: Prices,
  ranking: [T],
  history: History,
  repeats: Repeats,
  is_forbidden: pure fn(T, T) -> Bool,
) -> Bool {
  seats = search.seats(ranking.size)
  prices.floor(seats) > 0 and prices.fit(seats, (a, b) => {
    if of_choice(Choice.of(a, b), ranking, history, repeats, is_forbidden) is none {
      none
    } else {
      0
    }
  })
}
