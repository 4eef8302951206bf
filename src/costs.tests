// The search never gives the checks a round that it should have beaten, so they're tried on some
// here, along with the prices that it found for the best one.

import ../pairing { Pair }
import ./budget { Budget }

const ranking = [0, 1, 2]

fn round(first: Size, second: Size, bye: Size) -> Round<Size> {
  Round { pairs: [Pair { first, second }], bye }
}

fn prices_for(history: History, repeats: Repeats) -> Prices {
  var budget = Budget { left: 1000 }
  search.pair_up(
    3,
    choice => of_choice(choice, ranking, history, repeats, (_, _) => false),
    edit budget,
  ).prices
}

// 0 has met 1 twice and 2 once, 1 has met 2 three times, and 1 has sat out.
fn crowded() -> History {
  pairs = [(0, 1), (0, 1), (0, 2), (1, 2), (1, 2), (1, 2)].map(((first, second)) => Pair {
    first,
    second,
  })

  History.of(ranking, [Round { pairs, bye: 1 }])
}

test "a needless second bye or repeat is noticed" {
  history = crowded()
  prices = prices_for(history, :if_needed)
  verdicts = [round(0, 1, bye: 2), round(0, 2, bye: 1), round(1, 2, bye: 0)].map(each => {
    is_cheapest(each, prices, ranking, history, :if_needed, (_, _) => false)
  })

  expect verdicts == [true, false, false]
}

test "a round is only ruled out if there's none" {
  history = crowded()
  prices = prices_for(history, :refused)
  expect rule_out_every_round(prices, ranking, history, :refused, (_, _) => false)
  expect not rule_out_every_round(prices, ranking, history, :if_needed, (_, _) => false)
  expect not rule_out_every_round(Prices {}, ranking, history, :refused, (_, _) => false)
}
