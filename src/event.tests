// The search never gives the checks a round that it should have beaten, so they're tried on some
// here, along with the prices that it found for the best one.

const ranking = [0, 1, 2]

// 0 has met 1 twice and 2 once, 1 has met 2 three times, and 1 has sat out.
fn crowded() -> List<Round<Int>> {
  met = [(0, 1), (0, 1), (0, 2), (1, 2), (1, 2), (1, 2)]
  [Round { pairs: met.map(((first, second)) => Pair { first, second }), bye: 1 }]
}

fn round(first: Size, second: Size, bye: Size) -> Round<Size> {
  Round { pairs: [Pair { first, second }], bye }
}

fn none_forbidden(_a: Int, _b: Int) -> Bool { false }

test "a needless second bye or repeat is noticed" {
  earlier = crowded()
  event = Event.new(ranking, earlier, :if_needed)
  prices = event.pair_up(none_forbidden, 1000).prices
  expect event.is_cheapest(round(0, 1, bye: 2), prices, none_forbidden)
  expect not event.is_cheapest(round(0, 2, bye: 1), prices, none_forbidden)
  expect not event.is_cheapest(round(1, 2, bye: 0), prices, none_forbidden)
}

test "a needless back-to-back pair is noticed, although it has no more meetings" {
  earlier = crowded() + [Round { pairs: [Pair { first: 1, second: 0 }] }]
  event = Event.new(ranking, earlier, :if_needed)
  prices = event.pair_up(none_forbidden, 1000).prices
  expect event.is_cheapest(round(1, 2, bye: 0), prices, none_forbidden)
  expect not event.is_cheapest(round(0, 1, bye: 2), prices, none_forbidden)
}

test "a round is only ruled out if there's none" {
  earlier = crowded()
  event = Event.new(ranking, earlier, :refused)
  prices = event.pair_up(none_forbidden, 1000).prices
  expect event.is_impossible(prices, none_forbidden)
  expect not event.is_impossible(Prices {}, none_forbidden)
  expect not Event.new(ranking, earlier, :if_needed).is_impossible(prices, none_forbidden)
}

test "a needless clash is noticed" {
  // 0 and 1 are due the second side.
  earlier: List<Round<Int>> = [Round { pairs: [0, 1].map(first => Pair { first, second: 9 }) }]
  event = Event.new(ranking, earlier, :refused, SideLimits { lead: 1, clashes: :if_needed })
  prices = event.pair_up(none_forbidden, 1000).prices
  expect event.is_cheapest(round(2, 0, bye: 1), prices, none_forbidden)
  expect not event.is_cheapest(round(1, 0, bye: 2), prices, none_forbidden)
}

test "a spared item's needless bye is noticed" {
  event = Event.new(ranking, [], :refused, spared: [2])
  prices = event.pair_up(none_forbidden, 1000).prices
  expect event.is_cheapest(round(0, 2, bye: 1), prices, none_forbidden)
  expect not event.is_cheapest(round(0, 1, bye: 2), prices, none_forbidden)
}
