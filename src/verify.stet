// The search isn't proved, so next_round passes its answer through these. Each panics if the search
// was wrong, which is how next_round's claims come to hold of every answer that's given.

part of pairing

fn verify_impossible<T: Key + Copy + Owned>(
  event: Event<T>,
  prices: Prices,
  is_forbidden: pure fn(T, T) -> Bool,
) {
  claim every other: Round<T> { not event.allows(other, is_forbidden) }

  if not event.is_impossible(prices, is_forbidden) { panic("the search gave up too soon") }
}

fn verify_allowed<T: Key + Copy + Owned>(
  round: Round<T>,
  ranks: Round<Size>,
  event: Event<T>,
  is_forbidden: pure fn(T, T) -> Bool,
) {
  proved require has_ranks_of(ranks, round, event.ranking)
  claim event.allows(round, is_forbidden)
  claim if event.repeats is :refused {
    every past in event.earlier {
      every pair in round.pairs { not past.has_met(pair.first, pair.second) }
    }
  }

  if not check.places_everyone(round, event.ranking) { panic("the search misplaced an item") }
  if check.has_forbidden(round, is_forbidden) { panic("the search made a forbidden pair") }
  if event.repeats is :refused and check.has_repeat(round, event.earlier) {
    panic("the search repeated a pair")
  }

  if event.has_refused_clash(ranks) { panic("the search made a refused clash") }
  proof check.repeats_nothing(round, event.earlier)
}

fn verify_best<T: Key + Copy + Owned>(
  round: Round<T>,
  ranks: Round<Size>,
  event: Event<T>,
  prices: Prices,
  is_forbidden: pure fn(T, T) -> Bool,
) {
  proved require has_ranks_of(ranks, round, event.ranking) and round.places_exactly(event.ranking)
  claim every other: Round<T> {
    if event.allows(other, is_forbidden) { event.is_as_good(round, other) }
  }

  if not event.is_cheapest(ranks, prices, is_forbidden) {
    panic("the search gave a needless repeat or clash, or the bye to the wrong item")
  }

  proof none_is_better(event, round, ranks, prices, is_forbidden)
}
