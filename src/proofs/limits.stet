// Why an item that gets the side that it's due stays within the limits, and one that doesn't is
// listed.

part of pairing

proof fn all_stay_within<T: Equal>(
  round: Round<T>,
  ranking: [T],
  earlier: [Round<T>],
  side_limits: SideLimits?,
) {
  require is_well_formed(ranking, earlier) and round.places_exactly(ranking)
  claim if side_limits is some(limits) and gives_what_is_due(round, earlier, side_limits) {
    every item in ranking {
      if has_stayed_within(item, pairs_in(earlier), limits) {
        is_within(item, pairs_in(earlier) + round.pairs, limits)
      }
    }
  }

  limits = side_limits else return
  if not gives_what_is_due(round, earlier, side_limits) { return }
  prove every item in ranking {
    if has_stayed_within(item, pairs_in(earlier), limits) {
      is_within(item, pairs_in(earlier) + round.pairs, limits)
    }
  } by {
    stays_within(item, round, earlier, limits)
  }
}

spec fn gives_what_is_due<T: Equal>(
  round: Round<T>,
  earlier: [Round<T>],
  limits: SideLimits?,
) -> Bool {
  every pair in round.pairs {
    side_due(pair.first, earlier, limits) != -1 and side_due(pair.second, earlier, limits) != 1
  }
}

proof fn stays_within<T: Equal>(item: T, round: Round<T>, earlier: [Round<T>], limits: SideLimits) {
  require every past in earlier { not past.pairs_an_item_with_itself() }
  require round.places_of(item) == 1 and gives_what_is_due(round, earlier, limits)
  require has_stayed_within(item, pairs_in(earlier), limits)
  claim is_within(item, pairs_in(earlier) + round.pairs, limits)

  // So an item that's due a side by its lead isn't in a run of that side.
  run_began_within(item, pairs_in(earlier), limits)
  run_after(item, pairs_in(earlier), round.pairs)
  prove is_within(item, pairs_in(earlier), limits)
}

// An item's lead was within the limit when its current run began.
proof fn run_began_within<T: Equal>(item: T, pairs: [Pair<T>], limits: SideLimits) {
  require has_stayed_within(item, pairs, limits)
    and every pair in pairs { pair.first != pair.second }
  claim (lead_of(item, pairs) - run_of(item, pairs)).abs() <= limits.lead
  decreases pairs.size

  if pairs.size > 0 { run_began_within(item, pairs[..pairs.size - 1], limits) }
}

// What some more pairs do to the run of an item that has at most one place in them.
proof fn run_after<T: Equal>(item: T, past: [Pair<T>], pairs: [Pair<T>]) {
  require pairs.count(pair => pair.first == item) + pairs.count(pair => pair.second == item) <= 1
  claim run_of(item, past + pairs)
    == if lead_of(item, pairs) > 0 {
      max(run_of(item, past), 0) + 1
    } else if lead_of(item, pairs) < 0 {
      min(run_of(item, past), 0) - 1
    } else {
      run_of(item, past)
    }

  decreases pairs.size

  if pairs.size > 0 { run_after(item, past, pairs[..pairs.size - 1]) }
}

proof fn misses_go_by_item<T: Key + Copy + Owned>(
  ranks: [Pair<Size>],
  items: [Pair<T>],
  event: Event<T>,
) {
  require are_ranks_of(ranks, items, event.ranking)
  claim ranks.flat_map(pair => miss_at(pair.first, 1, event) + miss_at(pair.second, -1, event))
    == items.flat_map(pair => {
      miss_of(pair.first, 1, event.earlier, event.limits)
        + miss_of(pair.second, -1, event.earlier, event.limits)
    })

  decreases ranks.size

  if ranks.size > 0 {
    misses_go_by_item(ranks[..ranks.size - 1], items[..items.size - 1], event)
  }
}
