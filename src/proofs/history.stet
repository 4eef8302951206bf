// Why adding the earlier pairs one at a time gives the counts that terms.stet defines.

part of history

spec fn last_pairs<T>(rounds: [Round<T>]) -> [Pair<T>] {
  if rounds.last() is some(last) { last.pairs } else { [] }
}

// Whether just these pairs are marked as back to back.
spec fn History.marks_pairs<T: Equal>(self, ranking: [T], pairs: [Pair<T>]) -> Bool {
  every a in 0..ranking.size, b in 0..ranking.size {
    @meetings_of(a, b).is_back_to_back == (times_met(ranking[a], ranking[b], pairs) > 0)
  }
}

spec fn is_index_of<T: Key>(ranks: Map<T, Size>, ranking: [T]) -> Bool {
  (every rank, item in ranking { ranks.get(item) == rank }) and every item: T {
    if ranks.get(item) is some(rank) { rank < ranking.size and ranking[rank] == item }
  }
}

spec fn History.is_one_pair_after(
  self,
  before: History,
  first: Size?,
  second: Size?,
  is_last_round: Bool,
) -> Bool {
  @waits == before.waits
    and @sides.size == before.sides.size
    and (every rank, record in @sides {
      record.lead
        == before.sides[rank].lead
          + (if first == rank { 1 } else { 0 })
          - (if second == rank { 1 } else { 0 })
    })
    and (every rank, record in @sides {
      run = before.sides[rank].run
      record.run
        == if second == rank {
          if first == rank { -1 } else { min(run, 0) - 1 }
        } else if first == rank {
          max(run, 0) + 1
        } else {
          run
        }
    })
    and (every a in 0..@sides.size, b in 0..@sides.size {
      @times_met(a, b)
        == before.times_met(a, b)
          + if (first == a and second == b) or (first == b and second == a) { 1 } else { 0 }
    })
    and (every a in 0..@sides.size, b in 0..@sides.size {
      @meetings_of(a, b).is_back_to_back
        == (before.meetings_of(a, b).is_back_to_back
          or (is_last_round and ((first == a and second == b) or (first == b and second == a))))
    })
    and @meeting_count
      == before.meeting_count + if first is not none and second is not none { 1 } else { 0 }
}

proof fn counts_one_more<T: Key>(
  before: History,
  after: History,
  ranks: Map<T, Size>,
  ranking: [T],
  pairs: [Pair<T>],
  pair: Pair<T>,
  is_last_round: Bool,
) {
  require is_index_of(ranks, ranking) and before.counts_pairs(ranking, pairs)
  require pair.first != pair.second
  require after.is_one_pair_after(
    before,
    ranks.get(pair.first),
    ranks.get(pair.second),
    is_last_round,
  )
  claim after.counts_pairs(ranking, pairs + [pair])
}

proof fn marks_one_more<T: Key>(
  before: History,
  after: History,
  ranks: Map<T, Size>,
  ranking: [T],
  pairs: [Pair<T>],
  pair: Pair<T>,
  is_last_round: Bool,
) {
  require is_index_of(ranks, ranking) and before.sides.size == ranking.size
  require before.marks_pairs(ranking, if is_last_round { pairs } else { [] })
  require after.is_one_pair_after(
    before,
    ranks.get(pair.first),
    ranks.get(pair.second),
    is_last_round,
  )
  claim after.marks_pairs(ranking, if is_last_round { pairs + [pair] } else { [] })
}

proof fn marks_are_back_to_back<T: Equal>(history: History, ranking: [T], earlier: [Round<T>]) {
  require history.counts_pairs(ranking, pairs_in(earlier))
    and history.marks_pairs(ranking, last_pairs(earlier))
  claim history.has_back_to_back(ranking, earlier)

  prove every a in 0..ranking.size, b in 0..ranking.size {
    history.meetings_of(a, b).is_back_to_back == is_back_to_back(ranking[a], ranking[b], earlier)
      and if history.meetings_of(a, b).is_back_to_back { history.times_met(a, b) > 0 }
  } by {
    back_to_back_is_a_repeat(ranking[a], ranking[b], earlier)
  }
}

proof fn back_to_back_is_a_repeat<T: Equal>(a: T, b: T, earlier: [Round<T>]) {
  claim is_back_to_back(a, b, earlier)
    == (earlier.last() is some(last) and times_met(a, b, last.pairs) > 0)
  claim if is_back_to_back(a, b, earlier) { times_met(a, b, pairs_in(earlier)) > 0 }
}
