// The search's first pass, which sees only costs, gets stuck just where next_round's claim says.

part of costs

// Whether `cost` is 0 for a new pair or a due bye, and for nothing else.
pub spec fn knows_what_is_free<T: Equal>(
  cost: fn(Choice) -> Cost?,
  ranking: [T],
  earlier: [Round<T>],
  history: History,
  is_forbidden: pure fn(T, T) -> Bool,
) -> Bool {
  (every a in 0..ranking.size, b in 0..ranking.size {
    if is_free(a, b, cost) returns free {
      free == may_meet_anew(a, b, ranking, earlier, is_forbidden)
    }
  })
    and every rank, byes in history.byes {
      if is_free(search.bench, rank, cost) returns free { free == (byes == history.fewest_byes) }
    }
}

pub proof fn is_stuck_too<T: Equal>(
  cost: fn(Choice) -> Cost?,
  ranking: [T],
  earlier: [Round<T>],
  history: History,
  is_forbidden: pure fn(T, T) -> Bool,
) {
  require history.describes(ranking, earlier)
    and (ranking.is_empty() or history.byes.has(history.fewest_byes))
  require knows_what_is_free(cost, ranking, earlier, history, is_forbidden)
  require gets_stuck(all_seats(ranking.size), cost)
  claim needs_backing_up(ranking, earlier, is_forbidden)

  ranks = range_list(0, ranking.size)
  if ranking.size % 2 == 0 {
    runs_out_too(ranks, cost, ranking, earlier, history, is_forbidden)
  } else {
    prove all_seats(ranking.size)[1..] == ranks
    due = history.byes.find(history.fewest_byes) else 0
    prove ranks[due] == due and history.byes[due] == history.fewest_byes
    prove every bye in 0..ranking.size {
      if takes(search.bench, ranks, bye, cost) and gets_stuck(ranks.without(bye), cost) {
        is_next_to_sit_out(bye, ranking, earlier)
          and runs_out_of_partners(ranks.without(bye), ranking, earlier, is_forbidden)
      }
    } by {
      prove every rank in 0..ranking.size { ranks[rank] == rank }
      prove history.byes[bye] == history.fewest_byes
      prove every rank in bye + 1..ranking.size { history.byes[rank] > history.fewest_byes }
      runs_out_too(ranks.without(bye), cost, ranking, earlier, history, is_forbidden)
    }
  }
}

proof fn runs_out_too<T: Equal>(
  ranks: [Int],
  cost: fn(Choice) -> Cost?,
  ranking: [T],
  earlier: [Round<T>],
  history: History,
  is_forbidden: pure fn(T, T) -> Bool,
) {
  require knows_what_is_free(cost, ranking, earlier, history, is_forbidden)
  require every rank in ranks { 0 <= rank < ranking.size }
  require gets_stuck(ranks, cost)
  claim runs_out_of_partners(ranks, ranking, earlier, is_forbidden)
  decreases ranks.size

  others = ranks[1..]
  prove every at in 0..others.size {
    if takes(ranks[0], others, at, cost) and gets_stuck(others.without(at), cost) {
      runs_out_of_partners(ranks, ranking, earlier, is_forbidden)
    }
  } by {
    runs_out_too(others.without(at), cost, ranking, earlier, history, is_forbidden)
    prove others.find_where(other => may_meet_anew(ranks[0], other, ranking, earlier, is_forbidden))
      == at
  }
}
