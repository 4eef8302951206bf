// The search's first pass, which sees only costs, gets stuck just where next_round's claim says.

part of event

// Whether `cost` is 0 for a due bye or a new pair that doesn't clash, and for nothing else.
spec fn Event.knows_what_is_free(
  self,
  cost: fn(Choice) -> Cost?,
  is_forbidden: pure fn(T, T) -> Bool,
) -> Bool {
  (every a in 0..@ranking.size, b in 0..@ranking.size {
    if is_free(a, b, cost) returns free {
      free == may_meet_anew(a, b, @ranking, @earlier, is_forbidden, @limits)
    }
  })
    and every rank, wait in @history.waits {
      if is_free(search.bench, rank, cost) returns free { free == (wait == @history.longest_wait) }
    }
}

proof fn is_stuck_too<T: Key + Copy + Owned>(
  event: Event<T>,
  cost: fn(Choice) -> Cost?,
  is_forbidden: pure fn(T, T) -> Bool,
) {
  require event.knows_what_is_free(cost, is_forbidden)
    and gets_stuck(all_seats(event.ranking.size), cost)
  claim needs_backing_up(event.ranking, event.earlier, is_forbidden, event.limits)

  Event { ranking, earlier, limits, history, .. } = event
  ranks = range_list(0, ranking.size)
  if ranking.size % 2 == 0 {
    runs_out_too(event, ranks, cost, is_forbidden)
  } else {
    prove all_seats(ranking.size)[1..] == ranks
    due = history.waits.find(history.longest_wait) else 0
    prove ranks[due] == due and history.waits[due] == history.longest_wait
    prove every bye in 0..ranking.size {
      if takes(search.bench, ranks, bye, cost) and gets_stuck(ranks.without(bye), cost) {
        is_next_to_sit_out(bye, ranking, earlier)
          and runs_out_of_partners(ranks.without(bye), ranking, earlier, is_forbidden, limits)
      }
    } by {
      prove every rank in 0..ranking.size { ranks[rank] == rank }
      prove history.waits[bye] == history.longest_wait
      prove every rank in bye + 1..ranking.size { history.waits[rank] < history.longest_wait }
      runs_out_too(event, ranks.without(bye), cost, is_forbidden)
    }
  }
}

proof fn runs_out_too<T: Key + Copy + Owned>(
  event: Event<T>,
  ranks: [Int],
  cost: fn(Choice) -> Cost?,
  is_forbidden: pure fn(T, T) -> Bool,
) {
  require every rank in ranks { 0 <= rank < event.ranking.size }
  require event.knows_what_is_free(cost, is_forbidden) and gets_stuck(ranks, cost)
  claim runs_out_of_partners(ranks, event.ranking, event.earlier, is_forbidden, event.limits)
  decreases ranks.size

  Event { ranking, earlier, limits, .. } = event
  others = ranks[1..]
  prove every at in 0..others.size {
    if takes(ranks[0], others, at, cost) and gets_stuck(others.without(at), cost) {
      runs_out_of_partners(ranks, ranking, earlier, is_forbidden, limits)
    }
  } by {
    runs_out_too(event, others.without(at), cost, is_forbidden)
    prove others.find_where(
      other => may_meet_anew(ranks[0], other, ranking, earlier, is_forbidden, limits)
    ) == at
  }
}
