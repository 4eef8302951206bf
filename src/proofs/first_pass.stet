// The search's first pass, which sees only costs, gets stuck just where next_round's claim says.

part of event

// Whether `cost` is 0 for a due bye that isn't a spared item's, or a new pair that doesn't clash,
// and for nothing else.
spec fn Event.knows_what_is_free(
  self,
  cost: fn(Choice) -> Cost?,
  is_forbidden: pure fn(T, T) -> Bool,
) -> Bool {
  (every a in 0..@ranking.size, b in 0..@ranking.size {
    if is_free(a, b, cost) returns free {
      free == may_meet_anew(a, b, @ranking, @earlier, is_forbidden, @limits)
    }
  })
    and every rank in 0..@ranking.size {
      if is_free(bench, rank, cost) returns free { free == @is_free_bye(rank) }
    }
}

spec fn Event.is_free_bye(self, rank: Int) -> Bool {
  0 <= rank < @ranking.size
    and @history.has_longest_wait(rank)
    and not @worth_sparing.has(@ranking[rank])
}

proof fn is_stuck_too<T: Key + Copy + Owned>(
  event: Event<T>,
  cost: fn(Choice) -> Cost?,
  is_forbidden: pure fn(T, T) -> Bool,
) {
  require event.knows_what_is_free(cost, is_forbidden)
    and gets_stuck(all_seats(event.ranking.size), cost)
  claim needs_backing_up(event.ranking, event.earlier, is_forbidden, event.limits, event.spared)

  Event { ranking, earlier, limits, spared, .. } = event
  ranks = range_list(0, ranking.size)
  if ranking.size % 2 == 0 {
    // With no bye, the seats are just the ranks.
    runs_out_too(event, ranks, cost, is_forbidden)
  } else {
    some_bye_is_free(event)
    due = ranks.find_where(rank => event.is_free_bye(rank)) else 0
    gets_past_the_bye(ranks, due, cost)
    prove every bye in 0..ranking.size {
      if takes(bench, ranks, bye, cost) and gets_stuck(ranks.without(bye), cost) {
        is_next_to_sit_out(bye, ranking, earlier, spared)
          and runs_out_of_partners(ranks.without(bye), ranking, earlier, is_forbidden, limits)
      }
    } by {
      prove every rank in 0..ranking.size { ranks[rank] == rank }
      lowest_free_bye_is_next(event, bye)
      runs_out_too(event, ranks.without(bye), cost, is_forbidden)
    }
  }
}

// If any bye is free, the first pass only gets stuck after giving one.
proof fn gets_past_the_bye(ranks: [Int], due: Int, cost: fn(Choice) -> Cost?) {
  require every rank in ranks { 0 <= rank <= Size.largest() }
  require 0 <= due < ranks.size and gets_stuck([bench] + ranks, cost)
  require if is_free(bench, ranks[due], cost) returns free { free }
  claim any bye in 0..ranks.size {
    takes(bench, ranks, bye, cost) and gets_stuck(ranks.without(bye), cost)
  }
}

proof fn some_bye_is_free<T: Key + Copy + Owned>(event: Event<T>) {
  require not event.ranking.is_empty()
  claim range_list(0, event.ranking.size).any(rank => event.is_free_bye(rank))
}

proof fn lowest_free_bye_is_next<T: Key + Copy + Owned>(event: Event<T>, bye: Int) {
  require event.ranking.size % 2 == 1 and event.is_free_bye(bye)
  require every rank in bye + 1..event.ranking.size { not event.is_free_bye(rank) }
  claim is_next_to_sit_out(bye, event.ranking, event.earlier, event.spared)
}

proof fn runs_out_too<T: Key + Copy + Owned>(
  event: Event<T>,
  ranks: [Int],
  cost: fn(Choice) -> Cost?,
  is_forbidden: pure fn(T, T) -> Bool,
) {
  require every rank in ranks { 0 <= rank < event.ranking.size }
  require event.knows_what_is_free(cost, is_forbidden) and gets_stuck(ranks, cost)
  claim runs_out_of_partners(ranks, event.ranking, event.earlier, is_forbidden, event.limits)
  decreases ranks.size

  Event { ranking, earlier, limits, .. } = event
  others = ranks[1..]
  prove every at in 0..others.size {
    if takes(ranks[0], others, at, cost) and gets_stuck(others.without(at), cost) {
      runs_out_of_partners(ranks, ranking, earlier, is_forbidden, limits)
    }
  } by {
    runs_out_too(event, others.without(at), cost, is_forbidden)
    prove others.find_where(
      other => may_meet_anew(ranks[0], other, ranking, earlier, is_forbidden, limits)
    ) == at
  }
}
