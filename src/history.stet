// What the earlier rounds say about the items that are ranked now.

part proofs/history

import ../pairing {
  Pair, Problem, Round, SideLimits, is_back_to_back, is_well_formed, lead_of, pairs_in, run_of,
  times_met, wait_of,
}
import ./amounts { Cost }
import ./byes
import ./lists { lookup }
import ./sides { Due, SideRecord }

// How often two items have met, and whether they did in the last round.
pub data Meetings { count: Size = 0, is_back_to_back: Bool = false }

pub type History {
  // The key is two ranks, with the smaller number first.
  meetings: Map<(Size, Size), Meetings>,
  // The total of their counts.
  pub readonly meeting_count: Size = 0,
  // How long each rank has waited for a bye.
  pub readonly waits: List<Cost>,
  pub readonly longest_wait: Cost,
  pub readonly sides: List<SideRecord>,
}
  claim @sides.size == @waits.size
  claim every wait in @waits { wait <= @longest_wait }

// Items that have left the ranking are passed over, but their partners' sides still count.
pub fn History.of<T: Key + Copy + Owned>(ranking: [T], earlier: [Round<T>]) -> History
    fails Problem {
  claim if succeeds { result.describes(ranking, earlier) }
  claim if succeeds and not ranking.is_empty() { result.waits.has(result.longest_wait) }
  claim succeeds == is_well_formed(ranking, earlier)
  claim if fails problem { problem.is_fault_in(ranking, earlier) }

  ranks = ranks_of(ranking)
  waits = byes.waits(ranking, earlier)
  var history = History {
    meetings: Map(),
    longest_wait: waits.max() else 0,
    waits,
    sides: List.filled(ranking.size, SideRecord {}),
  }

  for index, round in earlier {
    invariant history.has_waits(ranking, earlier)
    invariant history.counts_pairs(ranking, pairs_in(earlier[..index]))
    invariant history.marks_pairs(
      ranking,
      if index == earlier.size { last_pairs(earlier) } else { [] },
    )
    invariant every past in earlier[..index] { not past.pairs_an_item_with_itself() }

    is_last_round = index == earlier.size - 1
    for at, pair in round.pairs {
      invariant history.has_waits(ranking, earlier)
      invariant history.counts_pairs(ranking, pairs_in(earlier[..index]) + round.pairs[..at])
      invariant history.marks_pairs(ranking, if is_last_round { round.pairs[..at] } else { [] })
      invariant every done in round.pairs[..at] { done.first != done.second }

      // Some programs write a bye this way, and ignoring it could make that item sit out again.
      if pair.first == pair.second { fail :paired_with_itself(index) }
      spec before = history
      history.add_pair(ranks.get(pair.first), ranks.get(pair.second), is_last_round)
      proof counts_one_more(
        before,
        history,
        ranks,
        ranking,
        pairs_in(earlier[..index]) + round.pairs[..at],
        pair,
        is_last_round,
      )
      proof marks_one_more(before, history, ranks, ranking, round.pairs[..at], pair, is_last_round)
    }
  }

  proof marks_are_back_to_back(history, ranking, earlier)
  history
}

// Maps each item to its index in the ranking.
fn ranks_of<T: Key + Copy + Owned>(ranking: [T]) -> Map<T, Size> fails Problem {
  claim if succeeds { is_index_of(result, ranking) }
  claim if fails problem {
    problem is :listed_twice(at) and at < ranking.size and ranking[..at].has(ranking[at])
  }

  var ranks = Map<T, Size>()
  for rank, item in ranking {
    if ranks.put(item, rank) is not none { fail :listed_twice(rank) }
  }

  ranks
}

// A side is none if its item has left.
fn History.add_pair(edit self, first: Size?, second: Size?, is_last_round: Bool) {
  claim @is_one_pair_after(old self, first, second, is_last_round)

  if first is some(rank) { lookup(edit @sides, rank).add(:first) }
  if second is some(rank) { lookup(edit @sides, rank).add(:second) }
  if first is some(a) and second is some(b) {
    edit met = @meetings.get_or_insert((min(a, b), max(a, b)), Meetings {})
    met.count += 1
    if is_last_round { met.is_back_to_back = true }
    @meeting_count += 1
  }
}

pub fn History.meetings_of(self, a: Size, b: Size) -> Meetings {
  @meetings.get((min(a, b), max(a, b))) else Meetings {}
}

pub fn History.times_met(self, a: Size, b: Size) -> Size { @meetings_of(a, b).count }

pub fn History.due(self, rank: Size, limits: SideLimits?) -> Due? {
  lookup(@sides, rank).due(limits)
}

// Whether two ranks are due the same side.
pub fn History.would_clash(self, a: Size, b: Size, limits: SideLimits?) -> Bool {
  @due(a, limits) is some(due) and @due(b, limits)?.side == due.side
}

// How much less a rank has waited for a bye than whoever has waited longest.
pub fn History.earliness(self, rank: Size) -> Cost {
  Cost.of(@longest_wait - lookup(@waits, rank)) else panic("no wait is longer than the longest")
}

// The claims are written in these terms.

// Whether each count is that of the item at its rank.
pub spec fn History.describes<T: Equal>(self, ranking: [T], earlier: [Round<T>]) -> Bool {
  @has_waits(ranking, earlier)
    and @counts_pairs(ranking, pairs_in(earlier))
    and @has_back_to_back(ranking, earlier)
}

spec fn History.has_waits<T: Equal>(self, ranking: [T], earlier: [Round<T>]) -> Bool {
  @waits.size == ranking.size
    and every rank, item in ranking { @waits[rank] == wait_of(item, earlier) }
}

spec fn History.counts_pairs<T: Equal>(self, ranking: [T], pairs: [Pair<T>]) -> Bool {
  @sides.size == ranking.size
    and (every rank, item in ranking { @sides[rank].lead == lead_of(item, pairs) })
    and (every rank, item in ranking { @sides[rank].run == run_of(item, pairs) })
    and (every a in 0..ranking.size, b in 0..ranking.size {
      @times_met(a, b) == times_met(ranking[a], ranking[b], pairs)
    })
    and @meeting_count == pairs.count(pair => ranking.has(pair.first) and ranking.has(pair.second))
}

spec fn History.has_back_to_back<T: Equal>(self, ranking: [T], earlier: [Round<T>]) -> Bool {
  every a in 0..ranking.size, b in 0..ranking.size {
    @meetings_of(a, b).is_back_to_back == is_back_to_back(ranking[a], ranking[b], earlier)
      and if @meetings_of(a, b).is_back_to_back { @times_met(a, b) > 0 }
  }
}

pub spec fn History.has_longest_wait(self, rank: Int) -> Bool { @waits.get(rank) == @longest_wait }
