// The claims in pairing.stet are written in these terms, which are never compiled.

part of pairing

// How many times an item appears in a round, on either side of a pair or as its bye.
pub spec fn Round.places_of<T: Equal>(self, item: T) -> Int {
  @pairs.count(pair => pair.first == item)
    + @pairs.count(pair => pair.second == item)
    + if @bye == item { 1 } else { 0 }
}

// Whether each ranked item has one place in a round, and nothing else has any. This goes through
// the lists, and not through every T, so that a search for counterexamples can work it out exactly.
pub spec fn Round.places_exactly<T: Equal>(self, ranking: [T]) -> Bool {
  (every item in ranking { @places_of(item) == 1 })
    and (every pair in @pairs { ranking.has(pair.first) and ranking.has(pair.second) })
    and if @bye is some(item) { ranking.has(item) }
}

// Whether a round places everyone, with no forbidden pair and no refused repeat or clash.
pub spec fn Round.is_allowed<T: Equal>(
  self,
  ranking: [T],
  earlier: [Round<T>],
  is_forbidden: pure fn(T, T) -> Bool,
  repeats: Repeats,
  limits: SideLimits?,
) -> Bool {
  @places_exactly(ranking) and every pair in @pairs {
    not is_forbidden(pair.first, pair.second)
      and not is_forbidden(pair.second, pair.first)
      and (repeats is :if_needed or times_met(pair.first, pair.second, pairs_in(earlier)) == 0)
      and (limits?.clashes == :if_needed or not is_clash(pair.first, pair.second, earlier, limits))
  }
}

// What decides whether a round is allowed. The test for forbidden pairs is a closure, so it's
// passed separately.
pub spec data Rules<T: Equal> {
  ranking: [T],
  earlier: [Round<T>],
  repeats: Repeats,
  limits: SideLimits?,
}

pub spec fn Rules.allow(self, round: Round<T>, is_forbidden: pure fn(T, T) -> Bool) -> Bool {
  round.is_allowed(@ranking, @earlier, is_forbidden, @repeats, @limits)
}

pub spec fn Rules.without_limits(self) -> Rules<T> { Rules { ..self, limits: none } }

// The wait of the item that has a round's bye.
pub spec fn Round.bye_wait<T: Equal>(self, earlier: [Round<T>]) -> Int {
  if @bye is some(item) { wait_of(item, earlier) } else { 0 }
}

pub spec fn Round.sits_out_one_of<T: Equal>(self, items: [T]) -> Bool {
  @bye is some(item) and items.has(item)
}

// Whether two rounds have as fair a bye, and as many back-to-back pairs, meetings and clashes.
pub spec fn Round.ties_with<T: Equal>(
  self,
  other: Round<T>,
  earlier: [Round<T>],
  limits: SideLimits?,
) -> Bool {
  @bye_wait(earlier) == other.bye_wait(earlier)
    and @back_to_back_count(earlier) == other.back_to_back_count(earlier)
    and @earlier_meetings(earlier) == other.earlier_meetings(earlier)
    and @clash_count(earlier, limits) == other.clash_count(earlier, limits)
}

// How often a round's pairs have met before, in total.
pub spec fn Round.earlier_meetings<T: Equal>(self, earlier: [Round<T>]) -> Int {
  @pairs.sum(pair => times_met(pair.first, pair.second, pairs_in(earlier)))
}

// How many of a round's pairs met in the last of the earlier rounds.
pub spec fn Round.back_to_back_count<T: Equal>(self, earlier: [Round<T>]) -> Int {
  @pairs.count(pair => is_back_to_back(pair.first, pair.second, earlier))
}

pub spec fn is_back_to_back<T: Equal>(a: T, b: T, earlier: [Round<T>]) -> Bool {
  earlier.last() is some(last) and last.has_met(a, b)
}

pub spec fn Round.has_paired<T: Equal>(self, item: T) -> Bool {
  any pair in @pairs { pair.first == item or pair.second == item }
}

pub spec fn Round.has_met<T: Equal>(self, a: T, b: T) -> Bool {
  any pair in @pairs {
    (pair.first == a and pair.second == b) or (pair.first == b and pair.second == a)
  }
}

pub spec fn Round.shares_a_pair_with<T: Equal>(self, other: Round<T>) -> Bool {
  any pair in @pairs { times_met(pair.first, pair.second, other.pairs) > 0 }
}

// Whether no item is listed twice, and none was paired with itself.
pub spec fn is_well_formed<T: Equal>(ranking: [T], earlier: [Round<T>]) -> Bool {
  is_distinct(ranking) and every past in earlier { not past.pairs_an_item_with_itself() }
}

pub spec fn is_distinct<T: Equal>(items: [T]) -> Bool {
  every b in 0..items.size, a in 0..b { items[a] != items[b] }
}

pub spec fn Round.pairs_an_item_with_itself<T: Equal>(self) -> Bool {
  any pair in @pairs { pair.first == pair.second }
}

// Whether a problem points to something that's really wrong with the input.
pub spec fn Problem.is_fault_in<T: Equal>(self, ranking: [T], earlier: [Round<T>]) -> Bool {
  match self {
    :listed_twice(at) => at < ranking.size and ranking[..at].has(ranking[at])
    :paired_with_itself(at) => at < earlier.size and earlier[at].pairs_an_item_with_itself()
    :impossible | :out_of_budget => false
  }
}

pub spec fn Pair.is_between<T: Equal>(self, a: T, b: T) -> Bool {
  (@first == a and @second == b) or (@first == b and @second == a)
}

pub spec fn pairs_in<T>(rounds: [Round<T>]) -> [Pair<T>] { rounds.flat_map(round => round.pairs) }

pub spec fn times_met<T: Equal>(a: T, b: T, pairs: [Pair<T>]) -> Int {
  pairs.count(pair => pair.is_between(a, b))
}

pub spec fn has_sat_out<T: Equal>(item: T, rounds: [Round<T>]) -> Bool {
  any round in rounds { round.bye == item }
}

// How long an item has waited for a bye. What counts most is the rounds that it has played since
// its last, and then the rounds that have gone by. Those who have never had one wait the longest.
pub spec fn wait_of<T: Equal>(item: T, rounds: [Round<T>]) -> Int {
  at = last_bye_of(item, rounds) else return rounds.size * rounds.size
  since = rounds[at + 1..]
  rounds_played(item, since) * rounds.size + since.size
}

pub spec fn last_bye_of<T: Equal>(item: T, rounds: [Round<T>]) -> Int? {
  rounds.find_last_where(round => round.bye == item)
}

pub spec fn rounds_played<T: Equal>(item: T, rounds: [Round<T>]) -> Int {
  rounds.count(round => round.has_paired(item))
}

// How many more times an item has gone first than second.
pub spec fn lead_of<T: Equal>(item: T, pairs: [Pair<T>]) -> Int {
  pairs.count(pair => pair.first == item) - pairs.count(pair => pair.second == item)
}

// How many of an item's latest pairs in a row were on one side. It's negative for the second side.
pub spec fn run_of<T: Equal>(item: T, pairs: [Pair<T>]) -> Int {
  last = pairs.last() else return 0
  before = run_of(item, pairs[..pairs.size - 1])
  if last.first == item { return max(before, 0) + 1 }
  if last.second == item { min(before, 0) - 1 } else { before }
}

// The limit that makes an item due a side, if any does.
pub spec fn limit_reached<T: Equal>(item: T, earlier: [Round<T>], limits: SideLimits?) -> Limit? {
  given = limits else return none
  if lead_of(item, pairs_in(earlier)).abs() >= given.lead { return :lead }
  if run_of(item, pairs_in(earlier)).abs() >= given.run { :run } else { none }
}

// The side that an item is due: 1 for the first, -1 for the second, and 0 for neither.
pub spec fn side_due<T: Equal>(item: T, earlier: [Round<T>], limits: SideLimits?) -> Int {
  match limit_reached(item, earlier, limits) {
    some(:lead) => -lead_of(item, pairs_in(earlier)).sign()
    some(:run) => -run_of(item, pairs_in(earlier)).sign()
    none => 0
  }
}

pub spec fn is_clash<T: Equal>(a: T, b: T, earlier: [Round<T>], limits: SideLimits?) -> Bool {
  side_due(a, earlier, limits) != 0 and side_due(a, earlier, limits) == side_due(b, earlier, limits)
}

pub spec fn Round.clash_count<T: Equal>(self, earlier: [Round<T>], limits: SideLimits?) -> Int {
  @pairs.count(pair => is_clash(pair.first, pair.second, earlier, limits))
}

// An item's entry in the list of those who missed out, if being given this side calls for one.
pub spec fn miss_of<T: Equal>(
  item: T,
  side: Int,
  earlier: [Round<T>],
  limits: SideLimits?,
) -> [Miss<T>] {
  limit = limit_reached(item, earlier, limits) else return []
  if side_due(item, earlier, limits) == side { [] } else { [Miss { item, limit }] }
}

pub spec fn is_within<T: Equal>(item: T, pairs: [Pair<T>], limits: SideLimits) -> Bool {
  lead_of(item, pairs).abs() <= limits.lead and run_of(item, pairs).abs() <= limits.run
}

// Whether an item was within the limits after each of these pairs.
pub spec fn has_stayed_within<T: Equal>(item: T, pairs: [Pair<T>], limits: SideLimits) -> Bool {
  every count in 0..=pairs.size { is_within(item, pairs[..count], limits) }
}

// Whether the first pass gets stuck. It gives any bye to the lowest of those who have waited
// longest, going past the spared ones unless they all are, and then pairs the rest from the top
// down.
pub spec fn needs_backing_up<T: Equal>(
  ranking: [T],
  earlier: [Round<T>],
  is_forbidden: pure fn(T, T) -> Bool,
  limits: SideLimits?,
  spared: [T],
) -> Bool {
  ranks = range_list(0, ranking.size)
  if ranking.size % 2 == 0 {
    return runs_out_of_partners(ranks, ranking, earlier, is_forbidden, limits)
  }

  any bye in 0..ranking.size {
    is_next_to_sit_out(bye, ranking, earlier, spared)
      and runs_out_of_partners(ranks.without(bye), ranking, earlier, is_forbidden, limits)
  }
}

pub spec fn is_next_to_sit_out<T: Equal>(
  bye: Int,
  ranking: [T],
  earlier: [Round<T>],
  spared: [T],
) -> Bool {
  0 <= bye < ranking.size and every rank, item in ranking {
    wait_of(ranking[bye], earlier) > wait_of(item, earlier)
      or (wait_of(ranking[bye], earlier) == wait_of(item, earlier)
        and if spared.has(item) == spared.has(ranking[bye]) {
          bye >= rank
        } else {
          spared.has(item)
        })
  }
}

// Whether someone is left without a partner, if each of these ranks in turn takes the nearest one
// that it may meet anew.
pub spec fn runs_out_of_partners<T: Equal>(
  ranks: [Int],
  ranking: [T],
  earlier: [Round<T>],
  is_forbidden: pure fn(T, T) -> Bool,
  limits: SideLimits?,
) -> Bool {
  decreases ranks.size

  top = ranks.first() else return false
  others = ranks[1..]
  nearest = others.find_where(
    other => may_meet_anew(top, other, ranking, earlier, is_forbidden, limits)
  ) else return true
  runs_out_of_partners(others.without(nearest), ranking, earlier, is_forbidden, limits)
}

// Whether the items at two ranks have never met, aren't forbidden to, and wouldn't clash.
pub spec fn may_meet_anew<T: Equal>(
  a: Int,
  b: Int,
  ranking: [T],
  earlier: [Round<T>],
  is_forbidden: pure fn(T, T) -> Bool,
  limits: SideLimits?,
) -> Bool {
  0 <= a < ranking.size
    and 0 <= b < ranking.size
    and not is_forbidden(ranking[a], ranking[b])
    and not is_forbidden(ranking[b], ranking[a])
    and times_met(ranking[a], ranking[b], pairs_in(earlier)) == 0
    and not is_clash(ranking[a], ranking[b], earlier, limits)
}
