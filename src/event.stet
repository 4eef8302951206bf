// Puts the caller's rules to the search as costs, and checks that it missed no better round.

part proofs/first_pass, proofs/rounds

import ../pairing {
  Pair, Problem, Repeats, Round, SideLimits, is_back_to_back, is_clash, is_distinct,
  is_next_to_sit_out, is_well_formed, may_meet_anew, needs_backing_up, pairs_in,
  runs_out_of_partners, times_met, wait_of,
}
import ./amounts { Cost, checked_cost, scaled, total }
import ./budget { Budget, Exhausted }
import ./first_pass { gets_stuck, is_free, takes }
import ./history { History }
import ./lists { lookup }
import ./prices { Prices, ends_of, no_way_is_below_the_floor, pair_price_basics, pairs_up }
import ./search { Found }
import ./seating { Choice, all_seats, bench }

// The caller's input, with its history counted up. The test for forbidden pairs is a closure, so
// it's passed separately.
pub type Event<T: Key + Copy + Owned> {
  pub readonly ranking: [T],
  pub readonly earlier: [Round<T>],
  pub readonly repeats: Repeats,
  pub readonly limits: SideLimits?,
  pub readonly history: History,
  pub readonly names: [T],
  // The names, or nothing if they can make no difference.
  pub readonly spared: Set<T>,
}
  claim is_well_formed(@ranking, @earlier) and @history.describes(@ranking, @earlier)
  claim @ranking.is_empty() or @history.waits.has(@history.longest_wait)
  claim stands_for(@spared, @names, @ranking, @history)

pub fn Event.new(
  ranking: [T],
  earlier: [Round<T>],
  repeats: Repeats,
  limits: SideLimits? = none,
  names: [T] = [],
) -> Event<T> fails Problem {
  history = History.of(ranking, earlier)
  spared = to_spare(names, ranking, history)
  Event { ranking, earlier, repeats, limits, history, names, spared }
}

// Names only decide between items that have waited equally long, and only the longest wait can be
// shared. So unless some who are due the bye are named and some aren't, the names are dropped. That
// way there's always a bye that costs nothing, for the first pass to give.
fn to_spare<T: Key + Copy + Owned>(names: [T], ranking: [T], history: History) -> Set<T> {
  claim stands_for(result, names, ranking, history)

  if names.is_empty() or ranking.size % 2 == 0 { return Set() }

  named = Set.of(names)
  var is_named_due = false, is_other_due = false
  for rank, item in ranking {
    invariant is_named_due
      == any done in 0..rank { history.has_longest_wait(done) and names.has(ranking[done]) }
    invariant is_other_due == any done in 0..rank {
      history.has_longest_wait(done) and not names.has(ranking[done])
    }

    if history.earliness(rank) > 0 { continue }
    if named.has(item) { is_named_due = true } else { is_other_due = true }
  }

  if is_named_due and is_other_due { named } else { Set() }
}

pub fn Event.keeps_apart(self, a: Int, b: Int, is_forbidden: pure fn(T, T) -> Bool) -> Bool {
  is_forbidden(lookup(@ranking, a), lookup(@ranking, b))
    or is_forbidden(lookup(@ranking, b), lookup(@ranking, a))
}

// What a choice counts against a round, or none if it can't be made.
fn Event.cost(self, choice: Choice, is_forbidden: pure fn(T, T) -> Bool) -> Cost? {
  claim if choice.partner < @ranking.size {
    if choice.chooser == bench {
      result is some(cost)
        and cost == @cost_of_sitting_out(@ranking[choice.partner], @history.waits[choice.partner])
    } else if @may_meet(choice.chooser, choice.partner, is_forbidden) {
      result is some(cost)
        and cost == @cost_of_pair(choice.chooser, choice.partner) * @above_sparing()
    } else {
      result is none
    }
  }

  cost = try @cost_apart_from_sides(choice, is_forbidden)
  clashes =
    choice.chooser != bench and @history.would_clash(choice.chooser, choice.partner, @limits)
  if clashes and @limits?.clashes == :refused { return none }
  @with_sparing(
    @with_clash(cost, clashes),
    if choice.chooser == bench { choice.partner } else { none },
  )
}

fn Event.cost_apart_from_sides(self, choice: Choice, is_forbidden: pure fn(T, T) -> Bool) -> Cost? {
  Choice { chooser, partner } = choice
  if chooser == bench { return @bye_cost(partner) }
  if @keeps_apart(chooser, partner, is_forbidden) { return none }
  repeat_cost = @history.repeat_cost(chooser, partner)
  if repeat_cost == 0 or @repeats is :if_needed { repeat_cost } else { none }
}

// A bye that's at all early outweighs all the repeats that a round could have.
fn Event.bye_cost(self, rank: Size) -> Cost {
  checked_cost(@history.earliness(rank).checked_mul(@above_all_repeats()))
}

fn Event.pair_cost(self, a: Size, b: Size) -> Cost {
  claim result == @cost_of_pair(a, b)

  @with_clash(@history.repeat_cost(a, b), @history.would_clash(a, b, @limits))
}

// A clash costs 1, and any other cost is scaled to outweigh all the clashes that a round could
// have.
fn Event.with_clash(self, cost: Cost, clashes: Bool) -> Cost {
  scaled(cost, @above_all_clashes(), if clashes { 1 } else { 0 })
}

fn Event.above_all_clashes(self) -> Size {
  if @limits?.clashes == :if_needed { @ranking.size / 2 + 1 } else { 1 }
}

// A spared item's bye costs 1, and any other cost is doubled to outweigh that.
fn Event.with_sparing(self, cost: Cost, bye: Size?) -> Cost {
  claim result == cost * @above_sparing() + @cost_of_not_sparing_rank(bye)

  if @spared.is_empty() { return cost }
  scaled(cost, 2, if bye is some(rank) and @spared.has(lookup(@ranking, rank)) { 1 } else { 0 })
}

// This is more than a round's repeats can cost, even if they're all back to back.
fn Event.above_all_repeats(self) -> i128 { (@ranking.size / 2 + 1) * @history.back_to_back_cost() }

pub fn Event.pair_up(self, is_forbidden: pure fn(T, T) -> Bool, work_budget: Size) -> Found
    fails Problem {
  claim if fails problem {
    problem is :out_of_budget
      and needs_backing_up(@ranking, @earlier, is_forbidden, @limits, @names)
  }

  // The search's inner loop is built twice, so that a call without limits or names pays nothing
  // for them.
  if @limits is none and @spared.is_empty() {
    return @pair_up_by(
      choice => @cost_apart_from_sides(choice, is_forbidden),
      is_forbidden,
      work_budget,
    )
  }

  @pair_up_by(choice => @cost(choice, is_forbidden), is_forbidden, work_budget)
}

// This is a function of its own so that the proof has a name for `cost`.
fn Event.pair_up_by(
  self,
  cost: fn(Choice) -> Cost?,
  is_forbidden: pure fn(T, T) -> Bool,
  work_budget: Size,
) -> Found fails Problem {
  claim if fails problem { problem is :out_of_budget }
  claim if fails and @knows_what_is_free(cost, is_forbidden) {
    needs_backing_up(@ranking, @earlier, is_forbidden, @limits, @names)
  } by {
    is_stuck_too(self, cost, is_forbidden)
  }

  var budget = Budget { left: work_budget }
  search.pair_up(@ranking.size, cost, edit budget) catch Exhausted(_) { fail :out_of_budget }
}

pub fn Event.has_refused_clash(self, round: Round<Size>) -> Bool {
  @limits?.clashes == :refused
    and round.pairs.any(pair => @history.would_clash(pair.first, pair.second, @limits))
}

// Whether the prices show that no round costs less than this round of ranks.
pub fn Event.is_cheapest(
  self,
  round: Round<Size>,
  prices: Prices,
  is_forbidden: pure fn(T, T) -> Bool,
) -> Bool {
  claim if result {
    @prices_fit(prices, :as_they_are, is_forbidden) and 2 * @cost_of_ranks(round) <= @floor(prices)
  }

  bye_cost = if round.bye is some(rank) { @with_clash(@bye_cost(rank), false) } else { 0 }
  cost = bye_cost + total(round.pairs, pair => @pair_cost(pair.first, pair.second))
  prove cost == @cost_of_ranks_apart_from_names(round)
  whole_cost = @with_sparing(checked_cost(cost), round.bye)
  2 * whole_cost <= prices.floor(seating.seats(@ranking.size))
    and @fit(prices, :as_they_are, is_forbidden)
}

// Whether the prices show that there's no round. If each choice that can be made were free, any
// round would cost 0, so none can exist if the floor is above that.
pub fn Event.is_impossible(self, prices: Prices, is_forbidden: pure fn(T, T) -> Bool) -> Bool {
  claim every other: Round<T> {
    if result {
      not other.is_allowed(@ranking, @earlier, is_forbidden, @repeats, @limits)
    }
  } by {
    if other.is_allowed(@ranking, @earlier, is_forbidden, @repeats, @limits) {
      costs_at_least_the_floor(self, other, prices, :as_if_free, is_forbidden)
    }
  }

  prices.floor(seating.seats(@ranking.size)) > 0 and @fit(prices, :as_if_free, is_forbidden)
}

// How the choices that can be made are counted.
pub type Counting = as_they_are | as_if_free

fn Event.fit(
  self,
  prices: Prices,
  counting: Counting,
  is_forbidden: pure fn(T, T) -> Bool,
) -> Bool {
  claim if result { @prices_fit(prices, counting, is_forbidden) }

  seats = seating.seats(@ranking.size)
  is_fit = prices.fit(seats, (a, b) => {
    cost = try @cost(Choice.of(a, b), is_forbidden)
    if counting is :as_if_free { 0 } else { cost }
  })

  prove every a in 0..@ranking.size, b in 0..@ranking.size {
    if is_fit { @pair_fits(a, b, prices, counting, is_forbidden) }
  } by {
    pair_price_basics(prices, a, b)
    prove seats[a + @ranking.size % 2] == a and seats[b + @ranking.size % 2] == b
  }

  prove every rank in 0..@ranking.size {
    if is_fit { @bye_fits(rank, prices, counting) }
  } by {
    pair_price_basics(prices, bench, rank)
    if @ranking.size % 2 == 1 { prove seats[0] == bench and seats[rank + 1] == rank }
  }

  is_fit
}

// The claims are written in these terms.

// Whether `spared` has just the names, and leaves out someone who's due the bye. Or else it's
// empty, and there's no bye, or all who are due it are named or none are.
spec fn stands_for<T: Key>(spared: Set<T>, names: [T], ranking: [T], history: History) -> Bool {
  if spared.is_empty() {
    ranking.size % 2 == 0 or every a in 0..ranking.size, b in 0..ranking.size {
      if history.has_longest_wait(a) and history.has_longest_wait(b) {
        names.has(ranking[a]) == names.has(ranking[b])
      }
    }
  } else {
    (every item in ranking { spared.has(item) == names.has(item) })
      and any rank in 0..ranking.size {
        history.has_longest_wait(rank) and not names.has(ranking[rank])
      }
  }
}

// Whether no choice that can be made has a price above its cost.
pub spec fn Event.prices_fit(
  self,
  prices: Prices,
  counting: Counting,
  is_forbidden: pure fn(T, T) -> Bool,
) -> Bool {
  (every a in 0..@ranking.size, b in 0..@ranking.size {
    @pair_fits(a, b, prices, counting, is_forbidden)
  }) and every rank in 0..@ranking.size { @bye_fits(rank, prices, counting) }
}

spec fn Event.pair_fits(
  self,
  a: Size,
  b: Size,
  prices: Prices,
  counting: Counting,
  is_forbidden: pure fn(T, T) -> Bool,
) -> Bool {
  a == b
    or prices.of_pair(a, b) <= counting.in_halves(@cost_of_pair(a, b) * @above_sparing())
    or not @may_meet(a, b, is_forbidden)
}

spec fn Event.bye_fits(self, rank: Size, prices: Prices, counting: Counting) -> Bool {
  @ranking.size % 2 == 0
    or prices.of_pair(bench, rank)
      <= counting.in_halves(@cost_of_sitting_out(@ranking[rank], @history.waits[rank]))
}

spec fn Counting.in_halves(self, cost: Int) -> Int {
  if self is :as_if_free { 0 } else { 2 * cost }
}

pub spec fn Event.floor(self, prices: Prices) -> Int {
  prices.exact_floor(all_seats(@ranking.size))
}

spec fn Event.may_meet(self, a: Size, b: Size, is_forbidden: pure fn(T, T) -> Bool) -> Bool {
  a < @ranking.size
    and b < @ranking.size
    and not is_forbidden(@ranking[a], @ranking[b])
    and not is_forbidden(@ranking[b], @ranking[a])
    and (@repeats is :if_needed or @history.times_met(a, b) == 0)
    and (@limits?.clashes == :if_needed or not @ranks_clash(a, b))
}

spec fn Event.ranks_clash(self, a: Size, b: Size) -> Bool {
  a < @ranking.size and b < @ranking.size and is_clash(@ranking[a], @ranking[b], @earlier, @limits)
}

spec fn Event.cost_of_pair(self, a: Size, b: Size) -> Int {
  @history.repeat_cost(a, b) * @above_all_clashes() + if @ranks_clash(a, b) { 1 } else { 0 }
}

spec fn Event.cost_of_bye(self, wait: Int) -> Int {
  (@history.longest_wait - wait) * @above_all_repeats()
}

spec fn Event.cost_of_sitting_out(self, item: T, wait: Int) -> Int {
  @cost_of_bye(wait) * @above_all_clashes() * @above_sparing() + @cost_of_not_sparing(item)
}

spec fn Event.cost_of_not_sparing(self, item: T) -> Int {
  if @spared.has(item) { 1 } else { 0 }
}

spec fn Event.cost_of_not_sparing_rank(self, bye: Size?) -> Int {
  if bye is some(rank) and rank < @ranking.size { @cost_of_not_sparing(@ranking[rank]) } else { 0 }
}

spec fn Event.above_sparing(self) -> Int {
  if @spared.is_empty() { 1 } else { 2 }
}

pub spec fn Event.cost_of_ranks(self, round: Round<Size>) -> Int {
  @cost_of_ranks_apart_from_names(round) * @above_sparing() + @cost_of_not_sparing_rank(round.bye)
}

spec fn Event.cost_of_ranks_apart_from_names(self, round: Round<Size>) -> Int {
  round.pairs.sum(pair => @cost_of_pair(pair.first, pair.second))
    + if round.bye is some(rank) and rank < @history.waits.size {
      @cost_of_bye(@history.waits[rank]) * @above_all_clashes()
    } else {
      0
    }
}

pub spec fn Event.cost_of_round(self, round: Round<T>) -> Int {
  @cost_apart_from_names(round) * @above_sparing()
    + if round.bye is some(item) { @cost_of_not_sparing(item) } else { 0 }
}

spec fn Event.cost_apart_from_names(self, round: Round<T>) -> Int {
  round.pairs.sum(pair => @cost_of_items(pair.first, pair.second))
    + if round.bye is none {
      0
    } else {
      @cost_of_bye(round.bye_wait(@earlier)) * @above_all_clashes()
    }
}

spec fn Event.cost_of_items(self, a: T, b: T) -> Int {
  @history.repeat_cost_of(a, b, @earlier) * @above_all_clashes()
    + if is_clash(a, b, @earlier, @limits) { 1 } else { 0 }
}

spec fn Event.cost_of_repeats_and_bye(self, round: Round<T>) -> Int {
  @cost_of_pairs(round.pairs)
    + if round.bye is none { 0 } else { @cost_of_bye(round.bye_wait(@earlier)) }
}

spec fn Event.cost_of_pairs(self, pairs: [Pair<T>]) -> Int {
  pairs.sum(pair => @history.repeat_cost_of(pair.first, pair.second, @earlier))
}
