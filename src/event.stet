// Puts the caller's rules to the search as costs, and checks that it missed no better round.

part proofs/first_pass, proofs/rounds

import ../pairing {
  Pair, Problem, Repeats, Round, SideLimits, is_back_to_back, is_clash, is_distinct,
  is_next_to_sit_out, is_well_formed, may_meet_anew, needs_backing_up, pairs_in,
  runs_out_of_partners, times_met, wait_of,
}
import ./amounts { Cost, total }
import ./budget { Budget, Exhausted }
import ./costs { Drawbacks, Most, Weights, cheaper_is_no_worse, weights_add_up }
import ./first_pass { gets_stuck, is_free, takes }
import ./history { History }
import ./lists { lookup }
import ./prices { Prices, ends_of, no_way_is_below_the_floor, pair_price_basics, pairs_up }
import ./search { Found }
import ./seating { Choice, all_seats, bench }

// The caller's input, with its history counted up. The test for forbidden pairs is a closure, so
// it's passed separately.
pub type Event<T: Key + Copy + Owned> {
  pub readonly ranking: [T],
  pub readonly earlier: [Round<T>],
  pub readonly repeats: Repeats,
  pub readonly limits: SideLimits?,
  pub readonly spared: [T],
  pub readonly history: History,
  // All the spared items, or none of them if sparing can make no difference.
  worth_sparing: Set<T>,
  pub readonly weights: Weights,
}
  claim is_well_formed(@ranking, @earlier) and @history.describes(@ranking, @earlier)
  claim @ranking.is_empty() or @history.waits.has(@history.longest_wait)
  claim stands_for(@worth_sparing, @spared, @ranking, @history)
  claim @weights.most == most_drawbacks(@ranking.size, @history, @limits, @worth_sparing)

pub fn Event.new(
  ranking: [T],
  earlier: [Round<T>],
  repeats: Repeats,
  limits: SideLimits? = none,
  spared: [T] = [],
) -> Event<T> fails Problem {
  history = History.of(ranking, earlier)
  worth_sparing = those_worth_sparing(spared, ranking, history)
  weights = Weights(most_drawbacks(ranking.size, history, limits, worth_sparing))
  Event { ranking, earlier, repeats, limits, spared, history, worth_sparing, weights }
}

// Sparing only decides between items that have waited equally long, and only the longest wait can
// be shared. So it's only worth it if some who are due the bye are spared and some aren't. That way
// there's always a bye that costs nothing, for the first pass to give.
fn those_worth_sparing<T: Key + Copy + Owned>(
  spared: [T],
  ranking: [T],
  history: History,
) -> Set<T> {
  claim stands_for(result, spared, ranking, history)

  if spared.is_empty() or ranking.size % 2 == 0 { return Set() }

  all_spared = Set.of(spared)
  var is_spared_due = false, is_other_due = false
  for rank, item in ranking {
    invariant is_spared_due
      == any done in 0..rank { history.has_longest_wait(done) and spared.has(ranking[done]) }
    invariant is_other_due == any done in 0..rank {
      history.has_longest_wait(done) and not spared.has(ranking[done])
    }

    if history.earliness(rank) > 0 { continue }
    if all_spared.has(item) { is_spared_due = true } else { is_other_due = true }
  }

  if is_spared_due and is_other_due { all_spared } else { Set() }
}

fn most_drawbacks<T: Key>(
  item_count: Size,
  history: History,
  limits: SideLimits?,
  worth_sparing: Set<T>,
) -> Most {
  Most {
    back_to_back: item_count / 2,
    meetings: history.meeting_count,
    clashes: if limits?.clashes == :if_needed { item_count / 2 } else { 0 },
    spared_byes: if worth_sparing.is_empty() { 0 } else { 1 },
  }
}

pub fn Event.keeps_apart(self, a: Int, b: Int, is_forbidden: pure fn(T, T) -> Bool) -> Bool {
  is_forbidden(lookup(@ranking, a), lookup(@ranking, b))
    or is_forbidden(lookup(@ranking, b), lookup(@ranking, a))
}

// What a choice counts against a round, or none if it can't be made.
fn Event.cost_of_choice(self, choice: Choice, is_forbidden: pure fn(T, T) -> Bool) -> Cost? {
  claim @is_cost_of(choice, result, is_forbidden)

  Choice { chooser, partner } = choice
  if chooser == bench { return @cost_of_bye(partner) }
  if @keeps_apart(chooser, partner, is_forbidden) { return none }
  met = @history.meetings_of(chooser, partner)
  if met.count > 0 and @repeats is :refused { return none }
  clashes = @history.would_clash(chooser, partner, @limits)
  if clashes and @limits?.clashes == :refused { return none }
  @weights.of_pair(met, clashes)
}

// This is only for speed. The search's inner loop is built twice, so that a call without side
// limits pays nothing for them.
fn Event.quick_cost_of_choice(self, choice: Choice, is_forbidden: pure fn(T, T) -> Bool) -> Cost? {
  claim if @limits is none { @is_cost_of(choice, result, is_forbidden) }

  Choice { chooser, partner } = choice
  if chooser == bench { return @cost_of_choice(choice, is_forbidden) }
  if @keeps_apart(chooser, partner, is_forbidden) { return none }
  met = @history.meetings_of(chooser, partner)
  if met.count == 0 { return 0 }
  if @repeats is :refused { return none }
  @weights.of_pair(met, clashes: false)
}

fn Event.cost_of_bye(self, rank: Size) -> Cost {
  claim result == @weights.weigh(@drawbacks_of_bye(rank))

  @weights.of_bye(@history.earliness(rank), @worth_sparing.has(lookup(@ranking, rank)))
}

fn Event.cost_of_pair(self, a: Size, b: Size) -> Cost {
  claim if a < @ranking.size and b < @ranking.size {
    result == @weights.weigh(@drawbacks_of_pair(a, b))
  }

  @weights.of_pair(@history.meetings_of(a, b), @history.would_clash(a, b, @limits))
}

pub fn Event.pair_up(self, is_forbidden: pure fn(T, T) -> Bool, work_budget: Size) -> Found
    fails Problem {
  claim if fails problem {
    problem is :out_of_budget
      and needs_backing_up(@ranking, @earlier, is_forbidden, @limits, @spared)
  }

  if @limits is none {
    return @pair_up_by(
      choice => @quick_cost_of_choice(choice, is_forbidden),
      is_forbidden,
      work_budget,
    )
  }

  @pair_up_by(choice => @cost_of_choice(choice, is_forbidden), is_forbidden, work_budget)
}

// This is a function of its own so that the proof has a name for `cost`.
fn Event.pair_up_by(
  self,
  cost: fn(Choice) -> Cost?,
  is_forbidden: pure fn(T, T) -> Bool,
  work_budget: Size,
) -> Found fails Problem {
  claim if fails problem { problem is :out_of_budget }
  claim if fails and @knows_what_is_free(cost, is_forbidden) {
    needs_backing_up(@ranking, @earlier, is_forbidden, @limits, @spared)
  } by {
    is_stuck_too(self, cost, is_forbidden)
  }

  var budget = Budget { left: work_budget }
  search.pair_up(@ranking.size, cost, edit budget) catch Exhausted(_) { fail :out_of_budget }
}

pub fn Event.has_refused_clash(self, round: Round<Size>) -> Bool {
  @limits?.clashes == :refused
    and round.pairs.any(pair => @history.would_clash(pair.first, pair.second, @limits))
}

// Whether the prices show that no round costs less than this round of ranks.
pub fn Event.is_cheapest(
  self,
  round: Round<Size>,
  prices: Prices,
  is_forbidden: pure fn(T, T) -> Bool,
) -> Bool {
  spec has_ranks = every pair in round.pairs {
    pair.first < @ranking.size and pair.second < @ranking.size
  }

  claim if result and has_ranks {
    @prices_fit(prices, :as_they_are, is_forbidden) and 2 * @exact_cost(round) <= @floor(prices)
  }

  cost = total(round.pairs, pair => @cost_of_pair(pair.first, pair.second))
    + if round.bye is some(rank) { @cost_of_bye(rank) } else { 0 }
  prove if has_ranks { cost == @exact_cost(round) }
  2 * cost <= prices.floor(seating.seats(@ranking.size))
    and @fit(prices, :as_they_are, is_forbidden)
}

// Whether the prices show that there's no round. If each choice that can be made were free, any
// round would cost 0, so none can exist if the floor is above that.
pub fn Event.is_impossible(self, prices: Prices, is_forbidden: pure fn(T, T) -> Bool) -> Bool {
  claim every other: Round<T> {
    if result { not @allows(other, is_forbidden) }
  } by {
    if @allows(other, is_forbidden) {
      costs_at_least_the_floor(self, other, prices, :as_if_free, is_forbidden)
    }
  }

  prices.floor(seating.seats(@ranking.size)) > 0 and @fit(prices, :as_if_free, is_forbidden)
}

// How the choices that can be made are counted.
pub type Counting = as_they_are | as_if_free

fn Event.fit(
  self,
  prices: Prices,
  counting: Counting,
  is_forbidden: pure fn(T, T) -> Bool,
) -> Bool {
  claim if result { @prices_fit(prices, counting, is_forbidden) }

  seats = seating.seats(@ranking.size)
  is_fit = prices.fit(seats, (a, b) => {
    cost = try @cost_of_choice(Choice.of(a, b), is_forbidden)
    if counting is :as_if_free { 0 } else { cost }
  })

  prove every a in 0..@ranking.size, b in 0..@ranking.size {
    if is_fit { @pair_fits(a, b, prices, counting, is_forbidden) }
  } by {
    pair_price_basics(prices, a, b)
    prove seats[a + @ranking.size % 2] == a and seats[b + @ranking.size % 2] == b
  }

  prove every rank in 0..@ranking.size {
    if is_fit { @bye_fits(rank, prices, counting) }
  } by {
    pair_price_basics(prices, bench, rank)
    if @ranking.size % 2 == 1 { prove seats[0] == bench and seats[rank + 1] == rank }
  }

  is_fit
}

// The claims are written in these terms.

pub spec fn Event.allows(self, round: Round<T>, is_forbidden: pure fn(T, T) -> Bool) -> Bool {
  round.is_allowed(@ranking, @earlier, is_forbidden, @repeats, @limits)
}

spec fn Event.drawbacks_of_pair(self, a: Int, b: Int) -> Drawbacks {
  first = @ranking.get(a) else return Drawbacks {}
  second = @ranking.get(b) else return Drawbacks {}
  Drawbacks.of_pair(
    is_back_to_back(first, second, @earlier),
    times_met(first, second, pairs_in(@earlier)),
    is_clash(first, second, @earlier, @limits),
  )
}

spec fn Event.drawbacks_of_bye(self, rank: Int) -> Drawbacks {
  item = @ranking.get(rank) else return Drawbacks {}
  Drawbacks.of_bye(@history.longest_wait - wait_of(item, @earlier), @worth_sparing.has(item))
}

spec fn Event.is_cost_of(
  self,
  choice: Choice,
  cost: Cost?,
  is_forbidden: pure fn(T, T) -> Bool,
) -> Bool {
  Choice { chooser, partner } = choice
  if partner >= @ranking.size { return true }
  if chooser != bench and not @may_meet(chooser, partner, is_forbidden) { return cost is none }
  drawbacks = if chooser == bench {
    @drawbacks_of_bye(partner)
  } else {
    @drawbacks_of_pair(chooser, partner)
  }

  cost is some(amount) and amount == @weights.weigh(drawbacks)
}

pub spec fn Event.exact_cost(self, round: Round<Size>) -> Int {
  round.pairs.sum(pair => @weights.weigh(@drawbacks_of_pair(pair.first, pair.second)))
    + if round.bye is some(rank) { @weights.weigh(@drawbacks_of_bye(rank)) } else { 0 }
}

// Whether `worth_sparing` has just the spared items, and leaves out someone who's due the bye. Or
// else it's empty, and there's no bye, or all who are due it are spared or none are.
spec fn stands_for<T: Key>(
  worth_sparing: Set<T>,
  spared: [T],
  ranking: [T],
  history: History,
) -> Bool {
  if worth_sparing.is_empty() {
    ranking.size % 2 == 0 or every a in 0..ranking.size, b in 0..ranking.size {
      if history.has_longest_wait(a) and history.has_longest_wait(b) {
        spared.has(ranking[a]) == spared.has(ranking[b])
      }
    }
  } else {
    (every item in ranking { worth_sparing.has(item) == spared.has(item) })
      and any rank in 0..ranking.size {
        history.has_longest_wait(rank) and not spared.has(ranking[rank])
      }
  }
}

// Whether no choice that can be made has a price above its cost.
pub spec fn Event.prices_fit(
  self,
  prices: Prices,
  counting: Counting,
  is_forbidden: pure fn(T, T) -> Bool,
) -> Bool {
  (every a in 0..@ranking.size, b in 0..@ranking.size {
    @pair_fits(a, b, prices, counting, is_forbidden)
  }) and every rank in 0..@ranking.size { @bye_fits(rank, prices, counting) }
}

spec fn Event.pair_fits(
  self,
  a: Size,
  b: Size,
  prices: Prices,
  counting: Counting,
  is_forbidden: pure fn(T, T) -> Bool,
) -> Bool {
  a == b
    or prices.of_pair(a, b) <= counting.in_halves(@weights.weigh(@drawbacks_of_pair(a, b)))
    or not @may_meet(a, b, is_forbidden)
}

spec fn Event.bye_fits(self, rank: Size, prices: Prices, counting: Counting) -> Bool {
  @ranking.size % 2 == 0
    or prices.of_pair(bench, rank) <= counting.in_halves(@weights.weigh(@drawbacks_of_bye(rank)))
}

spec fn Counting.in_halves(self, cost: Int) -> Int {
  if self is :as_if_free { 0 } else { 2 * cost }
}

pub spec fn Event.floor(self, prices: Prices) -> Int {
  prices.exact_floor(all_seats(@ranking.size))
}

spec fn Event.may_meet(self, a: Size, b: Size, is_forbidden: pure fn(T, T) -> Bool) -> Bool {
  a < @ranking.size
    and b < @ranking.size
    and not is_forbidden(@ranking[a], @ranking[b])
    and not is_forbidden(@ranking[b], @ranking[a])
    and (@repeats is :if_needed or @history.times_met(a, b) == 0)
    and (@limits?.clashes == :if_needed
      or not is_clash(@ranking[a], @ranking[b], @earlier, @limits))
}
