// Compares the package with a model that lists every possible round, and picks one by the rules in
// README.md. The model shares only its types with the package.

import graph
import pairing {
  Clashes, Detour, Limit, Miss, Options, Pair, Pairing, Reason, Repeats, Round, SideLimits,
  next_round,
}
import random

data Event {
  ranking: List<Int>,
  earlier: List<Round<Int>>,
  forbidden: List<(Int, Int)>,
  repeats: Repeats,
  limits: SideLimits? = none,
  spared: List<Int> = [],
}

// A round that the model is considering. Its pairs are ranks, from the top down.
data Candidate { bye: Int?, pairs: List<(Int, Int)> }

// Some of the earlier rounds' items have left, and some ranked items missed those rounds. The event
// has side limits if there's a rule for clashes.
fn random_event(
  edit rng: random.Rng,
  size: Size,
  repeats: Repeats,
  clashes: Clashes? = none,
) -> Event {
  var items = List.filled_by(size + 1, item => item)
  var event = Event { ranking: [], earlier: [], forbidden: [], repeats }
  for _ in 0..rng.below(2 * size + 1) {
    rng.shuffle(edit items)
    pairs = List.filled_by(rng.below(size / 2 + 1), i => {
      Pair { first: items[2 * i], second: items[2 * i + 1] }
    })

    event.earlier.push(Round { pairs, bye: items[size] })
  }

  percent_forbidden = rng.below(35)
  for a in items {
    for b in items {
      if rng.below(100) < percent_forbidden { event.forbidden.push((a, b)) }
    }
  }

  rng.shuffle(edit items)
  event.ranking = items[..size]
  if clashes is some(rule) { event.limit_sides(edit rng, rule) }
  event
}

fn Event.limit_sides(edit self, edit rng: random.Rng, clashes: Clashes) {
  @limits = SideLimits { lead: 1 + rng.below(3), run: 1 + rng.below(3), clashes }

  // In some events, most items lean the same way, from pairs with one that has left.
  percent_leaning = [0, 0, 50, 90][rng.below(4)]
  leaning = @ranking.filter(_ => rng.below(100) < percent_leaning)
  pairs = leaning.map(first => Pair { first, second: -1 })
  @earlier.insert(rng.below(@earlier.size + 1), Round { pairs })
}

// Spares some of the items, perhaps twice, and perhaps the one that has left.
fn Event.spare_some(edit self, edit rng: random.Rng) {
  percent = [20, 50, 80, 100][rng.below(4)]
  for item in 0..=@ranking.size {
    if rng.below(100) < percent { @spared.grow_by(1 + rng.below(2), item) }
  }

  // Sparing matters most while many have yet to sit out.
  percent_forgotten = [0, 70, 100][rng.below(3)]
  for edit round in @earlier {
    if rng.below(100) < percent_forgotten { round.bye = none }
  }
}

fn Event.is_forbidden(self, a: Int, b: Int) -> Bool {
  @forbidden.has((@ranking[a], @ranking[b])) or @forbidden.has((@ranking[b], @ranking[a]))
}

fn Event.times_met_in(self, round: Round<Int>, a: Int, b: Int) -> Int {
  round.pairs.count(pair => {
    (pair.first, pair.second) == (@ranking[a], @ranking[b])
      or (pair.first, pair.second) == (@ranking[b], @ranking[a])
  })
}

fn Event.times_met(self, a: Int, b: Int) -> Int {
  @earlier.sum(round => @times_met_in(round, a, b))
}

fn Event.is_back_to_back(self, a: Int, b: Int) -> Bool {
  @earlier.last() is some(last) and @times_met_in(last, a, b) > 0
}

// The side that a rank is due, as 1 for the first or -1 for the second, and by which limit.
fn Event.due(self, rank: Int) -> (Int, Limit)? {
  limits = try @limits
  (lead, streak) = lead_and_streak(@sides(@ranking[rank]))
  if lead.abs() >= limits.lead { return (-lead.sign(), :lead) }
  if streak.abs() >= limits.run { (-streak.sign(), :run) } else { none }
}

fn Event.clashes(self, a: Int, b: Int) -> Bool {
  @due(a) is some((side, _)) and @due(b) is some((other, _)) and side == other
}

fn Event.is_refused_clash(self, a: Int, b: Int) -> Bool {
  @limits?.clashes == :refused and @clashes(a, b)
}

// A rank's place in the queue for the bye, where the least is next. Those who have never sat out
// come first. The rest go by the most rounds played since, and then by the oldest bye.
type Turn = (Bool, Int, Int)

const first_bye: Turn = (false, 0, 0)

fn Event.turn(self, rank: Int) -> Turn {
  item = @ranking[rank]
  var played = 0
  for index, round in reverse @earlier {
    if round.bye == item { return (true, -played, index) }
    if round.pairs.any(pair => pair.first == item or pair.second == item) { played += 1 }
  }

  first_bye
}

// Every way to pair some ranks, in the order that backtracking from the top would find them.
fn Event.pairings(self, ranks: [Int]) -> List<List<(Int, Int)>> {
  top = ranks.first() else return [[]]
  var found = List<List<(Int, Int)>>()
  for other in ranks[1..] {
    if @is_forbidden(top, other) or @is_refused_clash(top, other) { continue }
    if @repeats is :refused and @times_met(top, other) > 0 { continue }
    for rest in @pairings(ranks[1..].filter(rank => rank != other)) {
      found.push([(top, other)] + rest)
    }
  }

  found
}

// Every round that keeps the rules, with the lowest-ranked bye first.
fn Event.candidates(self) -> List<Candidate> {
  ranks = List.filled_by(@ranking.size, rank => rank)
  if ranks.size % 2 == 0 {
    return @pairings(ranks).map(pairs => Candidate { bye: none, pairs })
  }

  ranks.reversed().flat_map(bye => {
    @pairings(ranks.filter(rank => rank != bye)).map(pairs => Candidate { bye, pairs })
  })
}

// The turn of the one who sits out, then how many pairs are back to back, then how often the pairs
// have already met, and then how many clash.
fn Event.drawbacks(self, candidate: Candidate) -> (Turn, Int, Int, Int) {
  (
    candidate.bye.map(rank => @turn(rank)) else first_bye,
    candidate.pairs.count(((a, b)) => @is_back_to_back(a, b)),
    candidate.pairs.sum(((a, b)) => @times_met(a, b)),
    candidate.pairs.count(((a, b)) => @clashes(a, b)),
  )
}

// A spared item only sits out if nobody else can without more drawbacks.
fn Event.first_of_the_best(self, candidates: [Candidate]) -> Candidate? {
  least = try candidates.map(candidate => @drawbacks(candidate)).min()
  best = candidates.filter(candidate => @drawbacks(candidate) == least)
  sparing = best.filter(
    candidate => not @spared.any(item => candidate.bye.map(rank => @ranking[rank]) == item)
  )
  try (sparing + best).first()
}

fn Event.rank(self, item: Int) -> Int { @ranking.find(item) else panic("{item} isn't ranked") }

fn Event.as_candidate(self, round: Round<Int>) -> Candidate {
  pairs = round.pairs.map(pair => {
    (min(@rank(pair.first), @rank(pair.second)), max(@rank(pair.first), @rank(pair.second)))
  })

  Candidate { bye: round.bye.map(item => @rank(item)), pairs }
}

fn Event.actual(self) -> Pairing<Int> {
  next_round(
    @ranking,
    @earlier,
    (a, b) => @forbidden.has((a, b)),
    Options { repeats: @repeats, side_limits: @limits },
    @spared,
  )
}

fn Event.expect_round(self, expected: Candidate?) {
  if expected is some(best) {
    expect @as_candidate(@actual().round) == best
  } else {
    expect @actual() fails :impossible
  }
}

fn Event.expect_the_best(self) { @expect_round(@first_of_the_best(@candidates())) }

test "the round is the one that trying every round would pick" {
  size = each(0..11)
  repeats = each(Repeats.all)
  clashes = each(clash_rules)
  is_sparing = each(false, true)
  var rng = random.new(u64(size))
  for _ in 0..300 {
    var event = random_event(edit rng, size, repeats, clashes)
    if is_sparing { event.spare_some(edit rng) }
    event.expect_the_best()
  }
}

test "sparing changes nothing in the answer, unless it moves the bye off a spared item" {
  size = each(0..10)
  repeats = each(Repeats.all)
  clashes = each(clash_rules)
  var rng = random.new(u64(size)), moved = 0, stayed = 0
  for _ in 0..150 {
    var event = random_event(edit rng, size, repeats, clashes)
    event.spare_some(edit rng)
    usual = Event { ..event, spared: [] }.actual() catch :impossible { continue }
    if usual.round.bye is some(item) and event.spared.has(item) {
      if event.actual() == usual { stayed += 1 } else { moved += 1 }
    } else {
      expect event.actual() == usual
    }
  }

  if size % 2 == 1 and size > 1 { expect moved > 0 and stayed > 0 }
}

type Item = Int where 0 <= it < 7

// These earlier rounds may have an item in several pairs, or in a pair and as the bye.
test "any input is paired or refused" (
  ranking: List<Item>,
  earlier: List<(List<(Item, Item)>, Item?)>,
  forbidden: List<(Item, Item)>,
  repeats: Repeats,
  limits: SideLimits,
  spared: List<Item>,
) {
  var event = Event {
    ranking: ranking.map(item => Int(item)),
    earlier: earlier.map(((pairs, bye)) => Round<Int> {
      pairs: pairs.map(((first, second)) => Pair<Int> { first, second }),
      bye: bye.map(item => Int(item)),
    }),
    forbidden: forbidden.map(((a, b)) => (Int(a), Int(b))),
    repeats,
  }

  distinct = Set.of(event.ranking).keys()
  if distinct != event.ranking { expect event.actual() fails :listed_twice(_) }
  event.ranking = distinct

  if event.earlier.any(round => round.pairs.any(pair => pair.first == pair.second)) {
    expect event.actual() fails :paired_with_itself(_)
  }

  for edit round in event.earlier { round.pairs.retain(pair => pair.first != pair.second) }
  event.expect_the_best()
  event.limits = limits
  event.expect_the_best()
  event.spared = spared.map(item => Int(item))
  event.expect_the_best()
  event.limits = none
  event.expect_the_best()
}

// Whether Stet's own matching can pair everyone with no repeats, and a bye from among
// `may_sit_out`.
fn Event.can_complete(self, may_sit_out: fn(Int) -> Bool) -> Bool {
  size = @ranking.size
  var edges = List<(Int, Int)>()
  for a in 0..size {
    if size % 2 == 1 and may_sit_out(a) { edges.push((a, size)) }
    for b in 0..a {
      if not @is_forbidden(a, b) and @times_met(a, b) == 0 { edges.push((a, b)) }
    }
  }

  network = graph.Network.undirected(size + size % 2, edges) else panic("the edges join ranks")
  network.maximum_matching().all(mate => mate is not none)
}

test "in events too large to try in full, no round or fairer bye is missed" {
  var rng = random.new(3), refused = 0, second_byes = 0
  for _ in 0..150 {
    var event = random_event(edit rng, 30 + rng.below(4), :refused)
    for a in event.ranking {
      for b in 0..a {
        if rng.below(4) > 0 { event.forbidden.push((a, b)) }
      }
    }

    if not event.can_complete(_ => true) {
      expect event.actual() fails :impossible
      refused += 1
    } else if event.actual().round.bye is some(item) {
      turn = event.turn(event.rank(item))
      expect not event.can_complete(rank => event.turn(rank) < turn)
      if turn != first_bye { second_byes += 1 }
    }
  }

  expect 0 < refused < 140 and second_byes > 0
}

// The sides that an item has taken, oldest first: 1 for the first side, and -1 for the second.
fn Event.sides(self, item: Int) -> List<Int> {
  @earlier.flat_map(round => round.pairs.filter_map(pair => {
    if pair.first == item { 1 } else if pair.second == item { -1 } else { none }
  }))
}

fn lead_and_streak(sides: [Int]) -> (Int, Int) {
  (sides.sum(), sides.chunks_by(side => side).last()?.sum() else 0)
}

test "the first side goes to whoever is owed it more" {
  var rng = random.new(1)
  for _ in 0..1000 {
    event = random_event(edit rng, 9, :if_needed)
    round = event.actual().round catch :impossible { continue }
    for pair in round.pairs {
      expect lead_and_streak(event.sides(pair.first)) <= lead_and_streak(event.sides(pair.second))
    }
  }
}

test "whoever is due a side gets it unless the pair clashes, and is listed if they don't" {
  clashes = each(Clashes.all)
  var rng = random.new(1), seen = Set<Limit>()
  for _ in 0..1000 {
    event = random_event(edit rng, 2 + rng.below(8), :if_needed, clashes)
    actual = event.actual() catch :impossible { continue }
    var missed_out = List<Miss<Int>>()
    for pair in actual.round.pairs {
      (a, b) = (event.rank(pair.first), event.rank(pair.second))
      if event.clashes(a, b) or (event.due(a) is none and event.due(b) is none) {
        expect lead_and_streak(event.sides(pair.first)) <= lead_and_streak(event.sides(pair.second))
      }

      for (rank, side) in [(a, 1), (b, -1)] {
        if event.due(rank) is some((due, limit)) and due != side {
          expect event.clashes(a, b)
          missed_out.push(Miss { item: event.ranking[rank], limit })
          seen.add(limit)
        }
      }
    }

    expect actual.missed_out == missed_out
  }

  expect seen.size == if clashes is :refused { 0 } else { Limit.all.size }
}

// The first reason that's plain to see for which `higher` didn't get `other`, in the best round.
fn Event.plain_reason(self, best: Candidate, higher: Int, lower: Int, other: Int) -> Reason? {
  if best.bye == other { return :sitting_out }
  if best.pairs.any(((a, b)) => a < higher and b == other) { return :taken }
  if @is_forbidden(higher, other) { return :forbidden }
  passed = (@is_back_to_back(higher, other), @times_met(higher, other))
  chosen = (@is_back_to_back(higher, lower), @times_met(higher, lower))
  if passed > chosen { return :met_before }
  if @is_refused_clash(higher, other) { return :same_side }
  if @clashes(higher, other) and not @clashes(higher, lower) and passed == chosen {
    return :same_side
  }

  none
}

fn Event.reason(self, best: Candidate, higher: Int, lower: Int, other: Int) -> Reason {
  if @plain_reason(best, higher, lower, other) is some(reason) { return reason }

  // Every round that pairs them, and keeps the bye and the pairs above, has to be a worse one.
  above = best.pairs.filter(((a, _)) => a < higher)
  for candidate in @candidates() {
    if candidate.bye == best.bye
        and (above + [(higher, other)]).all(pair => candidate.pairs.has(pair)) {
      expect @drawbacks(candidate) > @drawbacks(best)
    }
  }

  :needed_elsewhere
}

const clash_rules: List<Clashes?> = [none, :refused, :if_needed]

test "every far pair is explained, and its reasons are true" {
  repeats = each(Repeats.all)
  clashes = each(clash_rules)
  is_sparing = each(false, true)
  var rng = random.new(2), seen = Set<Reason>()
  for _ in 0..500 {
    var event = random_event(edit rng, 6 + rng.below(4), repeats, clashes)
    if is_sparing { event.spare_some(edit rng) }
    best = event.first_of_the_best(event.candidates()) else continue
    expected = best.pairs.filter(((a, b)) => b - a > 2).map(((a, b)) => {
      var passed_over = Map<Reason, Int>()
      for other in a + 1..b { passed_over.increment(event.reason(best, a, b, other)) }
      Detour { higher: event.ranking[a], lower: event.ranking[b], distance: b - a, passed_over }
    })

    expect event.actual().detours == expected
    for detour in expected { seen.extend(detour.passed_over.keys()) }
  }

  expect seen == Set.of(Reason.all.filter(reason => reason != :same_side or clashes is not none))
}

// The tests from here on are of events with too many items or earlier rounds to try every round.

// How many of some pairs are back to back, how often they've met, and how many clash.
type Tally = (Int, Int, Int)

// For two ranks, their tally, or none if they may not meet now.
type Meetings = List<List<Tally?>>

fn Event.meetings(self) -> Meetings {
  List.filled_by(@ranking.size, a => List<Tally?>.filled_by(a, b => {
    times = @times_met(a, b)
    if @is_forbidden(a, b) or (times > 0 and @repeats is :refused) { return none }
    if @is_refused_clash(a, b) { return none }
    (if @is_back_to_back(a, b) { 1 } else { 0 }, times, if @clashes(a, b) { 1 } else { 0 })
  }))
}

// The first way to pair some ranks that has the least tally, and what that is. This is backtracking
// that remembers the answer for each remainder.
fn best_pairs(
  ranks: List<Int>,
  meetings: Meetings,
  edit known: Map<List<Int>, (Tally, List<(Int, Int)>)?>,
) -> (Tally, List<(Int, Int)>)? {
  top = ranks.first() else return ((0, 0, 0), [])
  if known.has(ranks) { return known[ranks] }
  var best: (Tally, List<(Int, Int)>)? = none
  for other in ranks[1..] {
    tally = meetings[other][top] else continue
    remainder = ranks[1..].filter(rank => rank != other)
    (rest, pairs) = best_pairs(remainder, meetings, edit known) else continue
    total = (tally.0 + rest.0, tally.1 + rest.1, tally.2 + rest.2)
    if best is some((least, _)) and least <= total { continue }
    best = (total, [(top, other)] + pairs)
  }

  known[ranks] = best
  best
}

fn Event.best(self) -> Candidate? {
  ranks = List.filled_by(@ranking.size, rank => rank)
  meetings = @meetings()
  var known = Map<List<Int>, (Tally, List<(Int, Int)>)?>()
  if ranks.size % 2 == 0 {
    return Candidate { bye: none, pairs: (try best_pairs(ranks, meetings, edit known)).1 }
  }

  var candidates = List<Candidate>()
  for bye in ranks.reversed() {
    (_, pairs) = best_pairs(ranks.filter(rank => rank != bye), meetings, edit known) else continue
    candidates.push(Candidate { bye, pairs })
  }

  @first_of_the_best(candidates)
}

// Makes the lower ranks hard to pair, as if they had been practicing among themselves.
fn Event.crowd_the_bottom(edit self, edit rng: random.Rng) {
  crowd = copy @ranking[rng.below(@ranking.size)..]
  for at, first in crowd {
    for second in crowd[..at] {
      if rng.below(10) > 0 { @earlier.push(Round { pairs: [Pair { first, second }] }) }
    }
  }
}

type Crowding = nowhere | bottom | last_round

test "with 11 to 18 items, the round is the one that backtracking would pick" {
  size = each(11..19)
  repeats = each(Repeats.all)
  clashes = each(clash_rules)
  is_sparing = each(false, true)
  crowding = each(Crowding.all)
  var rng = random.new(u64(size))
  for _ in 0..10 {
    var event = random_event(edit rng, size, repeats, clashes)
    match crowding {
      :nowhere => {}
      :bottom => event.crowd_the_bottom(edit rng)
      :last_round => event.crowd_the_last_round(edit rng)
    }

    if is_sparing { event.spare_some(edit rng) }
    event.expect_round(event.best())
  }
}

test "after thousands of rounds, one bye still outweighs any number of repeats" {
  size = each(3, 5, 7)
  var rng = random.new(u64(size))
  for _ in 0..25 {
    var event = random_event(edit rng, size, :if_needed)

    // The pairs meet again and again, and the byes stay close.
    for round in copy event.earlier {
      event.earlier.grow_by([0, 30, 1000][rng.below(3)], Round { pairs: round.pairs })
    }

    event.expect_round(event.best())
  }
}

// Adds a last round in which many of the ranked items' pairs met, some of them twice.
fn Event.crowd_the_last_round(edit self, edit rng: random.Rng) {
  percent = rng.below(101)
  var pairs = List<Pair<Int>>()
  for at, first in @ranking {
    for second in @ranking[..at] {
      if rng.below(100) < percent { pairs.grow_by(1 + rng.below(2), Pair { first, second }) }
    }
  }

  @earlier.push(Round { pairs })
}

test "back-to-back pairs outweigh any number of older meetings, and one bye outweighs them all" {
  size = each(3..14)
  var rng = random.new(u64(size))
  for _ in 0..30 {
    var event = random_event(edit rng, size, :if_needed)
    for round in copy event.earlier {
      event.earlier.grow_by([0, 0, 30][rng.below(3)], Round { pairs: round.pairs })
    }

    event.crowd_the_last_round(edit rng)
    event.expect_round(event.best())
  }
}

test "whatever the budget, the answer is the same or there's none" (
  seed: u64,
  repeats: Repeats,
  clashes: Clashes?,
) {
  is_sparing = each(false, true)
  var rng = random.new(seed)
  var event = random_event(edit rng, rng.below(12), repeats, clashes)
  if rng.below(2) == 0 { event.crowd_the_last_round(edit rng) }
  if is_sparing { event.spare_some(edit rng) }
  expected: Pairing<Int>? = event.actual() catch :impossible { none }

  // The budget grows until it's enough.
  var work_budget: Size = 0
  loop {
    answer: Pairing<Int>? = next_round(
      event.ranking,
      event.earlier,
      (a, b) => { event.forbidden.has((a, b)) },
      Options { repeats, work_budget, side_limits: event.limits },
      event.spared,
    ) catch e {
      if e is :out_of_budget {
        work_budget += 1 + work_budget / 10
        continue
      }

      expect e is :impossible
      none
    }

    expect answer == expected
    return
  }
}

test "the round is the same if everyone has met everyone many more times, before the last round" {
  extra = each(1, 50, 2000)
  var rng = random.new(u64(extra))
  for _ in 0..10 {
    var event = random_event(edit rng, 8 + rng.below(4), :if_needed)
    best = event.best() else continue
    last = event.earlier.pop() else Round<Int> { pairs: [] }
    for at, first in event.ranking {
      pairs = event.ranking[..at].map(second => Pair { first, second })
      event.earlier.grow_by(extra, Round { pairs })
    }

    event.earlier.push(last)
    event.expect_round(best)
  }
}

test "in a large event, just the pairs that are more than `near` apart are explained" {
  near = each(1, 2, 5, 20)
  var rng = random.new(u64(near)), explained = 0
  for _ in 0..3 {
    var event = random_event(edit rng, 41, :if_needed)
    event.crowd_the_bottom(edit rng)

    // The best item has to go a long way down.
    for other in event.ranking[1..25] { event.forbidden.push((event.ranking[0], other)) }
    actual = next_round(
      event.ranking,
      event.earlier,
      (a, b) => { event.forbidden.has((a, b)) },
      Options { repeats: :if_needed, near },
    )

    best = event.as_candidate(actual.round)
    expected = best.pairs.filter(((a, b)) => b - a > near).map(((a, b)) => {
      var passed_over = Map<Reason, Int>()
      for other in a + 1..b {
        passed_over.increment(event.plain_reason(best, a, b, other) else :needed_elsewhere)
      }

      Detour { higher: event.ranking[a], lower: event.ranking[b], distance: b - a, passed_over }
    })

    expect actual.detours == expected
    explained += expected.size
  }

  expect explained > 0
}

test "with equal leads, the runs decide however long they are" {
  // Each ranked item has gone first 100 times and second 100 times, against someone who has left.
  var rng = random.new(1)
  var event = Event { ranking: [], earlier: [], forbidden: [], repeats: :refused }
  for item in 0..200 {
    event.ranking.push(item)
    (last, other) = (Pair { first: item, second: -1 }, Pair { first: -1, second: item })
    run = 1 + rng.below(99)
    pairs = List.filled(100 - run, last) + List.filled(100, other) + List.filled(run, last)
    event.earlier.push(Round {
      pairs: if item % 4 < 2 {
        pairs
      } else {
        pairs.map(pair => Pair { first: pair.second, second: pair.first })
      },
    })
  }

  for pair in event.actual().round.pairs {
    expect lead_and_streak(event.sides(pair.first)) <= lead_and_streak(event.sides(pair.second))
  }
}

// Leagues that may not meet each other can be paired one at a time, however their ranks are mixed.
// Here an item is its own rank.
test "in an event of many leagues, each is paired as it would be alone" {
  league_count = each(3, 6, 15)
  repeats = each(Repeats.all)
  var rng = random.new(u64(league_count))
  for _ in 0..8 {
    // Only the first league may be odd, since there's a single bye.
    sizes = List.filled_by(league_count, i => 4 + 2 * rng.below(3) + rng.below(max(2 - i, 1)))
    var league_of = List.filled_by(league_count, i => List.filled(sizes[i], i)).flat_map(l => l)
    rng.shuffle(edit league_of)
    ranking = List.filled_by(league_of.size, rank => rank)

    var whole = Event { ranking, earlier: [Round { pairs: [] }], forbidden: [], repeats }
    var expected = Candidate { bye: none, pairs: [] }
    for league, size in sizes {
      members = ranking.filter(rank => league_of[rank] == league)
      (event, best) = pairable_event(edit rng, size, repeats)
      whole.include(event, members)
      expected.pairs.extend(best.pairs.map(((a, b)) => (members[a], members[b])))
      if best.bye is some(bye) { expected.bye = members[bye] }
    }

    expected.pairs.sort()
    round = next_round(
      ranking,
      whole.earlier,
      (a, b) => { league_of[a] != league_of[b] or whole.forbidden.has((a, b)) },
      Options { repeats },
    ).round

    expect whole.as_candidate(round) == expected
  }
}

fn pairable_event(edit rng: random.Rng, size: Size, repeats: Repeats) -> (Event, Candidate) {
  loop {
    event = random_event(edit rng, size, repeats)
    if event.first_of_the_best(event.candidates()) is some(best) { return (event, best) }
  }
}

// Adds a league's history and forbidden pairs, with `members` in place of its ranked items. All the
// leagues' last pairs go in the event's last round.
fn Event.include(edit self, league: Event, members: [Int]) {
  var last = @earlier.pop() else panic("the event starts with an empty round")
  for index, round in league.earlier {
    pairs = round.pairs.map(pair => Pair {
      first: league.renamed(pair.first, members),
      second: league.renamed(pair.second, members),
    })

    bye = round.bye.map(item => league.renamed(item, members))
    if index < league.earlier.size - 1 {
      @earlier.push(Round { pairs, bye })
    } else {
      // A round has just one bye, and only an odd league's matters.
      last.pairs.extend(pairs)
      if members.size % 2 == 1 { last.bye = bye }
    }
  }

  @earlier.push(last)
  for a, first in members {
    for b, second in members[..a] {
      if league.is_forbidden(a, b) { @forbidden.push((first, second)) }
    }
  }
}

// A league has just one item that has left, which is given a number that's no rank.
fn Event.renamed(self, item: Int, members: [Int]) -> Int {
  if @ranking.find(item) is some(rank) { members[rank] } else { -1 }
}
