// Compares who meets whom, and who sits out, with the models in model/.

import graph
import pairing { Clashes, Options, Pair, Pairing, Repeats, Round, SideLimits, next_round }
import random
import ./model/backtracking
import ./model/draws {
  clash_rules, crowd_the_bottom, crowd_the_last_round, random_event, spare_some,
}
import ./model/rules { Event, first_bye }
import ./model/every_round

fn expect_the_best(event: Event) { event.expect_round(every_round.best(event)) }

test "the round is the one that trying every round would pick" {
  size = each(0..11)
  repeats = each(Repeats.all)
  clashes = each(clash_rules)
  is_sparing = each(false, true)
  var rng = random.new(u64(size))
  for _ in 0..300 {
    var event = random_event(edit rng, size, repeats, clashes)
    if is_sparing { spare_some(edit event, edit rng) }
    expect_the_best(event)
  }
}

type Crowding = nowhere | bottom | last_round

test "with 11 to 18 items, the round is the one that backtracking would pick" {
  size = each(11..19)
  repeats = each(Repeats.all)
  clashes = each(clash_rules)
  is_sparing = each(false, true)
  crowding = each(Crowding.all)
  var rng = random.new(u64(size))
  for _ in 0..10 {
    var event = random_event(edit rng, size, repeats, clashes)
    match crowding {
      :nowhere => {}
      :bottom => crowd_the_bottom(edit event, edit rng)
      :last_round => crowd_the_last_round(edit event, edit rng)
    }

    if is_sparing { spare_some(edit event, edit rng) }
    event.expect_round(backtracking.best(event))
  }
}

test "sparing changes nothing in the answer, unless it moves the bye off a spared item" {
  size = each(0..10)
  repeats = each(Repeats.all)
  clashes = each(clash_rules)
  var rng = random.new(u64(size)), moved = 0, stayed = 0
  for _ in 0..150 {
    var event = random_event(edit rng, size, repeats, clashes)
    spare_some(edit event, edit rng)
    usual = Event { ..event, spared: [] }.actual() catch :impossible { continue }
    if usual.round.bye is some(item) and event.spared.has(item) {
      if event.actual() == usual { stayed += 1 } else { moved += 1 }
    } else {
      expect event.actual() == usual
    }
  }

  if size % 2 == 1 and size > 1 { expect moved > 0 and stayed > 0 }
}

type Item = Int where 0 <= it < 7

// These earlier rounds may have an item in several pairs, or in a pair and as the bye.
test "any input is paired or refused" (
  ranking: List<Item>,
  earlier: List<(List<(Item, Item)>, Item?)>,
  forbidden: List<(Item, Item)>,
  repeats: Repeats,
  limits: SideLimits,
  spared: List<Item>,
) {
  var event = Event {
    ranking: ranking.map(item => Int(item)),
    earlier: earlier.map(((pairs, bye)) => Round<Int> {
      pairs: pairs.map(((first, second)) => Pair<Int> { first, second }),
      bye: bye.map(item => Int(item)),
    }),
    forbidden: forbidden.map(((a, b)) => (Int(a), Int(b))),
    repeats,
  }

  distinct = Set.of(event.ranking).keys()
  if distinct != event.ranking { expect event.actual() fails :listed_twice(_) }
  event.ranking = distinct

  if event.earlier.any(round => round.pairs.any(pair => pair.first == pair.second)) {
    expect event.actual() fails :paired_with_itself(_)
  }

  for edit round in event.earlier { round.pairs.retain(pair => pair.first != pair.second) }
  expect_the_best(event)
  event.limits = limits
  expect_the_best(event)
  event.spared = spared.map(item => Int(item))
  expect_the_best(event)
  event.limits = none
  expect_the_best(event)
}

test "after thousands of rounds, one bye still outweighs any number of repeats" {
  size = each(3, 5, 7)
  var rng = random.new(u64(size))
  for _ in 0..25 {
    var event = random_event(edit rng, size, :if_needed)

    // The pairs meet again and again, and the byes stay close.
    for round in copy event.earlier {
      event.earlier.grow_by([0, 30, 1000][rng.below(3)], Round { pairs: round.pairs })
    }

    event.expect_round(backtracking.best(event))
  }
}

test "back-to-back pairs outweigh any number of older meetings, and one bye outweighs them all" {
  size = each(3..14)
  var rng = random.new(u64(size))
  for _ in 0..30 {
    var event = random_event(edit rng, size, :if_needed)
    for round in copy event.earlier {
      event.earlier.grow_by([0, 0, 30][rng.below(3)], Round { pairs: round.pairs })
    }

    crowd_the_last_round(edit event, edit rng)
    event.expect_round(backtracking.best(event))
  }
}

test "the round is the same if everyone has met everyone many more times, before the last round" {
  extra = each(1, 50, 2000)
  var rng = random.new(u64(extra))
  for _ in 0..10 {
    var event = random_event(edit rng, 8 + rng.below(4), :if_needed)
    best = backtracking.best(event) else continue
    last = event.earlier.pop() else Round<Int> { pairs: [] }
    for at, first in event.ranking {
      pairs = event.ranking[..at].map(second => Pair { first, second })
      event.earlier.grow_by(extra, Round { pairs })
    }

    event.earlier.push(last)
    event.expect_round(best)
  }
}

test "whatever the budget, the answer is the same or there's none" (
  seed: u64,
  repeats: Repeats,
  clashes: Clashes?,
) {
  is_sparing = each(false, true)
  var rng = random.new(seed)
  var event = random_event(edit rng, rng.below(12), repeats, clashes)
  if rng.below(2) == 0 { crowd_the_last_round(edit event, edit rng) }
  if is_sparing { spare_some(edit event, edit rng) }
  expected: Pairing<Int>? = event.actual() catch :impossible { none }

  // The budget grows until it's enough.
  var work_budget: Size = 0
  loop {
    answer: Pairing<Int>? = next_round(
      event.ranking,
      event.earlier,
      (a, b) => { event.forbidden.has((a, b)) },
      Options { repeats, work_budget, side_limits: event.limits },
      event.spared,
    ) catch e {
      if e is :out_of_budget {
        work_budget += 1 + work_budget / 10
        continue
      }

      expect e is :impossible
      none
    }

    expect answer == expected
    return
  }
}

// Whether Stet's own matching can pair everyone with no repeats, and a bye from among
// `may_sit_out`.
fn can_complete(event: Event, may_sit_out: fn(Int) -> Bool) -> Bool {
  size = event.ranking.size
  var edges = List<(Int, Int)>()
  for a in 0..size {
    if size % 2 == 1 and may_sit_out(a) { edges.push((a, size)) }
    for b in 0..a {
      if not event.is_forbidden(a, b) and event.times_met(a, b) == 0 { edges.push((a, b)) }
    }
  }

  network = graph.Network.undirected(size + size % 2, edges) else panic("the edges join ranks")
  network.maximum_matching().all(mate => mate is not none)
}

test "in events too large to try in full, no round or fairer bye is missed" {
  var rng = random.new(3), refused = 0, second_byes = 0
  for _ in 0..150 {
    var event = random_event(edit rng, 30 + rng.below(4), :refused)
    for a in event.ranking {
      for b in 0..a {
        if rng.below(4) > 0 { event.forbidden.push((a, b)) }
      }
    }

    if not can_complete(event, _ => true) {
      expect event.actual() fails :impossible
      refused += 1
    } else if event.actual().round.bye is some(item) {
      turn = event.turn(event.rank(item))
      expect not can_complete(event, rank => event.turn(rank) < turn)
      if turn != first_bye { second_byes += 1 }
    }
  }

  expect 0 < refused < 140 and second_byes > 0
}
