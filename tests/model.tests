// Compares the package with a model that lists every possible round, and picks one by the rules in
// README.md. The model shares only its types with the package.

import pairing { Options, Pair, Repeats, Round, next_round }
import random

data Event {
  ranking: List<Int>,
  earlier: List<Round<Int>>,
  forbidden: List<(Int, Int)>,
  repeats: Repeats,
}

// A round that the model is considering. Its pairs are ranks, from the top down.
data Candidate { bye: Int?, pairs: List<(Int, Int)> }

// Some of the earlier rounds' items have left, and some ranked items missed those rounds.
fn random_event(edit rng: random.Rng, size: Size, repeats: Repeats) -> Event {
  var items = List.filled_by(size + 1, item => item)
  var event = Event { ranking: [], earlier: [], forbidden: [], repeats }
  for _ in 0..rng.below(2 * size + 1) {
    rng.shuffle(edit items)
    pairs = List.filled_by(rng.below(size / 2 + 1), i => {
      Pair { first: items[2 * i], second: items[2 * i + 1] }
    })

    event.earlier.push(Round { pairs, bye: items[size] })
  }

  percent_forbidden = rng.below(35)
  for a in items {
    for b in items {
      if rng.below(100) < percent_forbidden { event.forbidden.push((a, b)) }
    }
  }

  rng.shuffle(edit items)
  event.ranking = items[..size]
  event
}

fn Event.is_forbidden(self, a: Int, b: Int) -> Bool {
  @forbidden.has((@ranking[a], @ranking[b])) or @forbidden.has((@ranking[b], @ranking[a]))
}

fn Event.times_met(self, a: Int, b: Int) -> Int {
  @earlier.sum(round => round.pairs.count(pair => {
    (pair.first, pair.second) == (@ranking[a], @ranking[b])
      or (pair.first, pair.second) == (@ranking[b], @ranking[a])
  }))
}

fn Event.byes(self, rank: Int) -> Int { @earlier.count(round => round.bye == @ranking[rank]) }

// Every way to pair some ranks, in the order that backtracking from the top would find them.
fn Event.pairings(self, ranks: [Int]) -> List<List<(Int, Int)>> {
  top = ranks.first() else return [[]]
  var found = List<List<(Int, Int)>>()
  for other in ranks[1..] {
    if @is_forbidden(top, other) { continue }
    if @repeats is :refused and @times_met(top, other) > 0 { continue }
    for rest in @pairings(ranks[1..].filter(rank => rank != other)) {
      found.push([(top, other)] + rest)
    }
  }

  found
}

// Every round that keeps the rules, with the lowest-ranked bye first.
fn Event.candidates(self) -> List<Candidate> {
  ranks = List.filled_by(@ranking.size, rank => rank)
  if ranks.size % 2 == 0 {
    return @pairings(ranks).map(pairs => Candidate { bye: none, pairs })
  }

  ranks.reversed().flat_map(bye => {
    @pairings(ranks.filter(rank => rank != bye)).map(pairs => Candidate { bye, pairs })
  })
}

// How often the one who sits out already has, and then how often the pairs have already met.
fn Event.drawbacks(self, candidate: Candidate) -> (Int, Int) {
  (candidate.bye.map(rank => @byes(rank)) else 0, candidate.pairs.sum(((a, b)) => @times_met(a, b)))
}

fn Event.first_of_the_best(self, candidates: [Candidate]) -> Candidate? {
  least = try candidates.map(candidate => @drawbacks(candidate)).min()
  try candidates.first_where(candidate => @drawbacks(candidate) == least)
}

fn Event.rank(self, item: Int) -> Int { @ranking.find(item) else panic("{item} isn't ranked") }

fn Event.as_candidate(self, round: Round<Int>) -> Candidate {
  pairs = round.pairs.map(pair => {
    (min(@rank(pair.first), @rank(pair.second)), max(@rank(pair.first), @rank(pair.second)))
  })

  Candidate { bye: round.bye.map(item => @rank(item)), pairs }
}

fn Event.actual(self) -> Round<Int> {
  next_round(@ranking, @earlier, (a, b) => @forbidden.has((a, b)), Options { repeats: @repeats })
}

test "the round is the one that trying every round would pick" {
  size = each(0..11)
  repeats = each(Repeats.all)
  var rng = random.new(u64(size))
  for _ in 0..300 {
    event = random_event(edit rng, size, repeats)
    if event.first_of_the_best(event.candidates()) is some(best) {
      expect event.as_candidate(event.actual()) == best
    } else {
      expect event.actual() fails :impossible
    }
  }
}

// The sides that an item has taken, oldest first: 1 for the first side, and -1 for the second.
fn Event.sides(self, item: Int) -> List<Int> {
  @earlier.flat_map(round => round.pairs.filter_map(pair => {
    if pair.first == item { 1 } else if pair.second == item { -1 } else { none }
  }))
}

fn lead_and_streak(sides: [Int]) -> (Int, Int) {
  (sides.sum(), sides.chunks_by(side => side).last()?.sum() else 0)
}

test "the first side goes to whoever is owed it more" {
  var rng = random.new(1)
  for _ in 0..1000 {
    event = random_event(edit rng, 9, :if_needed)
    round = event.actual() catch :impossible { continue }
    for pair in round.pairs {
      expect lead_and_streak(event.sides(pair.first)) <= lead_and_streak(event.sides(pair.second))
    }
  }
}
