// A call's input, and what the rules in README.md and NOTES.md say about it. Both models are
// written in these terms, which share only their types with the package.

import pairing { Limit, Options, Pairing, Reason, Repeats, Round, SideLimits, next_round }

pub data Event {
  ranking: List<Int>,
  earlier: List<Round<Int>>,
  forbidden: List<(Int, Int)>,
  repeats: Repeats,
  limits: SideLimits? = none,
  spared: List<Int> = [],
}

// A round that the model is considering. Its pairs are ranks, from the top down.
pub data Candidate { bye: Int?, pairs: List<(Int, Int)> }

pub fn Event.is_forbidden(self, a: Int, b: Int) -> Bool {
  @forbidden.has((@ranking[a], @ranking[b])) or @forbidden.has((@ranking[b], @ranking[a]))
}

fn Event.times_met_in(self, round: Round<Int>, a: Int, b: Int) -> Int {
  round.pairs.count(pair => {
    (pair.first, pair.second) == (@ranking[a], @ranking[b])
      or (pair.first, pair.second) == (@ranking[b], @ranking[a])
  })
}

pub fn Event.times_met(self, a: Int, b: Int) -> Int {
  @earlier.sum(round => @times_met_in(round, a, b))
}

pub fn Event.is_back_to_back(self, a: Int, b: Int) -> Bool {
  @earlier.last() is some(last) and @times_met_in(last, a, b) > 0
}

// The sides that an item has taken, oldest first: 1 for the first side, and -1 for the second.
pub fn Event.sides(self, item: Int) -> List<Int> {
  @earlier.flat_map(round => round.pairs.filter_map(pair => {
    if pair.first == item { 1 } else if pair.second == item { -1 } else { none }
  }))
}

pub fn lead_and_run(sides: [Int]) -> (Int, Int) {
  (sides.sum(), sides.chunks_by(side => side).last()?.sum() else 0)
}

// The side that a rank is due, as 1 for the first or -1 for the second, and by which limit.
pub fn Event.due(self, rank: Int) -> (Int, Limit)? {
  limits = try @limits
  (lead, run) = lead_and_run(@sides(@ranking[rank]))
  if lead.abs() >= limits.lead { return (-lead.sign(), :lead) }
  if run.abs() >= limits.run { (-run.sign(), :run) } else { none }
}

pub fn Event.clashes(self, a: Int, b: Int) -> Bool {
  @due(a) is some((side, _)) and @due(b) is some((other, _)) and side == other
}

pub fn Event.is_refused_clash(self, a: Int, b: Int) -> Bool {
  @limits?.clashes == :refused and @clashes(a, b)
}

// A rank's place in the queue for the bye, where the least is next. Those who have never sat out
// come first. The rest go by the most rounds played since, and then by the oldest bye.
pub type Turn = (Bool, Int, Int)

pub const first_bye: Turn = (false, 0, 0)

pub fn Event.turn(self, rank: Int) -> Turn {
  item = @ranking[rank]
  var played = 0
  for index, round in reverse @earlier {
    if round.bye == item { return (true, -played, index) }
    if round.pairs.any(pair => pair.first == item or pair.second == item) { played += 1 }
  }

  first_bye
}

// The turn of the one who sits out, then how many pairs are back to back, then how often the pairs
// have already met, and then how many clash.
pub fn Event.drawbacks(self, candidate: Candidate) -> (Turn, Int, Int, Int) {
  (
    candidate.bye.map(rank => @turn(rank)) else first_bye,
    candidate.pairs.count(((a, b)) => @is_back_to_back(a, b)),
    candidate.pairs.sum(((a, b)) => @times_met(a, b)),
    candidate.pairs.count(((a, b)) => @clashes(a, b)),
  )
}

// A spared item only sits out if nobody else can without more drawbacks.
pub fn Event.first_of_the_best(self, candidates: [Candidate]) -> Candidate? {
  least = try candidates.map(candidate => @drawbacks(candidate)).min()
  best = candidates.filter(candidate => @drawbacks(candidate) == least)
  sparing = best.filter(
    candidate => not @spared.any(item => candidate.bye.map(rank => @ranking[rank]) == item)
  )
  try (sparing + best).first()
}

// The first reason that's plain to see for which `higher` didn't get `other`, in the best round.
pub fn Event.plain_reason(self, best: Candidate, higher: Int, lower: Int, other: Int) -> Reason? {
  if best.bye == other { return :sitting_out }
  if best.pairs.any(((a, b)) => a < higher and b == other) { return :taken }
  if @is_forbidden(higher, other) { return :forbidden }
  passed = (@is_back_to_back(higher, other), @times_met(higher, other))
  chosen = (@is_back_to_back(higher, lower), @times_met(higher, lower))
  if passed > chosen { return :met_before }
  if @is_refused_clash(higher, other) { return :same_side }
  if @clashes(higher, other) and not @clashes(higher, lower) and passed == chosen {
    return :same_side
  }

  none
}

pub fn Event.rank(self, item: Int) -> Int { @ranking.find(item) else panic("{item} isn't ranked") }

pub fn Event.as_candidate(self, round: Round<Int>) -> Candidate {
  pairs = round.pairs.map(pair => {
    (min(@rank(pair.first), @rank(pair.second)), max(@rank(pair.first), @rank(pair.second)))
  })

  Candidate { bye: round.bye.map(item => @rank(item)), pairs }
}

// The package's own answer.
pub fn Event.actual(self) -> Pairing<Int> {
  next_round(
    @ranking,
    @earlier,
    (a, b) => @forbidden.has((a, b)),
    Options { repeats: @repeats, side_limits: @limits },
    @spared,
  )
}

pub fn Event.expect_round(self, expected: Candidate?) {
  if expected is some(best) {
    expect @as_candidate(@actual().round) == best
  } else {
    expect @actual() fails :impossible
  }
}
