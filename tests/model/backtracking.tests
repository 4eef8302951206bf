// A model for events with too many items or earlier rounds to try every round. It suits up to 18.

import ./rules { Candidate, Event }

// How many of some pairs are back to back, how often they've met, and how many clash.
type Tally = (Int, Int, Int)

// For two ranks, their tally, or none if they may not meet now.
type Meetings = List<List<Tally?>>

pub fn best(event: Event) -> Candidate? {
  ranks = List.filled_by(event.ranking.size, rank => rank)
  meetings = meetings_in(event)
  var known = Map<List<Int>, (Tally, List<(Int, Int)>)?>()
  if ranks.size % 2 == 0 {
    return Candidate { bye: none, pairs: (try best_pairs(ranks, meetings, edit known)).1 }
  }

  var candidates = List<Candidate>()
  for bye in ranks.reversed() {
    (_, pairs) = best_pairs(ranks.filter(rank => rank != bye), meetings, edit known) else continue
    candidates.push(Candidate { bye, pairs })
  }

  event.first_of_the_best(candidates)
}

fn meetings_in(event: Event) -> Meetings {
  List.filled_by(event.ranking.size, a => List<Tally?>.filled_by(a, b => {
    times = event.times_met(a, b)
    if event.is_forbidden(a, b) or (times > 0 and event.repeats is :refused) { return none }
    if event.is_refused_clash(a, b) { return none }
    (
      if event.is_back_to_back(a, b) { 1 } else { 0 },
      times,
      if event.clashes(a, b) { 1 } else { 0 },
    )
  }))
}

// The first way to pair some ranks that has the least tally, and what that is. This is backtracking
// that remembers the answer for each remainder.
fn best_pairs(
  ranks: List<Int>,
  meetings: Meetings,
  edit known: Map<List<Int>, (Tally, List<(Int, Int)>)?>,
) -> (Tally, List<(Int, Int)>)? {
  top = ranks.first() else return ((0, 0, 0), [])
  if known.has(ranks) { return known[ranks] }
  var best: (Tally, List<(Int, Int)>)? = none
  for other in ranks[1..] {
    tally = meetings[other][top] else continue
    remainder = ranks[1..].filter(rank => rank != other)
    (rest, pairs) = best_pairs(remainder, meetings, edit known) else continue
    total = (tally.0 + rest.0, tally.1 + rest.1, tally.2 + rest.2)
    if best is some((least, _)) and least <= total { continue }
    best = (total, [(top, other)] + pairs)
  }

  known[ranks] = best
  best
}
