// A model that lists every round that's allowed, and picks one. It suits up to 10 items.

import ./rules { Candidate, Event }

pub fn best(event: Event) -> Candidate? { event.first_of_the_best(candidates(event)) }

// Every round that keeps the rules, with the lowest-ranked bye first.
pub fn candidates(event: Event) -> List<Candidate> {
  ranks = List.filled_by(event.ranking.size, rank => rank)
  if ranks.size % 2 == 0 {
    return pairings(event, ranks).map(pairs => Candidate { bye: none, pairs })
  }

  ranks.reversed().flat_map(bye => {
    pairings(event, ranks.filter(rank => rank != bye)).map(pairs => Candidate { bye, pairs })
  })
}

// Every way to pair some ranks, in the order that backtracking from the top would find them.
fn pairings(event: Event, ranks: [Int]) -> List<List<(Int, Int)>> {
  top = ranks.first() else return [[]]
  var found = List<List<(Int, Int)>>()
  for other in ranks[1..] {
    if event.is_forbidden(top, other) or event.is_refused_clash(top, other) { continue }
    if event.repeats is :refused and event.times_met(top, other) > 0 { continue }
    for rest in pairings(event, ranks[1..].filter(rank => rank != other)) {
      found.push([(top, other)] + rest)
    }
  }

  found
}
