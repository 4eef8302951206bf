// Leagues that may not meet each other can be paired one at a time, however their ranks are mixed.
// So the answer for a large event can be put together from the model's answers for small ones.

import pairing { Options, Pair, Repeats, Round, next_round }
import random
import ./model/draws { random_event }
import ./model/rules { Candidate, Event }
import ./model/every_round

// Here an item is its own rank.
test "in an event of many leagues, each is paired as it would be alone" {
  league_count = each(3, 6, 15)
  repeats = each(Repeats.all)
  var rng = random.new(u64(league_count))
  for _ in 0..8 {
    // Only the first league may be odd, since there's a single bye.
    sizes = List.filled_by(league_count, i => 4 + 2 * rng.below(3) + rng.below(max(2 - i, 1)))
    var league_of = List.filled_by(league_count, i => List.filled(sizes[i], i)).flat_map(l => l)
    rng.shuffle(edit league_of)
    ranking = List.filled_by(league_of.size, rank => rank)

    var whole = Event { ranking, earlier: [Round { pairs: [] }], forbidden: [], repeats }
    var expected = Candidate { bye: none, pairs: [] }
    for league, size in sizes {
      members = ranking.filter(rank => league_of[rank] == league)
      (event, best) = pairable_event(edit rng, size, repeats)
      include(edit whole, event, members)
      expected.pairs.extend(best.pairs.map(((a, b)) => (members[a], members[b])))
      if best.bye is some(bye) { expected.bye = members[bye] }
    }

    expected.pairs.sort()
    round = next_round(
      ranking,
      whole.earlier,
      (a, b) => { league_of[a] != league_of[b] or whole.forbidden.has((a, b)) },
      Options { repeats },
    ).round

    expect whole.as_candidate(round) == expected
  }
}

fn pairable_event(edit rng: random.Rng, size: Size, repeats: Repeats) -> (Event, Candidate) {
  loop {
    event = random_event(edit rng, size, repeats)
    if every_round.best(event) is some(best) { return (event, best) }
  }
}

// Adds a league's history and forbidden pairs, with `members` in place of its ranked items. All the
// leagues' last pairs go in the event's last round.
fn include(edit event: Event, league: Event, members: [Int]) {
  var last = event.earlier.pop() else panic("the event starts with an empty round")
  for index, round in league.earlier {
    pairs = round.pairs.map(pair => Pair {
      first: renamed(league, pair.first, members),
      second: renamed(league, pair.second, members),
    })

    bye = round.bye.map(item => renamed(league, item, members))
    if index < league.earlier.size - 1 {
      event.earlier.push(Round { pairs, bye })
    } else {
      // A round has just one bye, and only an odd league's matters.
      last.pairs.extend(pairs)
      if members.size % 2 == 1 { last.bye = bye }
    }
  }

  event.earlier.push(last)
  for a, first in members {
    for b, second in members[..a] {
      if league.is_forbidden(a, b) { event.forbidden.push((first, second)) }
    }
  }
}

// A league has just one item that has left, which is given a number that's no rank.
fn renamed(event: Event, item: Int, members: [Int]) -> Int {
  if event.ranking.find(item) is some(rank) { members[rank] } else { -1 }
}
