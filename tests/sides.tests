// Compares who takes which side, and who is listed as missing out, with the rules in model/.

import pairing { Clashes, Limit, Miss, Pair, Round }
import random
import ./model/draws { random_event }
import ./model/rules { Event, lead_and_run }

test "the first side goes to whoever is owed it more" {
  var rng = random.new(1)
  for _ in 0..1000 {
    event = random_event(edit rng, 9, :if_needed)
    round = event.actual().round catch :impossible { continue }
    for pair in round.pairs {
      expect lead_and_run(event.sides(pair.first)) <= lead_and_run(event.sides(pair.second))
    }
  }
}

test "with equal leads, the runs decide however long they are" {
  // Each ranked item has gone first 100 times and second 100 times, against someone who has left.
  var rng = random.new(1)
  var event = Event { ranking: [], earlier: [], forbidden: [], repeats: :refused }
  for item in 0..200 {
    event.ranking.push(item)
    (last, other) = (Pair { first: item, second: -1 }, Pair { first: -1, second: item })
    run = 1 + rng.below(99)
    pairs = List.filled(100 - run, last) + List.filled(100, other) + List.filled(run, last)
    event.earlier.push(Round {
      pairs: if item % 4 < 2 {
        pairs
      } else {
        pairs.map(pair => Pair { first: pair.second, second: pair.first })
      },
    })
  }

  for pair in event.actual().round.pairs {
    expect lead_and_run(event.sides(pair.first)) <= lead_and_run(event.sides(pair.second))
  }
}

test "whoever is due a side gets it unless the pair clashes, and is listed if they don't" {
  clashes = each(Clashes.all)
  var rng = random.new(1), seen = Set<Limit>()
  for _ in 0..1000 {
    event = random_event(edit rng, 2 + rng.below(8), :if_needed, clashes)
    actual = event.actual() catch :impossible { continue }
    var missed_out = List<Miss<Int>>()
    for pair in actual.round.pairs {
      (a, b) = (event.rank(pair.first), event.rank(pair.second))
      if event.clashes(a, b) or (event.due(a) is none and event.due(b) is none) {
        expect lead_and_run(event.sides(pair.first)) <= lead_and_run(event.sides(pair.second))
      }

      for (rank, side) in [(a, 1), (b, -1)] {
        if event.due(rank) is some((due, limit)) and due != side {
          expect event.clashes(a, b)
          missed_out.push(Miss { item: event.ranking[rank], limit })
          seen.add(limit)
        }
      }
    }

    expect actual.missed_out == missed_out
  }

  expect seen.size == if clashes is :refused { 0 } else { Limit.all.size }
}
