// Draws the events that the package and the models are given.

import pairing { Clashes, Pair, Repeats, Round, SideLimits }
import random
import ./rules { Event }

pub const clash_rules: List<Clashes?> = [none, :refused, :if_needed]

// Some of the earlier rounds' items have left, and some ranked items missed those rounds. The event
// has side limits if there's a rule for clashes.
pub fn random_event(
  edit rng: random.Rng,
  size: Size,
  repeats: Repeats,
  clashes: Clashes? = none,
) -> Event {
  var items = List.filled_by(size + 1, item => item)
  var event = Event { ranking: [], earlier: [], forbidden: [], repeats }
  for _ in 0..rng.below(2 * size + 1) {
    rng.shuffle(edit items)
    pairs = List.filled_by(rng.below(size / 2 + 1), i => {
      Pair { first: items[2 * i], second: items[2 * i + 1] }
    })

    event.earlier.push(Round { pairs, bye: items[size] })
  }

  percent_forbidden = rng.below(35)
  for a in items {
    for b in items {
      if rng.below(100) < percent_forbidden { event.forbidden.push((a, b)) }
    }
  }

  rng.shuffle(edit items)
  event.ranking = items[..size]
  if clashes is some(rule) { limit_sides(edit event, edit rng, rule) }
  event
}

fn limit_sides(edit event: Event, edit rng: random.Rng, clashes: Clashes) {
  event.limits = SideLimits { lead: 1 + rng.below(3), run: 1 + rng.below(3), clashes }

  // In some events, most items lean the same way, from pairs with one that has left.
  percent_leaning = [0, 0, 50, 90][rng.below(4)]
  leaning = event.ranking.filter(_ => rng.below(100) < percent_leaning)
  pairs = leaning.map(first => Pair { first, second: -1 })
  event.earlier.insert(rng.below(event.earlier.size + 1), Round { pairs })
}

// Spares some of the items, perhaps twice, and perhaps the one that has left.
pub fn spare_some(edit event: Event, edit rng: random.Rng) {
  percent = [20, 50, 80, 100][rng.below(4)]
  for item in 0..=event.ranking.size {
    if rng.below(100) < percent { event.spared.grow_by(1 + rng.below(2), item) }
  }

  // Sparing matters most while many have yet to sit out.
  percent_forgotten = [0, 70, 100][rng.below(3)]
  for edit round in event.earlier {
    if rng.below(100) < percent_forgotten { round.bye = none }
  }
}

// Makes the lower ranks hard to pair, as if they had been practicing among themselves.
pub fn crowd_the_bottom(edit event: Event, edit rng: random.Rng) {
  crowd = copy event.ranking[rng.below(event.ranking.size)..]
  for at, first in crowd {
    for second in crowd[..at] {
      if rng.below(10) > 0 {
        event.earlier.push(Round { pairs: [Pair { first, second }] })
      }
    }
  }
}

// Adds a last round in which many of the ranked items' pairs met, some of them twice.
pub fn crowd_the_last_round(edit event: Event, edit rng: random.Rng) {
  percent = rng.below(101)
  var pairs = List<Pair<Int>>()
  for at, first in event.ranking {
    for second in event.ranking[..at] {
      if rng.below(100) < percent { pairs.grow_by(1 + rng.below(2), Pair { first, second }) }
    }
  }

  event.earlier.push(Round { pairs })
}
