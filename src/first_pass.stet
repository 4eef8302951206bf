// Pairs a line from the top down, for as long as each chooser has a partner that costs nothing.
// This takes no budget, and most rounds need nothing more.

import ./amounts { Cost }
import ./seating { Choice, Seat, bench }

// Moves each chooser's nearest partner that costs nothing up beside it, and keeps the rest of the
// line in order. Stops at a chooser who has none, and returns how many seats were paired.
pub fn pair_greedily(edit line: [Seat], cost: fn(Choice) -> Cost?) -> Size {
  require line.size % 2 == 0
  claim result % 2 == 0 and result <= line.size
  claim if result < line.size { gets_stuck(old line, cost) }

  for at in 0..line.size by 2 {
    invariant if gets_stuck(line[at..], cost) { gets_stuck(old line, cost) }

    spec rest = line[at..]
    chooser = line[at]
    edit others = line[at + 1..]
    found = if chooser == bench {
      others.find_last_where(partner => is_free(chooser, partner, cost))
    } else {
      others.find_where(partner => is_free(chooser, partner, cost))
    }

    prove if found is none {
      every partner in rest[1..] {
        is_free(chooser, partner, cost) returns _ and not is_free(chooser, partner, cost)
      }
    }

    nearest = found else return at
    prove rest[1..] == others
    prove is_free(chooser, others[nearest], cost) returns _
      and is_free(chooser, others[nearest], cost)
    prove if chooser == bench {
      every i in nearest + 1..others.size {
        is_free(chooser, others[i], cost) returns _ and not is_free(chooser, others[i], cost)
      }
    }

    prove takes(chooser, rest[1..], nearest, cost)
    for i in reverse 0..nearest {
      invariant others
        == rest[1..i + 1] + [rest[nearest + 1]] + rest[i + 1..nearest + 1] + rest[nearest + 2..]

      others.swap(i, i + 1)
    }

    prove line[at + 2..] == rest[1..].without(nearest)
  }

  line.size
}

pub fn is_free(a: Seat, b: Seat, cost: fn(Choice) -> Cost?) -> Bool { cost(Choice.of(a, b)) == 0 }

// Whether the first pass comes to a chooser who has no free partner left.
pub spec fn gets_stuck(line: [Seat], cost: fn(Choice) -> Cost?) -> Bool {
  decreases line.size

  chooser = line.first() else return false
  others = line[1..]
  (every partner in others {
    is_free(chooser, partner, cost) returns _ and not is_free(chooser, partner, cost)
  })
    or any at in 0..others.size {
      takes(chooser, others, at, cost) and gets_stuck(others.without(at), cost)
    }
}

// Whether others[at] is the nearest of them that's free for the chooser.
pub spec fn takes(chooser: Seat, others: [Seat], at: Int, cost: fn(Choice) -> Cost?) -> Bool {
  0 <= at < others.size
    and is_free(chooser, others[at], cost) returns _
    and is_free(chooser, others[at], cost)
    and every i, partner in others {
      if (if chooser == bench { i > at } else { i < at }) {
        is_free(chooser, partner, cost) returns _ and not is_free(chooser, partner, cost)
      }
    }
}
