// Decides who meets whom. It knows the items only by their ranks, which count from 0 at the top.
//
// The answer is the one that plain backtracking would find first among the cheapest. But that takes
// exponential time to learn that a remainder can't be paired, so we ask `matching` instead.
//
// The work is done on a *line* of all the seats. Those at 0 and 1 are a pair, as are those at 2 and
// 3, and so on. Each pair has its chooser first, and the pairs are in the order that they choose.

import ./budget { Budget }
import ./amounts { Amount, Cost, checked, checked_cost }
import ./lists { lookup }
import ./matching
import ./prices { Prices }
import ./shares { Shares }

// A rank, or the bench.
pub type Seat = Int where bench <= it <= Size.largest()

// With an odd number of items, the bench takes part as if it were one more, and its partner sits
// out. It chooses before anyone else, and from the bottom up.
pub const bench = -1

// A pair, of which the chooser is the bench or the one ranked higher.
pub data Choice { chooser: Seat, partner: Size } where chooser < partner

// The choices are none if the seats can't all be paired. The prices show that there are no cheaper
// choices, or none at all, as a Matching's do.
pub data Found { choices: List<Choice>?, prices: Prices = Prices {} }

// All the seats, in the order that they choose.
pub fn seats(count: Size) -> List<Seat> {
  claim result.size == count % 2 + count
  claim result == all_seats(count)

  var line = List<Seat>()
  if count % 2 == 1 { line.push(bench) }
  for rank in 0..count { line.push(rank) }
  line
}

pub spec fn all_seats(count: Int) -> [Int] { range_list(-(count % 2), count) }

// Pairs all the seats at the least total cost, and within that gives each in turn its nearest
// partner. `cost` is none for a choice that can't be made.
pub fn pair_up(count: Size, cost: fn(Choice) -> Cost?, edit budget: Budget) -> Found {
  claim if fails or result.choices is none { gets_stuck(all_seats(count), cost) }

  var line = seats(count), prices = Prices {}
  paired = pair_greedily(edit line, cost)
  if paired < line.size {
    kept = back_up(edit line, paired, cost, edit budget)

    // If no remainder can be paired at no cost, the whole line is paired as cheaply as possible.
    if kept == 0 {
      (is_paired, whole_prices) = rearrange(edit line, cost, edit budget)
      if not is_paired { return Found { choices: none, prices: whole_prices } }
      prices = whole_prices
    }

    choose_nearest(edit line[kept..], count, cost, prices, edit budget)
  }

  Found { choices: choices(line), prices }
}

fn choices(line: [Seat]) -> List<Choice> {
  List.filled_by(line.size / 2, i => Choice.of(line[2 * i], line[2 * i + 1]))
}

pub fn Choice.of(a: Seat, b: Seat) -> Choice {
  if a < b { return Choice { chooser: a, partner: b } }
  if b < a { return Choice { chooser: b, partner: a } }
  panic("a line has each seat once")
}

// How many places apart a pair is, from 1 to `count`. The bench is just below the last rank.
fn Choice.distance(self, count: Size) -> Size {
  if @chooser == bench {
    Size.of(count - @partner) else panic("a partner is a rank")
  } else {
    @partner - @chooser
  }
}

// Moves each chooser's nearest partner that costs nothing up beside it, and keeps the rest of the
// line in order. Stops at a chooser who has none, and returns how many seats were paired.
fn pair_greedily(edit line: [Seat], cost: fn(Choice) -> Cost?) -> Size {
  require line.size % 2 == 0
  claim result % 2 == 0 and result <= line.size
  claim if result < line.size { gets_stuck(old line, cost) }

  for at in 0..line.size by 2 {
    invariant if gets_stuck(line[at..], cost) { gets_stuck(old line, cost) }

    spec rest = line[at..]
    chooser = line[at]
    edit others = line[at + 1..]
    found = if chooser == bench {
      others.find_last_where(partner => is_free(chooser, partner, cost))
    } else {
      others.find_where(partner => is_free(chooser, partner, cost))
    }

    prove if found is none {
      every partner in rest[1..] {
        is_free(chooser, partner, cost) returns _ and not is_free(chooser, partner, cost)
      }
    }

    nearest = found else return at
    prove rest[1..] == others
    prove is_free(chooser, others[nearest], cost) returns _
      and is_free(chooser, others[nearest], cost)
    prove if chooser == bench {
      every i in nearest + 1..others.size {
        is_free(chooser, others[i], cost) returns _ and not is_free(chooser, others[i], cost)
      }
    }

    prove takes(chooser, rest[1..], nearest, cost)
    for i in reverse 0..nearest {
      invariant others
        == rest[1..i + 1] + [rest[nearest + 1]] + rest[i + 1..nearest + 1] + rest[nearest + 2..]

      others.swap(i, i + 1)
    }

    prove line[at + 2..] == rest[1..].without(nearest)
  }

  line.size
}

pub fn is_free(a: Seat, b: Seat, cost: fn(Choice) -> Cost?) -> Bool { cost(Choice.of(a, b)) == 0 }

// Whether the first pass comes to a chooser who has no free partner left.
pub spec fn gets_stuck(line: [Seat], cost: fn(Choice) -> Cost?) -> Bool {
  decreases line.size

  chooser = line.first() else return false
  others = line[1..]
  (every partner in others {
    is_free(chooser, partner, cost) returns _ and not is_free(chooser, partner, cost)
  })
    or any at in 0..others.size {
      takes(chooser, others, at, cost) and gets_stuck(others.without(at), cost)
    }
}

// Whether others[at] is the nearest of them that's free for the chooser.
pub spec fn takes(chooser: Seat, others: [Seat], at: Int, cost: fn(Choice) -> Cost?) -> Bool {
  0 <= at < others.size
    and is_free(chooser, others[at], cost) returns _
    and is_free(chooser, others[at], cost)
    and every i, partner in others {
      if (if chooser == bench { i > at } else { i < at }) {
        is_free(chooser, partner, cost) returns _ and not is_free(chooser, partner, cost)
      }
    }
}

// Undoes the last pair, then two more, then four, until the remainder can be paired at no cost.
// Returns how many seats were left as they were, or 0 if it backed up to the top without that.
fn back_up(
  edit line: [Seat],
  paired: Size,
  cost: fn(Choice) -> Cost?,
  edit budget: Budget,
) -> Size {
  require line.size % 2 == 0 and paired % 2 == 0 and paired <= line.size
  claim if succeeds { result % 2 == 0 and result <= line.size }

  var kept: Size = paired, undone = 2
  while kept > undone {
    kept -= undone
    undone *= 2
    (is_paired, _) = rearrange(edit line[kept..], choice => {
      if cost(choice) == 0 { 0 } else { none }
    }, edit budget)

    if is_paired { return kept }
  }

  0
}

// Goes down a line that's already as cheap as it can be, as the prices show, and gives each chooser
// the nearest partner that keeps it so.
fn choose_nearest(
  edit line: [Seat],
  count: Size,
  cost: fn(Choice) -> Cost?,
  prices: Prices,
  edit budget: Budget,
) {
  require line.size % 2 == 0

  // Each pair's excess is worked out once here, and once more when it's settled.
  budget.spend(line.size)
  var shares = Shares.new(count, prices), excess_left: Amount = 0
  for choice in choices(line) {
    excess_left = checked(excess_left + shares.excess(choice, cost_of_made(choice, cost)))
  }

  for at in 0..line.size by 2 {
    edit rest = line[at..]
    hope = nearest_hope(rest, count, choice => {
      shares.least_excess(choice) <= excess_left
        and cost(choice) is some(amount)
        and shares.excess(choice, amount) <= excess_left
    }, edit budget)

    var found = Prices {}
    if hope is some(position) and not trade_partners(edit rest, position, cost, edit budget) {
      found = search_nearest(edit rest, position, count, choice => {
        shares.excess(choice, try cost(choice))
      }, edit budget)
    }

    made = Choice.of(rest[0], rest[1])
    paid = shares.excess(made, cost_of_made(made, cost))
    excess_left = checked(excess_left - paid - shares.learn(found, made))
  }
}

// The position of the nearest seat that a line's first chooser can hope for, if that's nearer than
// its partner.
fn nearest_hope(
  line: [Seat],
  count: Size,
  can_hope_for: fn(Choice) -> Bool,
  edit budget: Budget,
) -> Size? {
  require line.size >= 2
  claim if succeeds and result is some(position) { 2 <= position < line.size }

  var nearest = Choice.of(line[0], line[1]), found: Size? = none
  for position in 2..line.size {
    budget.spend(1)
    choice = Choice.of(nearest.chooser, line[position])
    if choice.distance(count) < nearest.distance(count) {
      if can_hope_for(choice) { (nearest, found) = (choice, position) }
    } else if position % 2 == 0 and choice.chooser != bench {
      // This seat is a chooser, so all the rest are ranked lower.
      break
    }
  }

  found
}

// Gives a line's first chooser the seat at a position, and pairs the two who were their partners,
// if that costs the same. It usually does, and that saves a search.
fn trade_partners(
  edit line: [Seat],
  position: Size,
  cost: fn(Choice) -> Cost?,
  edit budget: Budget,
) -> Bool {
  require line.size % 2 == 0 and 2 <= position < line.size

  budget.spend(4)
  start = position - position % 2
  (wanted, its_partner) = (line[position], line[2 * start + 1 - position])
  first = Choice.of(line[0], wanted)
  second = Choice.of(line[1], its_partner)
  before = cost_of_made(Choice.of(line[0], line[1]), cost)
    + cost_of_made(Choice.of(wanted, its_partner), cost)
  after = (cost(first) else return false) + (cost(second) else return false)
  if after != before { return false }

  line[1] = wanted
  put_in_order(edit line, start, second, edit budget)
  true
}

// Puts a pair in place of the one at `start`, and moves it to where its chooser's turn comes.
fn put_in_order(edit line: [Seat], start: Size, pair: Choice, edit budget: Budget) {
  require start + 2 <= line.size

  var at: Size = start
  while at >= 2 and line[at - 2] > pair.chooser {
    budget.spend(1)
    (line[at], line[at + 1]) = (line[at - 2], line[at - 1])
    at -= 2
  }

  while at + 4 <= line.size and line[at + 2] < pair.chooser {
    budget.spend(1)
    (line[at], line[at + 1]) = (line[at + 2], line[at + 3])
    at += 2
  }

  (line[at], line[at + 1]) = (pair.chooser, pair.partner)
}

// Pairs a line with as little excess as possible, and within that gives its first chooser the
// nearest partner. None can be nearer than the seat at `hope`. Returns the search's prices.
fn search_nearest(
  edit line: [Seat],
  hope: Size,
  count: Size,
  excess: fn(Choice) -> Cost?,
  edit budget: Budget,
) -> Prices {
  require line.size % 2 == 0 and hope < line.size

  best = Choice.of(line[0], line[hope])
  (is_paired, prices) = rearrange(edit line, choice => {
    amount = try excess(choice)
    if choice.chooser != best.chooser { return amount }

    // A cost of 1 outweighs any distance, so the distance only breaks ties.
    checked_cost(amount + 2 * max(choice.distance(count) - best.distance(count), 0))
  }, edit budget)

  if not is_paired { panic("the rest was already paired one way") }
  prices
}

fn cost_of_made(choice: Choice, cost: fn(Choice) -> Cost?) -> Cost {
  cost(choice) else panic("the line is paired")
}

// Pairs the seats of a line among themselves, as cheaply as possible. Returns whether that could be
// done, and the seats' prices. If it couldn't, the line is unchanged.
fn rearrange(edit line: [Seat], cost: fn(Choice) -> Cost?, edit budget: Budget) -> (Bool, Prices) {
  require line.size % 2 == 0

  found = matching.cheapest(line.size, (a, b) => {
    cost(Choice.of(lookup(line, a), lookup(line, b)))
  }, edit budget)

  prices = found.prices.renamed(line)
  if found.mates is some(mates) { seat_mates(edit line, mates) }
  (found.mates is not none, prices)
}

// Puts each seat beside its mate, given as a position in the line.
fn seat_mates(edit line: [Seat], mates: [Size]) {
  var pairs = List<Choice>()
  for at, mate in mates {
    if at < mate { pairs.push(Choice.of(lookup(line, at), lookup(line, mate))) }
  }

  if 2 * pairs.size != line.size { panic("each seat is its mate's mate") }
  pairs.sort_by(pair => pair.chooser)
  for i, pair in pairs {
    line[2 * i] = pair.chooser
    line[2 * i + 1] = pair.partner
  }
}
