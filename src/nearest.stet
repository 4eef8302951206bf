// Of all the cheapest ways to pair a line, picks the one in which each chooser in turn has its
// nearest partner.

import ./amounts { Cost, checked_cost }
import ./budget { Budget }
import ./prices { Prices }
import ./seating { Choice, Seat, bench, choices, rearrange }
import ./shares { Shares }

// Goes down a line that's already as cheap as it can be, as the prices show, and gives each chooser
// the nearest partner that keeps it so.
pub fn choose_nearest(
  edit line: [Seat],
  count: Size,
  cost: fn(Choice) -> Cost?,
  prices: Prices,
  edit budget: Budget,
) {
  require line.size % 2 == 0

  // Each pair's excess is worked out once here, and once more when it's settled.
  budget.spend(line.size)
  var shares = Shares.new(count, prices, choices(line), pair => cost_of_made(pair, cost))
  for at in 0..line.size by 2 {
    edit rest = line[at..]
    hope = nearest_hope(rest, count, choice => shares.can_afford(choice, cost), edit budget)
    if hope is some(position) and not trade_partners(edit rest, position, cost, edit budget) {
      excess_prices = search_nearest(edit rest, position, count, choice => {
        shares.excess(choice, try cost(choice))
      }, edit budget)

      shares.learn(excess_prices, Choice.of(rest[0], rest[1]))
    }

    made = Choice.of(rest[0], rest[1])
    shares.settle(made, cost_of_made(made, cost))
  }
}

// The position of the nearest seat that a line's first chooser can hope for, if that's nearer than
// its partner.
fn nearest_hope(
  line: [Seat],
  count: Size,
  can_hope_for: fn(Choice) -> Bool,
  edit budget: Budget,
) -> Size? {
  require line.size >= 2
  claim if succeeds and result is some(position) { 2 <= position < line.size }

  var nearest = Choice.of(line[0], line[1]), found: Size? = none
  for position in 2..line.size {
    budget.spend(1)
    choice = Choice.of(nearest.chooser, line[position])
    if choice.distance(count) < nearest.distance(count) {
      if can_hope_for(choice) { (nearest, found) = (choice, position) }
    } else if position % 2 == 0 and choice.chooser != bench {
      // This seat is a chooser, so all the rest are ranked lower.
      break
    }
  }

  found
}

// Gives a line's first chooser the seat at a position, and pairs the two who were their partners,
// if that costs the same. It usually does, and that saves a search.
fn trade_partners(
  edit line: [Seat],
  position: Size,
  cost: fn(Choice) -> Cost?,
  edit budget: Budget,
) -> Bool {
  require line.size % 2 == 0 and 2 <= position < line.size

  budget.spend(4)

  // The seat that's wanted may be either one of the pair at `start`.
  start = position - position % 2
  wanted = line[position]
  its_partner = if position == start { line[start + 1] } else { line[start] }
  first = Choice.of(line[0], wanted)
  second = Choice.of(line[1], its_partner)
  before = cost_of_made(Choice.of(line[0], line[1]), cost)
    + cost_of_made(Choice.of(wanted, its_partner), cost)
  after = (cost(first) else return false) + (cost(second) else return false)
  if after != before { return false }

  line[1] = wanted
  put_in_order(edit line, start, second, edit budget)
  true
}

// Puts a pair in place of the one at `start`, and moves it to where its chooser's turn comes.
fn put_in_order(edit line: [Seat], start: Size, pair: Choice, edit budget: Budget) {
  require start + 2 <= line.size

  var at: Size = start
  while at >= 2 and line[at - 2] > pair.chooser {
    budget.spend(1)
    (line[at], line[at + 1]) = (line[at - 2], line[at - 1])
    at -= 2
  }

  while at + 4 <= line.size and line[at + 2] < pair.chooser {
    budget.spend(1)
    (line[at], line[at + 1]) = (line[at + 2], line[at + 3])
    at += 2
  }

  (line[at], line[at + 1]) = (pair.chooser, pair.partner)
}

// Pairs a line with as little excess as possible, and within that gives its first chooser the
// nearest partner. None can be nearer than the seat at `hope`. Returns the search's prices.
fn search_nearest(
  edit line: [Seat],
  hope: Size,
  count: Size,
  excess: fn(Choice) -> Cost?,
  edit budget: Budget,
) -> Prices {
  require line.size % 2 == 0 and hope < line.size

  best = Choice.of(line[0], line[hope])
  (is_paired, prices) = rearrange(edit line, choice => {
    amount = try excess(choice)
    if choice.chooser != best.chooser { return amount }

    // A cost of 1 outweighs any distance, so the distance only breaks ties.
    checked_cost(amount + 2 * max(choice.distance(count) - best.distance(count), 0))
  }, edit budget)

  if not is_paired { panic("the rest was already paired one way") }
  prices
}

fn cost_of_made(choice: Choice, cost: fn(Choice) -> Cost?) -> Cost {
  cost(choice) else panic("the line is paired")
}
