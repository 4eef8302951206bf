// Decides who meets whom. It makes a first pass, backs up if that gets stuck, and then chooses the
// nearest partners in the part that it paired anew.
//
// The answer is the one that plain backtracking would find first among the cheapest. But that takes
// exponential time to learn that a remainder can't be paired, so we ask `matching` instead.

import ./amounts { Cost }
import ./budget { Budget }
import ./first_pass { gets_stuck, pair_greedily }
import ./nearest { choose_nearest }
import ./prices { Prices }
import ./seating { Choice, Seat, all_seats, choices, rearrange, seats }

// The choices are none if the seats can't all be paired. The prices show that there are no cheaper
// choices, or none at all, as a Matching's do.
pub data Found { choices: List<Choice>?, prices: Prices = Prices {} }

// Pairs all the seats at the least total cost, and within that gives each in turn its nearest
// partner. `cost` is none for a choice that can't be made.
pub fn pair_up(count: Size, cost: fn(Choice) -> Cost?, edit budget: Budget) -> Found {
  claim if fails or result.choices is none { gets_stuck(all_seats(count), cost) }

  var line = seats(count), prices = Prices {}
  paired = pair_greedily(edit line, cost)
  if paired < line.size {
    kept = back_up(edit line, paired, cost, edit budget)

    // If no remainder can be paired at no cost, the whole line is paired as cheaply as possible.
    if kept == 0 {
      (is_paired, whole_prices) = rearrange(edit line, cost, edit budget)
      if not is_paired { return Found { choices: none, prices: whole_prices } }
      prices = whole_prices
    }

    choose_nearest(edit line[kept..], count, cost, prices, edit budget)
  }

  Found { choices: choices(line), prices }
}

// Undoes the last pair, then two more, then four, until the remainder can be paired at no cost.
// Returns how many seats were left as they were, or 0 if it backed up to the top without that.
fn back_up(
  edit line: [Seat],
  paired: Size,
  cost: fn(Choice) -> Cost?,
  edit budget: Budget,
) -> Size {
  require line.size % 2 == 0 and paired % 2 == 0 and paired <= line.size
  claim if succeeds { result % 2 == 0 and result <= line.size }

  var kept: Size = paired, undone = 2
  while kept > undone {
    kept -= undone
    undone *= 2
    (is_paired, _) = rearrange(edit line[kept..], choice => {
      if cost(choice) == 0 { 0 } else { none }
    }, edit budget)

    if is_paired { return kept }
  }

  0
}
