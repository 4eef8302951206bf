// Splits what a line has to cost among its seats. Every way to pair them pays each one's share
// once, so only a pair's *excess* over its two shares decides which way is cheapest. No excess is
// below 0, and most of a cheapest line's are 0.

import ./amounts { Amount, Cost, checked, checked_cost, scaled, total }
import ./lists { lookup }
import ./prices { Prices }
import ./seating { Choice, Seat, bench }

// A cost of 1 counts here as 2 * count, which leaves room below it for distances to break ties.
pub type Shares { count: Size, amounts: List<Amount> }

// The prices have to fit the costs.
pub fn Shares.new(count: Size, prices: Prices) -> Shares {
  var shares = Shares { count, amounts: List.filled(count + 1, 0) }
  for seat, share in prices.shares() { shares.add(seat, checked(share.checked_mul(count))) }
  shares
}

fn Shares.add(edit self, seat: Int, amount: Amount) {
  edit share = lookup(edit @amounts, (Seat.of(seat) else panic("only seats have prices")) - bench)
  share = checked(share + amount)
}

// The least that a choice's excess can be, whatever it costs.
pub fn Shares.least_excess(self, choice: Choice) -> i128 {
  -lookup(@amounts, choice.chooser - bench) - lookup(@amounts, choice.partner - bench)
}

pub fn Shares.excess(self, choice: Choice, cost: Cost) -> Cost {
  checked_cost(2 * scaled(cost, @count, 0) + @least_excess(choice))
}

// Takes on the prices that a search found for the excesses, after it has made a choice. They give
// an excess to the pairs that it ruled out, so that later choosers needn't rule those out again.
// Returns how much that takes off the excess of the seats that are left.
pub fn Shares.learn(edit self, prices: Prices, made: Choice) -> Amount {
  // Prices count in halves, and rounding down leaves no excess below 0.
  gains = prices.shares().filter_map((seat, share) => {
    if seat == made.chooser or seat == made.partner { none } else { (seat, checked(share >> 1)) }
  })

  // If the line had more excess than before, each later search would have more pairs to redo.
  gained = total(gains, ((_, gain)) => gain)
  if gained < 0 { return 0 }
  for (seat, gain) in gains { @add(seat, gain) }
  gained
}
