// Splits what a line has to cost among its seats. Every way to pair them pays each one's *share*
// once, so only a pair's *excess* over its two shares decides which way is cheapest. No excess is
// below 0, and most of a cheapest line's are 0.
//
// Shares and excesses have a finer unit than costs. A cost of 1 is 2 * count of them, which leaves
// room below it for distances to break ties.

import ./amounts { Amount, Cost, checked, checked_cost, scaled, total }
import ./lists { lookup }
import ./prices { Prices }
import ./seating { Choice, Seat, bench }

pub type Shares {
  count: Size,
  // Each seat's share, starting with the bench's.
  amounts: List<Amount>,
  // The excess of a cheapest way to pair the seats that aren't settled yet.
  excess_left: Amount = 0,
}

// The pairs are those of a cheapest line, and the prices have to fit the costs.
pub fn Shares.new(
  count: Size,
  prices: Prices,
  pairs: [Choice],
  cost: fn(Choice) -> Cost,
) -> Shares {
  var shares = Shares { count, amounts: List.filled(count + 1, 0) }

  // Prices count in halves of a cost.
  for seat, price in prices.net_prices() { shares.add(seat, checked(price.checked_mul(count))) }
  for pair in pairs {
    shares.excess_left = checked(shares.excess_left + shares.excess(pair, cost(pair)))
  }

  shares
}

fn Shares.add(edit self, seat: Int, amount: Amount) {
  edit share = lookup(edit @amounts, (Seat.of(seat) else panic("only seats have prices")) - bench)
  share = checked(share + amount)
}

pub fn Shares.excess(self, choice: Choice, cost: Cost) -> Cost {
  checked_cost(2 * scaled(cost, @count) + @least_excess(choice))
}

// The least that a choice's excess can be, whatever it costs.
fn Shares.least_excess(self, choice: Choice) -> i128 {
  -lookup(@amounts, choice.chooser - bench) - lookup(@amounts, choice.partner - bench)
}

// Whether a choice's excess is small enough for a cheapest line. Asking for its cost may be slow,
// so that comes last.
pub fn Shares.can_afford(self, choice: Choice, cost: fn(Choice) -> Cost?) -> Bool {
  @least_excess(choice) <= @excess_left
    and cost(choice) is some(amount)
    and @excess(choice, amount) <= @excess_left
}

// Takes a pair out of the line, once its chooser has the partner that it will keep.
pub fn Shares.settle(edit self, made: Choice, cost: Cost) {
  @excess_left = checked(@excess_left - @excess(made, cost))
}

// Takes on the prices that a search found for the excesses, after it has made a choice. They give
// an excess to the pairs that it ruled out, so that later choosers needn't rule those out again.
pub fn Shares.learn(edit self, prices: Prices, made: Choice) {
  // These prices count in halves of an excess, and rounding down leaves no excess below 0.
  gains = prices.net_prices().filter_map((seat, price) => {
    if seat == made.chooser or seat == made.partner { none } else { (seat, checked(price >> 1)) }
  })

  // If the line had more excess than before, each later search would have more pairs to redo.
  gained = total(gains, ((_, gain)) => gain)
  if gained < 0 { return }
  for (seat, gain) in gains { @add(seat, gain) }
  @excess_left = checked(@excess_left - gained)
}
