// The numbers that the search weighs rounds by. A cost is the product of several counts, as
// costs.stet shows, which may not fit an Int.

// This leaves room in an i128 to add up a few amounts.
const limit: i128 = i128(1) << 124

pub type Amount = i128 where -limit <= it <= limit
pub type Cost = Amount where it >= 0

pub fn checked(number: i128?) -> Amount {
  claim result == number

  if number is some(amount) and -limit <= amount <= limit { return amount }
  panic("no history that fits in memory costs this much")
}

pub fn checked_cost(number: i128?) -> Cost {
  claim result == number

  Cost.of(checked(number)) else panic("no cost is negative")
}

// Returns cost * factor. This is in the search's inner loop, so the usual cost skips the checks.
pub fn scaled(cost: Cost, factor: Size) -> Cost {
  claim result == cost * factor

  if Size.of(cost) is some(small) { return i128(small) * factor }
  checked_cost(cost.checked_mul(factor))
}

pub fn total<T>(items: [T], amount_of: fn(T) -> Amount) -> Amount {
  claim result == items.sum(amount_of)

  var sum: Amount = 0
  for item in items { sum = checked(sum + amount_of(item)) }

  sum
}
