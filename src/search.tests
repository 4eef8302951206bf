test "costs that a very long history would give don't overflow" {
  var budget = Budget { left: 10_000 }
  huge: Cost = i128(Int.max_value()) * 1000
  found = pair_up(
    4,
    choice => if choice.partner == 3 { huge + choice.chooser } else { huge },
    edit budget,
  )
  expect found.choices == [Choice { chooser: 0, partner: 3 }, Choice { chooser: 1, partner: 2 }]
}

test "backing up looks at no more pairs than its budget pays for" {
  steps = each(0, 1000, 100_000)
  var budget = Budget { left: steps }, looks = 0
  expect pair_up(200, choice => {
    looks += 1
    if choice.chooser >= 100 { none } else { 0 }
  }, edit budget) fails _

  // The first pass is free. It pairs the top half, and then tries rank 100 with the 99 below it.
  expect looks <= 50 + 99 + steps
}

test "each look for a nearer partner is paid for" {
  count = each(2, 10, 100)
  var line = List<Seat>.filled_by(count, rank => rank), budget = Budget { left: 1_000_000 }
  choose_nearest(edit line, count, _ => 0, edit budget)

  // Each chooser looks at all the seats that are left: count + (count - 2) + … + 2.
  expect 1_000_000 - budget.left == (count / 2) * (count / 2 + 1)
}
