test "costs that a very long history would give don't overflow" {
  var budget = Budget { left: 10_000 }
  huge: Cost = i128(Int.max_value()) * 1000
  found = pair_up(
    4,
    choice => if choice.partner == 3 { huge + choice.chooser } else { huge },
    edit budget,
  )
  expect found.choices == [Choice { chooser: 0, partner: 3 }, Choice { chooser: 1, partner: 2 }]
}

test "backing up looks at no more pairs than its budget pays for" {
  steps = each(0, 1000, 100_000)
  var budget = Budget { left: steps }, looks = 0
  expect pair_up(2000, choice => {
    looks += 1
    if choice.chooser >= 1000 { none } else { 0 }
  }, edit budget) fails _

  // The first pass is free. It pairs the top half, and then tries rank 1000 with the 999 below it.
  expect looks <= 500 + 999 + steps
}
