test "costs that a very long history would give don't overflow" {
  var budget = Budget { left: 10_000 }
  huge: Cost = i128(Int.max_value()) * 1000
  found = pair_up(
    4,
    choice => if choice.partner == 3 { huge + choice.chooser } else { huge },
    edit budget,
  )
  expect found == [Choice { chooser: 0, partner: 3 }, Choice { chooser: 1, partner: 2 }]
}
