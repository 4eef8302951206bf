test "a cost is scaled the same on either side of the shortcut" {
  cost: Cost = i128(Size.largest()) + each(-1, 0, 1, 1 << 60)
  expect scaled(cost, 1000) == cost * 1000
}
