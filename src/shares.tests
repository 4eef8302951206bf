import ./prices { Blossom }

const made = Choice { chooser: 0, partner: 1 }

test "a pair that a search ruled out has an excess afterward" {
  // 2 and 3 were both needed for 4 and 5. The prices of the pair that was made count for nothing.
  var shares = Shares.new(6, Prices {}, [], _ => 0)
  nodes = Map<Int, Amount>.of_pairs([(0, 50), (1, -6), (2, -6), (3, -6), (4, 6), (5, 6)])
  shares.learn(Prices { nodes }, made)
  expect shares.excess_left == 0
  expect shares.excess(Choice { chooser: 2, partner: 3 }, 0) == 6
  expect shares.excess(Choice { chooser: 2, partner: 4 }, 0) == 0
}

test "prices that would leave the line more excess aren't taken on" {
  // One of 2, 3 and 4 has to meet 5, and only the blossom shows that.
  var shares = Shares.new(6, Prices {}, [], _ => 0)
  prices = Prices {
    nodes: Map.of_pairs([(2, 6), (3, 6), (4, 6), (5, -6)]),
    blossoms: [Frozen.of(Blossom { nodes: Set.of([2, 3, 4]), price: 6 })],
  }

  shares.learn(prices, made)
  expect shares.excess_left == 0
  expect shares.excess(Choice { chooser: 4, partner: 5 }, 0) == 0
}

test "a choice can be afforded until the line's excess is settled or goes into the shares" {
  (other, wanted) = (Choice { chooser: 2, partner: 3 }, Choice { chooser: 4, partner: 5 })
  var shares = Shares.new(6, Prices {}, [made, other], _ => 1)
  expect shares.can_afford(wanted, _ => 2) and not shares.can_afford(wanted, _ => 3)

  shares.settle(made, 1)
  expect shares.can_afford(wanted, _ => 1) and not shares.can_afford(wanted, _ => 2)

  // A cost of 1 is an excess of 12, which is 24 halves.
  shares.learn(Prices { nodes: Map.of_pairs([(2, 24)]) }, made)
  expect shares.can_afford(wanted, _ => 0) and not shares.can_afford(wanted, _ => 1)
}
