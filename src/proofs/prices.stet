// Why the floor is one.

part of prices

// However the nodes are paired, the pairs' prices add up to at least the floor.
pub proof fn no_way_is_below_the_floor(prices: Prices, nodes: [Int], pairs: [(Int, Int)]) {
  require pairs_up(pairs, nodes)
  claim prices.exact_floor(nodes) <= pairs.sum(pair => prices.of_pair(pair.0, pair.1))

  permutation_sum(ends_of(pairs), nodes, node => prices.exact_of(node))
  prove pairs.sum(pair => prices.exact_of(pair.0) + prices.exact_of(pair.1))
    == nodes.sum(node => prices.exact_of(node))
  discounts_are_limited(prices.blossoms, nodes, pairs)
}

// So a pair needs checking from only one of its nodes, and only if that one's price is above 0.
pub proof fn pair_price_basics(prices: Prices, a: Int, b: Int) {
  claim prices.of_pair(a, b) == prices.of_pair(b, a)
  claim prices.of_pair(a, b) <= prices.exact_of(a) + prices.exact_of(b)
}

proof fn discounts_are_limited(blossoms: [Frozen<Blossom>], nodes: [Int], pairs: [(Int, Int)]) {
  require pairs_up(pairs, nodes)
  claim pairs.sum(pair => discount(blossoms, pair.0, pair.1)) <= most_discounts(blossoms, nodes)
  decreases blossoms.size

  if blossoms.last() is some(last) {
    rest = blossoms[..blossoms.size - 1]
    discounts_are_limited(rest, nodes, pairs)
    has_room_for_half(last, nodes, pairs)
  }
}

proof fn has_room_for_half(blossom: Blossom, nodes: [Int], pairs: [(Int, Int)]) {
  require pairs_up(pairs, nodes)
  claim pairs.sum(pair => blossom.discount(pair.0, pair.1)) <= blossom.most_discounts(nodes)

  inside = pairs.count(pair => blossom.holds(pair.0) and blossom.holds(pair.1))
  prove ends_of(pairs).count(node => blossom.holds(node))
    == nodes.count(node => blossom.holds(node))

  // A pair inside has both its ends there.
  prove 2 * inside
    <= pairs.count(pair => blossom.holds(pair.0)) + pairs.count(pair => blossom.holds(pair.1))

  // Each pair inside takes two of the blossom's nodes, so an odd one is always left over.
  prove inside <= nodes.count(node => blossom.holds(node)) / 2
  each_pair_inside_has_one_discount(blossom, pairs)
}

proof fn each_pair_inside_has_one_discount(blossom: Blossom, pairs: [(Int, Int)]) {
  claim pairs.sum(pair => blossom.discount(pair.0, pair.1))
    == blossom.price * pairs.count(pair => blossom.holds(pair.0) and blossom.holds(pair.1))
  decreases pairs.size

  if pairs.size > 0 {
    each_pair_inside_has_one_discount(blossom, pairs[..pairs.size - 1])
  }
}
