// Two triangles, 0 1 2 and 3 4 5. Pairs within one are free, and any pair across costs 5.
fn across(a: Int, b: Int) -> Cost? {
  if a / 3 == b / 3 { 0 } else { 5 }
}

const all = [0, 1, 2, 3, 4, 5]

fn first_triangle(node_price: Amount, blossom_price: Cost) -> Prices {
  Prices {
    nodes: Map.of([0, 1, 2], node => (node, node_price)),
    blossoms: [Frozen.of(Blossom { nodes: Set.of([0, 1, 2]), price: blossom_price })],
  }
}

test "a blossom shows that one pair has to leave a triangle" {
  expect first_triangle(10, 10).fit(all, across)
  expect first_triangle(10, 10).floor(all) == 2 * 5
}

test "prices that are above a pair's cost don't fit, inside a blossom or out of it" {
  expect not first_triangle(10, 9).fit(all, across)
  expect not first_triangle(11, 11).fit(all, across)
}

test "a pair that can't be made doesn't limit the prices" {
  expect first_triangle(99, 99).fit(all, (a, b) => if across(a, b) == 0 { 0 } else { none })
}

test "a blossom's price goes to the smaller side, and no pair's price changes" {
  size = each(3, 5, 7)
  nodes = List.filled_by(8, node => node)
  inside = Set.of(nodes[..size])
  var prices = Prices { nodes: Map.of(nodes[..size], node => (node, Amount(10))) }
  prices.add_blossom(inside, 10, 8)

  expect prices.nodes.count((_, price) => price > 0) == min(size, 8 - size)
  expect prices.floor(nodes) == 2 * 5

  // The prices fit if it costs 5 to leave the blossom, and not if it costs any less.
  leaving = each(4, 5)
  expect prices.fit(nodes, (a, b) => if inside.has(a) == inside.has(b) { 0 } else { leaving })
    == (leaving == 5)
}

test "a pair is checked whichever of its nodes has the higher price" {
  (first, second) = each((3, 3), (4, 2), (2, 4), (6, 0), (0, 6), (7, -1), (-1, 7))
  prices = Prices { nodes: Map<Int, Amount>.of_pairs([(0, first), (1, second)]) }
  expect prices.fit([0, 1], (_, _) => 3)
  expect not prices.fit([0, 1], (_, _) => 2)
}
