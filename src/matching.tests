import random
import ./budget { Exhausted }

// costs[a][b] is what it costs to pair a with b.
type Costs = List<List<Size?>>

fn random_costs(edit rng: random.Rng, count: Size) -> Costs {
  percent_allowed = 20 + rng.below(81)
  cost_limit = [1, 2, 4, 30, 1000][rng.below(5)]
  var costs: Costs = List.filled(count, List<Size?>.filled(count, none))
  for a in 0..count {
    for b in 0..a {
      if rng.below(100) < percent_allowed {
        costs[a][b] = rng.below(cost_limit)
        costs[b][a] = costs[a][b]
      }
    }
  }

  costs
}

// Works out the least cost of pairing the nodes in a set of bits, by trying every mate for the
// lowest of them.
fn least_cost(costs: Costs, nodes: Int, edit known: Map<Int, Int?>) -> Int? {
  if nodes == 0 { return 0 }
  if known.has(nodes) { return known[nodes] }
  var lowest = 0, best: Int? = none
  while (nodes & (1 << lowest)) == 0 { lowest += 1 }
  for mate in lowest + 1..costs.size {
    if (nodes & (1 << mate)) == 0 { continue }
    cost = costs[lowest][mate] else continue
    rest = least_cost(costs, nodes - (1 << lowest) - (1 << mate), edit known) else continue
    best = min(best else (cost + rest), cost + rest)
  }

  known[nodes] = best
  best
}

fn found_cost(costs: Costs, steps: Size = 1_000_000) -> Int? {
  var budget = Budget { left: steps }, twice_total = 0
  mates = try cheapest(costs.size, (a, b) => costs[a][b], edit budget).mates
  for node, mate in mates {
    expect mates[mate] == node
    twice_total += costs[node][mate] else panic("{node} can't be paired with {mate}")
  }

  twice_total / 2
}

test "it costs what trying every matching costs" {
  count = each(0, 2, 4, 6, 8, 10, 12, 14, 16)
  var rng = random.new(u64(count))
  for _ in 0..500 {
    costs = random_costs(edit rng, count)
    var known = Map<Int, Int?>()
    expect found_cost(costs) == least_cost(costs, (1 << count) - 1, edit known)
  }
}

// These graphs are too large to try in full, and have blossoms many levels deep.
test "the least cost doesn't depend on how the nodes are numbered" {
  var rng = random.new(1)
  for _ in 0..100 {
    costs = random_costs(edit rng, 60)
    var order = List.filled_by(60, node => node)
    rng.shuffle(edit order)
    expect found_cost(costs) == found_cost(order.map(a => order.map(b => costs[a][b])))
  }
}

// Checking the prices takes a pass over the nodes for each price above 0.
fn nodes_passed_in_checking(prices: Prices, count: Size) -> Int {
  prices.nodes.count((_, price) => price > 0) * count
}

test "its prices show that nothing is cheaper, or that there's no way at all" (seed: u64) {
  var rng = random.new(seed), budget = Budget { left: 100_000_000 }
  var costs = random_costs(edit rng, 2 * rng.below(30))

  // Without most of its edges, a graph often can't be paired.
  gap = 1 + rng.below(8)
  for a in 0..costs.size {
    for b in 0..costs.size {
      if (a + b) % gap != 0 and (a * b) % gap != 1 { costs[a][b] = none }
    }
  }

  nodes = List.filled_by(costs.size, node => node)
  found = cheapest(costs.size, (a, b) => costs[a][b], edit budget)

  // Checking the prices asks about the pairs whose price is above 0, and the search paid for those.
  var asked = 0
  for a in nodes {
    for b in 0..a {
      if not found.prices.fit([a, b], (_, _) => 0) { asked += 1 }
    }
  }

  paid = 100_000_000 - budget.left
  expect asked <= paid

  // The search skips some pairs, so finding those takes a little more than it paid for. This limit
  // is for graphs that are drawn as above, of which the next test has the worst in 24 million.
  expect 100 * nodes_passed_in_checking(found.prices, costs.size) <= 143 * paid
  if found.mates is some(mates) {
    expect found.prices.fit(nodes, (a, b) => costs[a][b])
    expect found.prices.floor(nodes)
      == nodes.sum(node => costs[node][mates[node]] else panic("it can't be made"))
  } else {
    expect found.prices.fit(nodes, (a, b) => if costs[a][b] is none { none } else { 0 })
    expect found.prices.floor(nodes) > 0
  }
}

test "checking that two odd groups can't be paired passes 1.42 times the nodes that were paid for" {
  var budget = Budget { left: 1_000_000 }
  found = cheapest(58, (a, b) => if a % 2 == b % 2 { 0 } else { none }, edit budget)
  expect nodes_passed_in_checking(found.prices, 58) == 29 * 58
  expect 1_000_000 - budget.left == 1182
}

test "it stops when the budget is spent" {
  var rng = random.new(1)
  expect found_cost(random_costs(edit rng, 60), steps: 100) fails _
}

fn steps_to_give_up(count: Size, cost: fn(Size, Size) -> Cost?) -> Size {
  var budget = Budget { left: 1_000_000 }
  expect cheapest(count, cost, edit budget).mates is none
  1_000_000 - budget.left
}

test "each pass over the nodes is paid for" {
  count = each(2, 10, 100)

  // There's a pass to set up. The root joins the tree, starts to grow it and has its scan, and it's
  // tried against each of the other nodes.
  expect steps_to_give_up(count, (_, _) => none) == count + 3 + (count - 1)
}

test "a blossom and each even node in it are paid for" {
  count = each(4, 10, 100)

  // Node 1 has no edges, node 0 makes a triangle with 2 and 3, and the rest are in pairs.
  steps = steps_to_give_up(count, (a, b) => {
    (low, high) = (min(a, b), max(a, b))
    if low != 1 and high != 1 and (high <= 3 or low / 2 == high / 2) { 0 } else { none }
  })

  // Setting up takes a pass, and the tree starts to grow once. Each of the triangle's nodes joins
  // the tree, is tried against node 1 and has a scan.
  growing = count + 1 + 3 * 3

  // Each scan has one matched node fewer to try. The second and third look at one even group.
  scans = (count - 2) + (count - 3) + (count - 4) + 2

  // Making the blossom goes up two links and moves two nodes.
  expect steps == growing + scans + 4
}

test "a change of prices costs only a new scan of the node that it's for" {
  count = each(2, 10, 100)
  var budget = Budget { left: 1_000_000 }

  // Nodes 0 and 1 may only meet each other, at a cost, and the rest are in free pairs.
  expect cheapest(count, (a, b) => {
    if a / 2 != b / 2 { none } else if a < 2 { 5 } else { 0 }
  }, edit budget).mates is not none

  // The root is tried against each of the others, as above. Then it starts again, and finds node 1.
  expect 1_000_000 - budget.left == count + 3 + (count - 1) + 2
}

test "wherever the budget runs out, it has paid for each pair that was looked at" (seed: u64) {
  var rng = random.new(seed)
  costs = random_costs(edit rng, 2 * rng.below(10))
  steps = rng.below(3000)
  var budget = Budget { left: steps }, looks = 0
  _ = cheapest(costs.size, (a, b) => {
    looks += 1
    costs[a][b]
  }, edit budget).mates catch Exhausted(_) {
    none
  }

  expect looks <= steps - budget.left
}
