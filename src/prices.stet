// Evidence that there's no cheaper way to pair up some nodes, which can be checked without trusting
// the search that found it.
//
// Each node has a price, and a pair's price is the sum of its two nodes', less a discount for each
// blossom that holds both. A blossom of 2k + 1 nodes has room for only k pairs, so the prices of
// all the pairs add up to at least a *floor*, however the nodes are paired. If no pair's price is
// above its cost, then no way to pair them costs less than that floor. Prices count in halves of a
// cost.

import ./amounts { Amount, Cost, checked, total }
import ./lists { lookup }

pub data Prices {
  // A node that isn't here has a price of 0.
  nodes: Map<Int, Amount> = Map(),
  blossoms: List<Frozen<Blossom>> = [],
}

// A pair in it has this price taken off each of its nodes.
pub data Blossom { nodes: Set<Int>, price: Cost }

// Puts names[node] in place of each node.
pub fn Prices.renamed(self, names: [Int]) -> Prices {
  Prices {
    nodes: Map.of(@nodes.entry_list(), entry => (lookup(names, entry.key), entry.value)),
    blossoms: @blossoms.map(blossom => Frozen.of(Blossom {
      nodes: Set.of(blossom.nodes.map(node => lookup(names, node))),
      price: blossom.price,
    })),
  }
}

fn Prices.of(self, node: Int) -> Amount { @nodes.get(node) else 0 }

pub fn Prices.floor(self, nodes: [Int]) -> i128 {
  discounts = total(@blossoms, blossom => {
    checked(blossom.price.checked_mul(nodes.count(node => blossom.nodes.has(node)) / 2))
  })

  total(nodes, node => @of(node)) - 2 * discounts
}

// Whether no pair's price is above its cost. Only a pair with a node whose price is above 0 can be,
// and the search has already paid to look at each of those.
pub fn Prices.fit(self, nodes: [Int], cost: pure fn(Int, Int) -> Cost?) -> Bool {
  for a in nodes {
    if @of(a) > 0 and not @fit_at(a, nodes, cost) { return false }
  }

  true
}

fn Prices.fit_at(self, a: Int, nodes: [Int], cost: pure fn(Int, Int) -> Cost?) -> Bool {
  price = @of(a)
  around = @blossoms.filter(blossom => blossom.nodes.has(a))
  for b in nodes {
    if b == a { continue }
    amount = cost(a, b) else continue
    discount = total(around, blossom => if blossom.nodes.has(b) { blossom.price } else { 0 })
    if price + @of(b) - 2 * discount > 2 * amount { return false }
  }

  true
}
