// Evidence that there's no cheaper way to pair up some nodes, which can be checked without trusting
// the search that found it.
//
// Each node has a price, and a pair's price is the sum of its two nodes', less a discount for each
// blossom that holds both. A blossom of 2k + 1 nodes has room for only k pairs, so the prices of
// all the pairs add up to at least a *floor*, however the nodes are paired. If no pair's price is
// above its cost, then no way to pair them costs less than that floor. Prices count in halves of a
// cost.

part proofs/prices

import ./amounts { Amount, Cost, checked, total }
import ./lists { lookup }

pub data Prices {
  // A node that isn't here has a price of 0.
  nodes: Map<Int, Amount> = Map(),
  blossoms: List<Frozen<Blossom>> = [],
}

// A pair in it has this price taken off each of its nodes.
pub data Blossom { nodes: Set<Int>, price: Cost }

// Puts names[node] in place of each node.
pub fn Prices.renamed(self, names: [Int]) -> Prices {
  Prices {
    nodes: Map.of(@nodes.entry_list(), entry => (lookup(names, entry.key), entry.value)),
    blossoms: @blossoms.map(blossom => Frozen.of(Blossom {
      nodes: Set.of(blossom.nodes.map(node => lookup(names, node))),
      price: blossom.price,
    })),
  }
}

fn Prices.of(self, node: Int) -> Amount { @nodes.get(node) else 0 }

// Adds a blossom whose price is already part of its nodes'. The nodes are those below `count`.
//
// A pair leaves a blossom just when it leaves the rest of the nodes, so moving the price to those
// changes no pair's price, nor the floor. The smaller side gets it, which leaves less to check.
pub fn Prices.add_blossom(edit self, take inside: Set<Int>, price: Cost, count: Size) {
  var nodes = inside
  if 2 * nodes.size > count {
    var others = Set<Int>()
    for node in 0..count {
      if not nodes.has(node) { others.add(node) }
      @nodes[node] = checked(@of(node) + if nodes.has(node) { -price } else { price })
    }

    nodes = others
  }

  // A single node holds no pair.
  if nodes.size > 1 { @blossoms.push(Frozen.of(Blossom { nodes, price })) }
}

// Each node's price, less those of the blossoms that hold it. No pair's price is below the sum of
// its two net prices. A node that isn't here has a net price of 0.
pub fn Prices.net_prices(self) -> Map<Int, Amount> {
  var net = copy @nodes
  for blossom in @blossoms {
    for node in blossom.nodes { net[node] = checked((net.get(node) else 0) - blossom.price) }
  }

  net
}

pub fn Prices.floor(self, nodes: [Int]) -> i128 {
  claim result == @exact_floor(nodes)

  var discounts: Amount = 0
  for at, blossom in @blossoms {
    invariant discounts == most_discounts(@blossoms[..at], nodes)

    room = nodes.count(node => blossom.nodes.has(node)) / 2
    prove room == nodes.count(node => blossom.holds(node)) / 2
    discounts = checked(discounts + checked(blossom.price.checked_mul(room)))
  }

  total(nodes, node => @of(node)) - 2 * discounts
}

// Whether no pair's price is above its cost, which is the same in either order. Only a pair whose
// price is above 0 can be, and the search has already paid to look at each of those.
pub fn Prices.fit(self, nodes: [Int], cost: pure fn(Int, Int) -> Cost?) -> Bool {
  claim if result {
    every a in nodes, b in nodes {
      if @is_asked_about(a, b) {
        ask(cost, a, b) returns _ and @is_within(ask(cost, a, b), a, b)
      }
    }
  }

  if @nodes.is_empty() { return true }
  amounts = nodes.map(node => @of(node))
  for a in nodes {
    if @of(a) > 0 and not @fit_at(a, nodes, amounts, cost) { return false }
  }

  true
}

fn Prices.fit_at(
  self,
  a: Int,
  nodes: [Int],
  amounts: [Amount],
  cost: pure fn(Int, Int) -> Cost?,
) -> Bool {
  require amounts.size == nodes.size
  proved require every at, node in nodes { amounts[at] == @exact_of(node) }
  claim if result {
    every b in nodes {
      if @is_asked_about(a, b) {
        ask(cost, a, b) returns _ and @is_within(ask(cost, a, b), a, b)
      }
    }
  }

  price = @of(a)
  around = @blossoms.filter(blossom => blossom.nodes.has(a))
  for at, b in nodes {
    invariant every done in nodes[..at] {
      if @is_asked_about(a, done) {
        ask(cost, a, done) returns _ and @is_within(ask(cost, a, done), a, done)
      }
    }

    if amounts[at] > 0 and b <= a { continue }
    off = total(around, blossom => if blossom.nodes.has(b) { blossom.price } else { 0 })
    prove off == discount(@blossoms, a, b)
    pair_price = price + amounts[at] - 2 * off
    if pair_price > 0 and ask(cost, a, b) is some(amount) and pair_price > 2 * amount {
      return false
    }
  }

  true
}

// A claim can say that a call returned only if it's of a named function.
fn ask(cost: pure fn(Int, Int) -> Cost?, a: Int, b: Int) -> Cost? { cost(a, b) }

// The claims are written in these terms.

pub spec fn pairs_up(pairs: [(Int, Int)], nodes: [Int]) -> Bool {
  is_permutation(ends_of(pairs), nodes)
}

pub spec fn ends_of(pairs: [(Int, Int)]) -> [Int] {
  pairs.map(pair => pair.0) + pairs.map(pair => pair.1)
}

pub spec fn Prices.exact_of(self, node: Int) -> Int {
  if Int.min_value() <= node <= Int.max_value() { @nodes.get(node) else 0 } else { 0 }
}

pub spec fn Prices.of_pair(self, a: Int, b: Int) -> Int {
  @exact_of(a) + @exact_of(b) - 2 * discount(@blossoms, a, b)
}

// Each pair whose price is above 0 is asked about in one order or the other.
pub spec fn Prices.is_asked_about(self, a: Int, b: Int) -> Bool {
  @of_pair(a, b) > 0 and @exact_of(a) > 0 and (@exact_of(b) <= 0 or a < b)
}

spec fn Prices.is_within(self, cost: Cost?, a: Int, b: Int) -> Bool {
  if cost is some(amount) { @of_pair(a, b) <= 2 * amount } else { true }
}

pub spec fn Prices.exact_floor(self, nodes: [Int]) -> Int {
  nodes.sum(node => @exact_of(node)) - 2 * most_discounts(@blossoms, nodes)
}

spec fn discount(blossoms: [Frozen<Blossom>], a: Int, b: Int) -> Int {
  blossoms.sum(blossom => blossom.discount(a, b))
}

spec fn most_discounts(blossoms: [Frozen<Blossom>], nodes: [Int]) -> Int {
  blossoms.sum(blossom => blossom.most_discounts(nodes))
}

spec fn Blossom.holds(self, node: Int) -> Bool {
  Int.min_value() <= node <= Int.max_value() and @nodes.has(node)
}

spec fn Blossom.discount(self, a: Int, b: Int) -> Int {
  if @holds(a) and @holds(b) { @price } else { 0 }
}

spec fn Blossom.most_discounts(self, nodes: [Int]) -> Int {
  @price * (nodes.count(node => @holds(node)) / 2)
}
