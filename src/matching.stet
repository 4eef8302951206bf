// Finds a cheapest way to pair up all the nodes of a graph, by Edmonds's blossom algorithm. The
// matching in `graph` won't do here, since it has no costs, needs every edge listed, and can
// neither start from a nearly finished answer nor stop at a budget.
//
// Each node has a price, and an edge is *tight* if its two prices add up to its cost. Only tight
// edges are ever matched, and no prices ever exceed a cost, which makes the answer a cheapest one.
// For each single node, we grow a tree of tight edges that are unmatched and matched by turns. If
// it reaches another single node, flipping that path pairs both. If it doesn't, we change the
// prices until a new edge is tight, and grow it again.

import ./amounts { Amount, Cost, checked }
import ./budget { Budget }
import ./lists { lookup }
import ./prices { Prices }

pub data Matching {
  // Each node's mate, or none if they can't all be paired.
  mates: List<Size>?,
  // These fit the costs, and their floor is what the mates cost. If there are no mates, they'd fit
  // even if every pair that can be made were free, and yet their floor is above 0.
  prices: Prices,
}

type Link { from: Size, to: Size }

// A node, or a blossom: an odd ring of groups that acts as one node. Groups are numbered with the
// nodes first.
type Group {
  // The only node in the group that isn't matched inside it.
  base: Size,
  // A node's price includes those of the blossoms around it.
  price: Amount = 0,
  // An outermost group's nodes, starting with its leader.
  nodes: List<Size> = [],
  parent: Size? = none,
  // A blossom's children, starting with the one that holds its base.
  ring: List<Size> = [],
  // links[i] leads from ring[i] to the next child. Those at odd indexes are matched.
  links: List<Link> = [],
  place: Place = :outside,
} where ring.size == links.size

// Where a group is in the tree. Its link leads toward the root, by a matched edge if the group is
// at an even depth.
type Place = outside | root | even(Link) | odd(Link)

type Matcher {
  mates: List<Size?>,
  singles: List<Size>,
  groups: List<Group>,
  // Each node's leader, which stands for the outermost group that it's in.
  leaders: List<Size>,
  // Each leader's group.
  tops: List<Size>,
  // The numbers of blossoms that have been dissolved, for new ones to reuse.
  spare: List<Size> = [],
  // The nodes of the tree's even groups, its root included.
  evens: List<Size> = [],
}
  // Every node and group that's named exists.
  claim @leaders.size == @tops.size and @tops.size == @mates.size <= @groups.size
  claim every mate in @mates {
    if mate is some(node) { node < @mates.size }
  }
  claim every node in @singles { node < @mates.size }
  claim every node in @leaders { node < @mates.size }
  claim every node in @evens { node < @mates.size }
  claim every group in @tops { group < @groups.size }
  claim every group in @spare { group < @groups.size }
  claim every group in @groups { group.is_within(@mates.size, @groups.size) }
  claim every method { @mates.size == (old self).mates.size }

spec fn Link.is_within(self, node_count: Int) -> Bool { @from < node_count and @to < node_count }

spec fn Group.is_within(self, node_count: Int, group_count: Int) -> Bool {
  @base < node_count
    and (if @parent is some(parent) { parent < group_count })
    and (if @place is :even(link) | :odd(link) { link.is_within(node_count) })
    and @nodes.all(node => node < node_count)
    and @ring.all(child => child < group_count)
    and @links.all(link => link.is_within(node_count))
}

// `cost` is the same in either order, and is none for a pair that can't be made. The search starts
// by pairing 0 with 1, 2 with 3 and so on wherever that's free, so it's quick if most of those can
// stay.
pub fn cheapest(count: Size, cost: fn(Size, Size) -> Cost?, edit budget: Budget) -> Matching {
  require count % 2 == 0
  claim if succeeds and result.mates is some(mates) {
    mates.size == count and mates.all(mate => mate < count)
  }

  budget.spend(count)
  var matcher = Matcher {
    mates: List.filled(count, none),
    singles: [],
    groups: List.filled_by(count, node => Group { base: node, nodes: [node] }),
    leaders: List.filled_by(count, node => node),
    tops: List.filled_by(count, node => node),
  }

  for to in 1..count by 2 {
    from = to - 1
    if cost(from, to) == 0 {
      matcher.join(Link { from, to })
    } else {
      matcher.singles.extend([from, to])
    }
  }

  while matcher.singles.first() is some(root) {
    decreases budget.left

    if matcher.grow_tree(root, cost, edit budget) is some(link) {
      matcher.flip_path(link)
      matcher.singles.retain(node => node != root and node != link.to)
    } else if matcher.price_step(cost, edit budget) is some(step) {
      matcher.reprice(checked(step))
    } else {
      // The prices could move this way forever, so the move itself shows that there's no answer.
      matcher.clear_prices()
      matcher.reprice(1)
      return Matching { mates: none, prices: matcher.prices() }
    }

    matcher.dissolve_unpriced()
  }

  mates = matcher.mates.map(mate => mate else panic("no node is single"))
  Matching { mates, prices: matcher.prices() }
}

fn Link.reversed(self) -> Link { Link { from: @to, to: @from } }

fn Place.link(self) -> Link? {
  match self {
    :even(link) | :odd(link) => link
    :outside | :root => none
  }
}

// The claims prove that these two never panic. With a plain index in place of `lookup`, every
// program that imports the package would have to prove those claims again for its release.
fn Matcher.group(self, id: Size) -> read Group {
  proved require id < @groups.size

  lookup(@groups, id)
}

fn Matcher.top(self, node: Size) -> Size {
  proved require node < @tops.size

  lookup(@tops, lookup(@leaders, node))
}

fn Matcher.join(edit self, link: Link) {
  proved require link.is_within(@mates.size)

  lookup(edit @mates, link.from) = link.to
  lookup(edit @mates, link.to) = link.from
}

// How far an edge between two outermost groups is from being tight. Costs are doubled, so that
// prices are always whole numbers.
fn Matcher.slack(self, a: Size, b: Size, cost: fn(Size, Size) -> Cost?) -> i128? {
  proved require a < @mates.size and b < @mates.size

  2 * (try cost(a, b)) - @group(a).price - @group(b).price
}

// A walk through the tree or a blossom comes to each group at most once. Counting its visits makes
// it panic, and not hang, if a bug ever ties the groups in a circle.
fn visit(edit unvisited: Size) {
  claim unvisited < old unvisited

  if unvisited == 0 { panic("a walk came to a group twice") }
  unvisited -= 1
}

fn Matcher.nodes_in(self, group: Size) -> List<Size> {
  proved require group < @groups.size
  claim result.all(node => node < @mates.size)

  var nodes = List<Size>(), pending: List<Size> = [group], unvisited: Size = @groups.size
  while pending.pop() is some(next) {
    visit(edit unvisited)
    if next < @mates.size { nodes.push(next) } else { pending.extend(@group(next).ring) }
  }

  nodes
}

// Grows a new tree until it has a tight edge to another single node, and returns that edge.
fn Matcher.grow_tree(
  edit self,
  root: Size,
  cost: fn(Size, Size) -> Cost?,
  edit budget: Budget,
) -> Link? {
  require root < @mates.size
  claim if succeeds { budget.left < old budget.left }
  claim if succeeds and result is some(link) { link.is_within(@mates.size) }

  budget.spend(@mates.size)
  @plant_tree(root)

  // Each even node is tried against the single ones before the tree grows any further. Most pairs
  // are free as a rule, so this usually ends the search while the tree is tiny.
  var tried = 0, scanned = 0, other = 0
  while scanned < @evens.size {
    decreases (budget.left, @evens.size - tried, @evens.size - scanned)

    if tried < @evens.size {
      if @link_to_single(@evens[tried], root, cost, edit budget) is some(link) { return link }
      tried += 1
    } else if other < @mates.size {
      budget.spend(1)
      @follow(Link { from: @evens[scanned], to: other }, cost, edit budget)
      other += 1
    } else {
      scanned += 1
      other = 0
    }
  }

  none
}

fn Matcher.plant_tree(edit self, root: Size) {
  proved require root < @mates.size

  for node in 0..@mates.size { lookup(edit @groups, @top(node)).place = :outside }
  lookup(edit @groups, @top(root)).place = :root
  @evens = @group(@top(root)).nodes
}

fn Matcher.link_to_single(
  self,
  from: Size,
  root: Size,
  cost: fn(Size, Size) -> Cost?,
  edit budget: Budget,
) -> Link? {
  proved require from < @mates.size
  claim budget.left <= old budget.left
  claim if succeeds and result is some(link) { link.is_within(@mates.size) }

  for to in @singles {
    budget.spend(1)
    if to != root and @slack(from, to, cost) == 0 { return Link { from, to } }
  }

  none
}

// Adds an edge from an even node to the tree, if it's tight and leads anywhere new.
fn Matcher.follow(edit self, link: Link, cost: fn(Size, Size) -> Cost?, edit budget: Budget) {
  proved require link.is_within(@mates.size)
  claim budget.left <= old budget.left

  target = @top(link.to)
  if target == @top(link.from) or @group(target).place is :odd(_) { return }
  if @slack(link.from, link.to, cost) != 0 { return }

  if @group(target).place is :outside { @add_branch(link) } else { @shrink(link, edit budget) }
}

// Adds the group that a link leads to as an odd one, and its mate's as an even one.
fn Matcher.add_branch(edit self, link: Link) {
  proved require link.is_within(@mates.size)

  target = @top(link.to)
  base = @group(target).base
  mate = lookup(@mates, base) else panic("tight edges to single nodes were tried first")
  lookup(edit @groups, target).place = :odd(link.reversed())
  lookup(edit @groups, @top(mate)).place = :even(Link { from: mate, to: base })
  @evens.extend(lookup(@groups, @top(mate)).nodes)
}

// The links from a node's group up to the root.
fn Matcher.path_to_root(self, node: Size) -> List<Link> {
  proved require node < @mates.size
  claim result.all(link => link.is_within(@mates.size))

  var path = List<Link>(), group = @top(node), unvisited: Size = @groups.size
  while @group(group).place.link() is some(link) {
    visit(edit unvisited)
    path.push(link)
    group = @top(link.to)
  }

  path
}

// Makes a blossom of the ring that a link between two even groups closes.
fn Matcher.shrink(edit self, closing: Link, edit budget: Budget) {
  proved require closing.is_within(@mates.size)
  claim budget.left <= old budget.left

  var down = @path_to_root(closing.from), up = @path_to_root(closing.to)
  budget.spend(max(down.size, up.size))
  while not down.is_empty() and down.last() == up.last() {
    invariant down.all(link => link.is_within(@mates.size))
    invariant up.all(link => link.is_within(@mates.size))

    _ = down.pop()
    _ = up.pop()
  }

  var links = down.reversed().map(link => link.reversed())
  links.push(closing)
  links.append(up)
  prove links.all(link => link.is_within(@mates.size))
  ring = links.map(link => @top(link.from))

  for child in ring {
    if @group(child).place is :odd(_) { @evens.extend(lookup(@groups, child).nodes) }
  }

  @add_blossom(ring, links, edit budget)
}

// Puts a ring of outermost groups inside a new one, which takes the place of the first.
fn Matcher.add_blossom(edit self, ring: [Size], links: [Link], edit budget: Budget) {
  require ring.size == links.size
  proved require ring.all(child => child < @groups.size)
  proved require links.all(link => link.is_within(@mates.size))
  claim budget.left <= old budget.left

  // The largest child's leader leads them all, so a blossom grows without a pass over its nodes.
  largest = ring.max_by(child => @group(child).nodes.size) else panic("a ring has three children")
  nodes = lookup(edit @groups, largest).nodes.take()
  leader = lookup(nodes, 0)
  id = @spare.pop() else @groups.size
  blossom = Group {
    base: @group(lookup(ring, 0)).base,
    place: @group(lookup(ring, 0)).place,
    nodes,
    ring,
    links,
  }

  if id == @groups.size { @groups.push(blossom) } else { lookup(edit @groups, id) = blossom }
  lookup(edit @tops, leader) = id
  for child in ring {
    budget.spend(@group(child).nodes.size)
    lookup(edit @groups, child).parent = id
    for node in lookup(edit @groups, child).nodes.take() {
      lookup(edit @leaders, node) = leader
      lookup(edit @groups, id).nodes.push(node)
    }
  }
}

// Flips the path from the root to a single node, which `last` leads to.
fn Matcher.flip_path(edit self, last: Link) {
  proved require last.is_within(@mates.size)

  var to_match: List<Link> = [last]
  for link in @path_to_root(last.from) {
    invariant to_match.all(each => each.is_within(@mates.size))

    if @group(@top(link.from)).place is :odd(_) { to_match.push(link) }
  }

  for link in to_match {
    @rebase(@top(link.from), link.from)
    @rebase(@top(link.to), link.to)
    @join(link)
  }
}

// Makes a node the base of a group, and matches the group's other nodes among themselves.
fn Matcher.rebase(edit self, group: Size, base: Size) {
  proved require group < @groups.size and base < @mates.size

  var pending: List<(Size, Size)> = [(group, base)], unvisited: Size = @groups.size
  while pending.pop() is some((outer, node)) {
    invariant pending.all(next => next.0 < @groups.size and next.1 < @mates.size)

    visit(edit unvisited)
    var child = node
    while child != outer {
      visit(edit unvisited)
      id = @group(child).parent else panic("a blossom holds its own nodes")
      blossom = @group(id)
      start = blossom.ring.find(child) else panic("a blossom holds its own nodes")
      ring = rotated(blossom.ring, start)
      links = rotated(blossom.links, start)
      prove ring.all(each => each < @groups.size) and links.all(each => each.is_within(@mates.size))
      for i in 2..ring.size by 2 {
        link = links[i - 1]
        @join(link)
        pending.extend([(ring[i - 1], link.from), (ring[i], link.to)])
      }

      lookup(edit @groups, id) = Group { ..@group(id), base: node, ring, links }
      child = id
    }
  }
}

fn rotated<T: Copy>(items: [T], start: Size) -> List<T> {
  require start <= items.size
  claim result.size == items.size

  items[start..] + items[..start]
}

// How far the prices of a fully grown tree can move before an edge becomes tight or a blossom's
// price falls to 0. If nothing limits them, the nodes can't all be paired.
fn Matcher.price_step(self, cost: fn(Size, Size) -> Cost?, edit budget: Budget) -> i128? {
  claim budget.left <= old budget.left

  var step: i128? = none
  for even in @evens {
    budget.spend(@mates.size)
    for other in 0..@mates.size {
      top = @top(other)
      if top == @top(even) { continue }
      limit = match @group(top).place {
        :outside => @slack(even, other, cost) else continue
        // Both ends rise. All the prices in a tree have the same parity, so this is exact.
        :root | :even(_) => (@slack(even, other, cost) else continue) / 2
        :odd(_) => if top == other { continue } else { @group(top).price }
      }

      step = min(step else limit, limit)
    }
  }

  step
}

// Raises the prices of the even groups, and lowers those of the odd ones.
fn Matcher.reprice(edit self, step: Amount) {
  for node in 0..@mates.size {
    top = @top(node)
    change = match @group(top).place {
      :root | :even(_) => step
      :odd(_) => -step
      :outside => 0
    }

    lookup(edit @groups, node).price = checked(@group(node).price + change)
    if top != node and @group(top).base == node {
      lookup(edit @groups, top).price = checked(@group(top).price + change)
    }
  }
}

fn Matcher.clear_prices(edit self) {
  for edit group in @groups { group.price = 0 }
}

fn Matcher.prices(self) -> Prices {
  var found = Prices {}
  for id, group in @groups {
    if id < @mates.size {
      if group.price != 0 { found.nodes[id] = group.price }
    } else if group.price > 0 {
      found.add_blossom(Set.of(@nodes_in(id).map(node => Int(node))), group.price, @mates.size)
    }
  }

  found
}

// Breaks up each outermost blossom whose price is 0, since that price can't go any lower.
fn Matcher.dissolve_unpriced(edit self) {
  var pending = List<Size>()
  for node in 0..@mates.size {
    top = @top(node)
    if top != node and @group(top).base == node { pending.push(top) }
  }

  var unvisited: Size = @groups.size
  while pending.pop() is some(group) {
    visit(edit unvisited)
    if group >= @mates.size and @group(group).price == 0 {
      pending.extend(@group(group).ring)
      @spare.push(group)
    } else {
      nodes = @nodes_in(group)
      leader = lookup(nodes, 0)
      for node in nodes { lookup(edit @leaders, node) = leader }
      lookup(edit @tops, leader) = group
      edit outermost = lookup(edit @groups, group)
      outermost.parent = none
      outermost.nodes = nodes
    }
  }
}
