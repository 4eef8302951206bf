// Keeps the nodes of a matching in groups, which become blossoms as a tree closes rings, and are
// broken up again when their prices fall to 0. matching.stet says how they're used.
//
// The names are `internal`, because a `proved require` on a `pub` function would have to be proved
// again by the release of every program that imports the package.

import ./amounts { Amount, checked }
import ./budget { Budget }
import ./lists { lookup }
import ./prices { Prices }

internal data Link { from: Size, to: Size }

// A node, or a blossom: an odd ring of groups that acts as one node. Groups are numbered with the
// nodes first.
internal data Group {
  // The only node in the group that isn't matched inside it.
  base: Size,
  // A node's price includes those of the blossoms around it. In the tree, a node or an outermost
  // blossom has this price plus the tree's `moved` if it's even, or minus that if it's odd.
  price: Amount = 0,
  // An outermost group's nodes, starting with its leader.
  nodes: List<Size> = [],
  parent: Size? = none,
  // A blossom's children, starting with the one that holds its base.
  ring: List<Size> = [],
  // links[i] leads from ring[i] to the next child. Those at odd indexes are matched.
  links: List<Link> = [],
  place: Place = :outside,
} where ring.size == links.size

// Where a group is in the tree. Its link leads toward the root, by a matched edge if the group is
// at an even depth.
internal type Place = outside | root | even(Link) | odd(Link)

internal type Blossoms {
  internal readonly groups: List<Group>,
  // Each node's leader, which stands for the outermost group that it's in.
  leaders: List<Size>,
  // Each leader's group.
  tops: List<Size>,
  // The numbers of blossoms that have been broken up, for new ones to reuse.
  free_ids: List<Size> = [],
}
  // Every node and group that's named exists.
  claim @leaders.size == @tops.size <= @groups.size
  claim every node in @leaders { node < @tops.size }
  claim every group in @tops { group < @groups.size }
  claim every group in @free_ids { group < @groups.size }
  claim every group in @groups { group.is_within(@tops.size, @groups.size) }
  claim every method { @tops.size == (old self).tops.size }

internal spec fn Link.is_within(self, node_count: Int) -> Bool {
  @from < node_count and @to < node_count
}

internal spec fn are_within(mates: [Size?]) -> Bool {
  every mate in mates {
    if mate is some(node) { node < mates.size }
  }
}

spec fn Group.is_within(self, node_count: Int, group_count: Int) -> Bool {
  @base < node_count
    and (if @parent is some(parent) { parent < group_count })
    and (if @place is :even(link) | :odd(link) { link.is_within(node_count) })
    and @nodes.all(node => node < node_count)
    and @ring.all(child => child < group_count)
    and @links.all(link => link.is_within(node_count))
}

// Makes a link's two nodes each other's mates.
internal fn Link.join(self, edit mates: [Size?]) {
  proved require @is_within(mates.size) and are_within(mates)
  claim are_within(mates)

  lookup(edit mates, @from) = @to
  lookup(edit mates, @to) = @from
}

internal fn Link.reversed(self) -> Link { Link { from: @to, to: @from } }

fn Place.link(self) -> Link? {
  match self {
    :even(link) | :odd(link) => link
    :outside | :root => none
  }
}

// The prices of even groups rise as the tree's prices move, and those of odd ones fall.
fn Place.price_change(self, moved: Amount) -> Amount {
  match self {
    :root | :even(_) => moved
    :odd(_) => -moved
    :outside => 0
  }
}

// Each node starts as a group of its own.
internal fn Blossoms.new(node_count: Size) -> Blossoms {
  Blossoms {
    groups: List.filled_by(node_count, node => Group { base: node, nodes: [node] }),
    leaders: List.filled_by(node_count, node => node),
    tops: List.filled_by(node_count, node => node),
  }
}

internal fn Blossoms.node_count(self) -> Size { @tops.size }

// The claims prove that these never panic. With a plain index in place of `lookup`, every
// program that imports the package would have to prove those claims again for its release.
internal fn Blossoms.group(self, id: Size) -> read Group {
  proved require id < @groups.size

  lookup(@groups, id)
}

// The outermost group that a node is in.
internal fn Blossoms.top(self, node: Size) -> Size {
  proved require node < @node_count()

  lookup(@tops, lookup(@leaders, node))
}

internal fn Blossoms.place(self, node: Size) -> Place {
  proved require node < @node_count()

  @group(@top(node)).place
}

// A walk through the tree or a blossom comes to each group at most once. Counting its visits makes
// it panic, and not hang, if a bug ever ties the groups in a circle.
fn visit(edit unvisited: Size) {
  claim unvisited < old unvisited

  if unvisited == 0 { panic("a walk came to a group twice") }
  unvisited -= 1
}

fn Blossoms.nodes_in(self, group: Size) -> List<Size> {
  proved require group < @groups.size
  claim result.all(node => node < @node_count())

  var nodes = List<Size>(), pending: List<Size> = [group], unvisited: Size = @groups.size
  while pending.pop() is some(next) {
    visit(edit unvisited)
    if next < @node_count() { nodes.push(next) } else { pending.extend(@group(next).ring) }
  }

  nodes
}

// Puts an outermost group in a tree whose prices have moved this far, and keeps its price as it is.
internal fn Blossoms.enter_tree(edit self, id: Size, place: Place, moved: Amount) {
  proved require id < @groups.size
  proved require if place is :even(link) | :odd(link) { link.is_within(@node_count()) }
  claim @groups.size == old @groups.size

  lookup(edit @groups, id).place = place
  @reprice(id, -place.price_change(moved))
}

// Takes an outermost group out of the tree, and stores the price that it has moved to. A blossom
// whose price is 0 is broken up, since that price can't go any lower.
internal fn Blossoms.leave_tree(edit self, id: Size, moved: Amount) {
  proved require id < @groups.size

  @reprice(id, @group(id).place.price_change(moved))
  var pending: List<Size> = [id], unvisited: Size = @groups.size
  while pending.pop() is some(group) {
    visit(edit unvisited)
    if group >= @node_count() and @group(group).price == 0 {
      pending.extend(@group(group).ring)
      @free_ids.push(group)
    } else {
      nodes = @nodes_in(group)
      leader = lookup(nodes, 0)
      for node in nodes { lookup(edit @leaders, node) = leader }
      lookup(edit @tops, leader) = group
      edit outermost = lookup(edit @groups, group)
      outermost.parent = none
      outermost.place = :outside
      outermost.nodes = nodes
    }
  }
}

// Changes the stored price of an outermost group, and those of its nodes.
fn Blossoms.reprice(edit self, id: Size, change: Amount) {
  proved require id < @groups.size
  claim @groups.size == old @groups.size

  for at in 0..@group(id).nodes.size { @add_to_price(lookup(@group(id).nodes, at), change) }
  if id >= @node_count() { @add_to_price(id, change) }
}

fn Blossoms.add_to_price(edit self, id: Size, change: Amount) {
  proved require id < @groups.size
  claim @groups.size == old @groups.size

  lookup(edit @groups, id).price = checked(@group(id).price + change)
}

// The links from a node's group up to the root.
internal fn Blossoms.path_to_root(self, node: Size) -> List<Link> {
  proved require node < @node_count()
  claim result.all(link => link.is_within(@node_count()))

  var path = List<Link>(), group = @top(node), unvisited: Size = @groups.size
  while @group(group).place.link() is some(link) {
    visit(edit unvisited)
    path.push(link)
    group = @top(link.to)
  }

  path
}

// Makes a blossom of the ring that a link between two even groups closes. Returns the nodes that
// were odd, and are now even.
internal fn Blossoms.shrink(
  edit self,
  closing: Link,
  moved: Amount,
  edit budget: Budget,
) -> List<Size> {
  proved require closing.is_within(@node_count())
  claim budget.left <= old budget.left
  claim if succeeds { result.all(node => node < @node_count()) }

  var down = @path_to_root(closing.from), up = @path_to_root(closing.to)
  budget.spend(max(down.size, up.size))
  while not down.is_empty() and down.last() == up.last() {
    invariant down.all(link => link.is_within(@node_count()))
    invariant up.all(link => link.is_within(@node_count()))

    _ = down.pop()
    _ = up.pop()
  }

  var links = down.reversed().map(link => link.reversed())
  links.push(closing)
  links.append(up)
  ring = links.map(link => @top(link.from))

  var evens = List<Size>()
  for child in ring {
    if @group(child).place is :odd(_) {
      evens.extend(@group(child).nodes)
      @reprice(child, checked(-2 * moved))
    }

    // A blossom's own price stays as it is while it's inside another.
    if child >= @node_count() { @add_to_price(child, moved) }
  }

  @add_blossom(ring, links, moved, edit budget)
  evens
}

// Puts a ring of outermost groups inside a new one, which takes the place of the first.
fn Blossoms.add_blossom(
  edit self,
  ring: [Size],
  links: [Link],
  moved: Amount,
  edit budget: Budget,
) {
  require ring.size == links.size
  proved require ring.all(child => child < @groups.size)
  proved require links.all(link => link.is_within(@node_count()))
  claim budget.left <= old budget.left

  // The largest child's leader leads them all, so a blossom grows without a pass over its nodes.
  largest = ring.max_by(child => @group(child).nodes.size) else panic("a ring has three children")
  nodes = lookup(edit @groups, largest).nodes.take()
  leader = lookup(nodes, 0)
  id = @free_ids.pop() else @groups.size
  blossom = Group {
    base: @group(lookup(ring, 0)).base,
    place: @group(lookup(ring, 0)).place,
    price: -moved,
    nodes,
    ring,
    links,
  }

  if id == @groups.size { @groups.push(blossom) } else { lookup(edit @groups, id) = blossom }
  lookup(edit @tops, leader) = id
  for child in ring {
    budget.spend(@group(child).nodes.size)
    lookup(edit @groups, child).parent = id
    for node in lookup(edit @groups, child).nodes.take() {
      lookup(edit @leaders, node) = leader
      lookup(edit @groups, id).nodes.push(node)
    }
  }
}

// Makes a node the base of a group, and matches the group's other nodes among themselves.
internal fn Blossoms.rebase(edit self, group: Size, base: Size, edit mates: [Size?]) {
  proved require group < @groups.size and base < @node_count()
  proved require mates.size == @node_count() and are_within(mates)
  claim are_within(mates)

  var pending: List<(Size, Size)> = [(group, base)], unvisited: Size = @groups.size
  while pending.pop() is some((outer, node)) {
    invariant pending.all(next => next.0 < @groups.size and next.1 < @node_count())

    visit(edit unvisited)
    var child = node
    while child != outer {
      visit(edit unvisited)
      id = @group(child).parent else panic("a blossom holds its own nodes")
      blossom = @group(id)
      start = blossom.ring.find(child) else panic("a blossom holds its own nodes")
      ring = rotated(blossom.ring, start)
      links = rotated(blossom.links, start)
      prove ring.all(each => each < @groups.size)
        and links.all(each => each.is_within(@node_count()))
      for i in 2..ring.size by 2 {
        link = links[i - 1]
        link.join(edit mates)
        pending.extend([(ring[i - 1], link.from), (ring[i], link.to)])
      }

      lookup(edit @groups, id) = Group { ..@group(id), base: node, ring, links }
      child = id
    }
  }
}

fn rotated<T: Copy>(items: [T], start: Size) -> List<T> {
  require start <= items.size
  claim result.size == items.size

  items[start..] + items[..start]
}

internal fn Blossoms.clear_prices(edit self) {
  for edit group in @groups { group.price = 0 }
}

internal fn Blossoms.prices(self) -> Prices {
  var found = Prices {}
  for id, group in @groups {
    if id < @node_count() {
      if group.price != 0 { found.nodes[id] = group.price }
    } else if group.price > 0 {
      found.add_blossom(Set.of(@nodes_in(id).map(node => Int(node))), group.price, @node_count())
    }
  }

  found
}
