// Finds a cheapest way to pair up all the nodes of a graph, by Edmonds's blossom algorithm. The
// matching in `graph` won't do here, since it has no costs, needs every edge listed, and can
// neither start from a nearly finished answer nor stop at a budget.
//
// Each node has a price, and an edge is *tight* if its two prices add up to its cost. Only tight
// edges are ever matched, and no prices ever exceed a cost, which makes the answer a cheapest one.
// For each single node, we grow a tree of tight edges that are unmatched and matched by turns. If
// it reaches another single node, flipping that path pairs both. If it doesn't, we change the
// prices until a new edge is tight, and go on growing it.
//
// The graph has no list of edges, so the only way to find them is to look at pairs, and a large
// graph has too many to go through more than once or twice. So a tree skips the pairs that can't
// help it, and makes no passes over its own nodes while it grows.

import ./amounts { Amount, Cost, checked }
import ./budget { Budget }
import ./lists { lookup }
import ./prices { Prices }

pub data Matching {
  // Each node's mate, or none if they can't all be paired.
  mates: List<Size>?,
  // These fit the costs, and their floor is what the mates cost. If there are no mates, they'd fit
  // even if every pair that can be made were free, and yet their floor is above 0.
  prices: Prices,
}

type Link { from: Size, to: Size }

// A node, or a blossom: an odd ring of groups that acts as one node. Groups are numbered with the
// nodes first.
type Group {
  // The only node in the group that isn't matched inside it.
  base: Size,
  // A node's price includes those of the blossoms around it. In the tree, a node or an outermost
  // blossom has this price plus `moved` if it's even, or minus that if it's odd.
  price: Amount = 0,
  // An outermost group's nodes, starting with its leader.
  nodes: List<Size> = [],
  parent: Size? = none,
  // A blossom's children, starting with the one that holds its base.
  ring: List<Size> = [],
  // links[i] leads from ring[i] to the next child. Those at odd indexes are matched.
  links: List<Link> = [],
  place: Place = :outside,
} where ring.size == links.size

// Where a group is in the tree. Its link leads toward the root, by a matched edge if the group is
// at an even depth.
type Place = outside | root | even(Link) | odd(Link)

// How the growing of a tree ended.
type Outcome =
  | reached(Link)  // This tight edge leads to another single node.
  | opened  // An odd blossom's price fell to 0, so it has to be dissolved and the tree replanted.
  | stuck  // No change of prices would let it grow.

// An even node's look at its edges, and how far the prices have to move for the first of those that
// aren't tight to become so.
type Scan { from: Size, soonest: Amount? = none }

// Once the prices have moved this far, an even node may have a new tight edge, or an odd one's
// blossom has a price of 0.
type Alarm { node: Size, at: Amount }

type Matcher {
  mates: List<Size?>,
  // The single nodes, apart from the root. The last is the next root.
  singles: List<Size> = [],
  groups: List<Group>,
  // Each node's leader, which stands for the outermost group that it's in.
  leaders: List<Size>,
  // Each leader's group.
  tops: List<Size>,
  // The numbers of blossoms that have been dissolved, for new ones to reuse.
  spare: List<Size> = [],
  // The nodes of the tree.
  tree: List<Size> = [],
  // How far the tree's prices have moved.
  moved: Amount = 0,
  alarms: Heap<Alarm> = Heap(),
  // These have only looked at the single nodes so far.
  scans: Deque<Scan> = Deque(),
  // A node from each even group that has had a scan.
  scanned: List<Size> = [],
  // The matched nodes, in the order that they'll be tried. Each tree goes on from where the last
  // one stopped. One that turns out to be in the tree is set aside until that's cleared.
  matched: Deque<Size> = Deque(),
  set_aside: List<Size> = [],
}
  // Every node and group that's named exists.
  claim @leaders.size == @tops.size and @tops.size == @mates.size <= @groups.size
  claim every mate in @mates {
    if mate is some(node) { node < @mates.size }
  }
  claim every node in @singles { node < @mates.size }
  claim every node in @leaders { node < @mates.size }
  claim every node in @tree { node < @mates.size }
  claim every alarm in @alarms.items() { alarm.node < @mates.size }
  claim every scan in @scans { scan.from < @mates.size }
  claim every node in @scanned { node < @mates.size }
  claim every node in @matched { node < @mates.size }
  claim every node in @set_aside { node < @mates.size }
  claim every group in @tops { group < @groups.size }
  claim every group in @spare { group < @groups.size }
  claim every group in @groups { group.is_within(@mates.size, @groups.size) }
  claim every method { @mates.size == (old self).mates.size }

spec fn Link.is_within(self, node_count: Int) -> Bool { @from < node_count and @to < node_count }

spec fn Group.is_within(self, node_count: Int, group_count: Int) -> Bool {
  @base < node_count
    and (if @parent is some(parent) { parent < group_count })
    and (if @place is :even(link) | :odd(link) { link.is_within(node_count) })
    and @nodes.all(node => node < node_count)
    and @ring.all(child => child < group_count)
    and @links.all(link => link.is_within(node_count))
}

// `cost` is the same in either order, and is none for a pair that can't be made. The search starts
// by pairing 0 with 1, 2 with 3 and so on wherever that's free, so it's quick if most of those can
// stay.
pub fn cheapest(count: Size, cost: fn(Size, Size) -> Cost?, edit budget: Budget) -> Matching {
  require count % 2 == 0
  claim if succeeds and result.mates is some(mates) {
    mates.size == count and mates.all(mate => mate < count)
  }

  budget.spend(count)
  var matcher = Matcher {
    mates: List.filled(count, none),
    groups: List.filled_by(count, node => Group { base: node, nodes: [node] }),
    leaders: List.filled_by(count, node => node),
    tops: List.filled_by(count, node => node),
  }

  for to in 1..count by 2 {
    from = to - 1
    if cost(from, to) == 0 {
      matcher.join(Link { from, to })
      matcher.matched.push_back(from)
      matcher.matched.push_back(to)
    } else {
      matcher.singles.extend([from, to])
    }
  }

  matcher.singles.reverse()
  while matcher.singles.pop() is some(root) {
    decreases budget.left

    match matcher.grow_tree(root, cost, edit budget) {
      :reached(link) => matcher.flip_path(root, link)
      :opened => matcher.singles.push(root)
      :stuck => {
        // The prices could move this way forever, so the move itself shows that there's no answer.
        matcher.clear_prices()
        matcher.moved = 1
        matcher.clear_tree()
        return Matching { mates: none, prices: matcher.prices() }
      }
    }

    matcher.clear_tree()
  }

  mates = matcher.mates.map(mate => mate else panic("no node is single"))
  Matching { mates, prices: matcher.prices() }
}

fn Link.reversed(self) -> Link { Link { from: @to, to: @from } }

fn Place.link(self) -> Link? {
  match self {
    :even(link) | :odd(link) => link
    :outside | :root => none
  }
}

// The prices of even groups rise as the tree's prices move, and those of odd ones fall.
fn Place.price_change(self, moved: Amount) -> Amount {
  match self {
    :root | :even(_) => moved
    :odd(_) => -moved
    :outside => 0
  }
}

// The claims prove that these never panic. With a plain index in place of `lookup`, every
// program that imports the package would have to prove those claims again for its release.
fn Matcher.group(self, id: Size) -> read Group {
  proved require id < @groups.size

  lookup(@groups, id)
}

fn Matcher.top(self, node: Size) -> Size {
  proved require node < @tops.size

  lookup(@tops, lookup(@leaders, node))
}

fn Matcher.place(self, node: Size) -> Place {
  proved require node < @tops.size

  @group(@top(node)).place
}

fn Matcher.join(edit self, link: Link) {
  proved require link.is_within(@mates.size)

  lookup(edit @mates, link.from) = link.to
  lookup(edit @mates, link.to) = link.from
}

// What an edge between two outermost groups costs beyond the prices that are stored for its nodes.
// Costs are doubled, so that prices are always whole numbers.
fn Matcher.slack(self, a: Size, b: Size, cost: fn(Size, Size) -> Cost?) -> i128? {
  proved require a < @mates.size and b < @mates.size

  2 * (try cost(a, b)) - @group(a).price - @group(b).price
}

// A walk through the tree or a blossom comes to each group at most once. Counting its visits makes
// it panic, and not hang, if a bug ever ties the groups in a circle.
fn visit(edit unvisited: Size) {
  claim unvisited < old unvisited

  if unvisited == 0 { panic("a walk came to a group twice") }
  unvisited -= 1
}

fn Matcher.nodes_in(self, group: Size) -> List<Size> {
  proved require group < @groups.size
  claim result.all(node => node < @mates.size)

  var nodes = List<Size>(), pending: List<Size> = [group], unvisited: Size = @groups.size
  while pending.pop() is some(next) {
    visit(edit unvisited)
    if next < @mates.size { nodes.push(next) } else { pending.extend(@group(next).ring) }
  }

  nodes
}

// Grows a new tree. Whenever it can't grow any further, its prices move on to the next alarm.
fn Matcher.grow_tree(
  edit self,
  root: Size,
  cost: fn(Size, Size) -> Cost?,
  edit budget: Budget,
) -> Outcome {
  proved require root < @mates.size
  claim if succeeds { budget.left < old budget.left }
  claim if succeeds and result is :reached(link) { link.is_within(@mates.size) }

  @add_group(@top(root), :root, edit budget)
  var evens = copy @tree
  loop {
    decreases budget.left

    budget.spend(1)
    if @grow_from(evens, cost, edit budget) is some(link) { return :reached(link) }
    alarm = @alarms.pop(is_sooner) else return :stuck
    @moved = alarm.at
    if @place(alarm.node) is :odd(_) { return :opened }
    evens = [alarm.node]
  }
}

fn is_sooner(a: Alarm, b: Alarm) -> Bool { a.at < b.at }

// Follows the tight edges from some even nodes, and from those that they bring in. Like the three
// functions below, it stops at one that leads to a single node, and returns it.
fn Matcher.grow_from(
  edit self,
  evens: [Size],
  cost: fn(Size, Size) -> Cost?,
  edit budget: Budget,
) -> Link? {
  proved require evens.all(node => node < @mates.size)
  claim budget.left <= old budget.left
  claim if succeeds and result is some(link) { link.is_within(@mates.size) }

  if @start_scans(evens, cost, edit budget) is some(link) { return link }
  while @scans.pop_front() is some(next) {
    decreases budget.left

    budget.spend(1)
    var scan = copy next
    if @add_branches(edit scan, cost, edit budget) is some(link) { return link }
    if @close_rings(edit scan, cost, edit budget) is some(link) { return link }
    if scan.soonest is some(at) { @alarms.push(Alarm { node: scan.from, at }, is_sooner) }
  }

  none
}

// Each even node is tried against the single ones before the tree grows any further. Most pairs are
// free as a rule, so this usually ends the search while the tree is tiny.
fn Matcher.start_scans(
  edit self,
  evens: [Size],
  cost: fn(Size, Size) -> Cost?,
  edit budget: Budget,
) -> Link? {
  proved require evens.all(node => node < @mates.size)
  claim budget.left <= old budget.left
  claim if succeeds and result is some(link) { link.is_within(@mates.size) }

  for from in evens {
    var scan = Scan { from }
    for to in reverse @singles {
      budget.spend(1)
      if scan.is_tight(@slack(from, to, cost), @moved) { return Link { from, to } }
    }

    @scans.push_back(scan)
  }

  none
}

// Follows the tight edges to matched nodes outside the tree.
fn Matcher.add_branches(
  edit self,
  edit scan: Scan,
  cost: fn(Size, Size) -> Cost?,
  edit budget: Budget,
) -> Link? {
  proved require scan.from < @mates.size
  claim scan.from == old scan.from and budget.left <= old budget.left
  claim if succeeds and result is some(link) { link.is_within(@mates.size) }

  from = scan.from
  for _ in 0..@matched.size {
    budget.spend(1)
    to = @matched.pop_front() else panic("each node is tried once")
    if @place(to) is not :outside {
      @set_aside.push(to)
      continue
    }

    @matched.push_back(to)
    if not scan.is_tight(@slack(from, to, cost), @moved) { continue }
    evens = @add_branch(Link { from, to }, edit budget)
    if @start_scans(evens, cost, edit budget) is some(link) { return link }
  }

  none
}

// Follows the tight edges to other even groups. It leaves out those that have yet to have a scan,
// since that will find them from the other end.
fn Matcher.close_rings(
  edit self,
  edit scan: Scan,
  cost: fn(Size, Size) -> Cost?,
  edit budget: Budget,
) -> Link? {
  proved require scan.from < @mates.size
  claim scan.from == old scan.from and budget.left <= old budget.left
  claim if succeeds and result is some(link) { link.is_within(@mates.size) }

  from = scan.from
  others = @scanned.take()
  var is_listed = false
  for at, other in others {
    top = @top(other)
    if top == @top(from) {
      budget.spend(1)
      is_listed = true
      continue
    }

    nodes = if top == other { others[at..=at] } else { @group(top).nodes[..] }
    to = @first_tight_even(edit scan, nodes, cost, edit budget) else continue
    is_listed = true
    evens = @shrink(Link { from, to }, edit budget)
    if @start_scans(evens, cost, edit budget) is some(link) { return link }
  }

  @list_scanned(from, others, is_listed)
  none
}

fn Matcher.first_tight_even(
  self,
  edit scan: Scan,
  evens: [Size],
  cost: fn(Size, Size) -> Cost?,
  edit budget: Budget,
) -> Size? {
  proved require scan.from < @mates.size and evens.all(node => node < @mates.size)
  claim scan.from == old scan.from and budget.left <= old budget.left
  claim if succeeds and result is some(node) { node < @mates.size }

  for node in evens {
    budget.spend(1)

    // Both ends rise. All the prices in a tree have the same parity, so halving is exact.
    if scan.is_tight(@slack(scan.from, node, cost).map(slack => slack / 2), @moved) { return node }
  }

  none
}

// Lists a node's group as scanned, in place of any of the others that it holds.
fn Matcher.list_scanned(edit self, node: Size, take others: List<Size>, holds_any: Bool) {
  proved require node < @mates.size and others.all(other => other < @mates.size)

  @scanned = if holds_any { others.filter(other => @top(other) != @top(node)) } else { others }
  @scanned.push(node)
}

// Whether an edge is tight, given how far the prices have to move for that. If it isn't, the scan
// takes note of when it will be.
fn Scan.is_tight(edit self, needed: i128?, moved: Amount) -> Bool {
  claim @from == old @from

  at = needed else return false
  if at == moved { return true }
  @soonest = checked(min(@soonest else at, at))
  false
}

// Adds the group that a link leads to as an odd one, and its mate's as an even one. Returns the new
// even nodes.
fn Matcher.add_branch(edit self, link: Link, edit budget: Budget) -> List<Size> {
  proved require link.is_within(@mates.size)
  claim budget.left <= old budget.left
  claim if succeeds { result.all(node => node < @mates.size) }

  target = @top(link.to)
  base = @group(target).base
  mate = lookup(@mates, base) else panic("tight edges to single nodes were tried first")
  @add_group(target, :odd(link.reversed()), edit budget)
  @add_group(@top(mate), :even(Link { from: mate, to: base }), edit budget)
  if target != base {
    @alarms.push(Alarm { node: base, at: @group(target).price }, is_sooner)
  }

  @group(@top(mate)).nodes
}

// What this spends pays for taking the nodes out of the tree too.
fn Matcher.add_group(edit self, id: Size, place: Place, edit budget: Budget) {
  proved require id < @groups.size
  proved require if place is :even(link) | :odd(link) { link.is_within(@mates.size) }
  claim budget.left <= old budget.left
  claim @groups.size == old @groups.size

  budget.spend(@group(id).nodes.size)
  lookup(edit @groups, id).place = place
  @tree.extend(lookup(@groups, id).nodes)
  @reprice(id, -place.price_change(@moved))
}

// Changes the stored price of an outermost group, and those of its nodes.
fn Matcher.reprice(edit self, id: Size, change: Amount) {
  proved require id < @groups.size
  claim @groups.size == old @groups.size

  for at in 0..@group(id).nodes.size { @add_to_price(lookup(@group(id).nodes, at), change) }
  if id >= @mates.size { @add_to_price(id, change) }
}

fn Matcher.add_to_price(edit self, id: Size, change: Amount) {
  proved require id < @groups.size
  claim @groups.size == old @groups.size

  lookup(edit @groups, id).price = checked(@group(id).price + change)
}

// The links from a node's group up to the root.
fn Matcher.path_to_root(self, node: Size) -> List<Link> {
  proved require node < @mates.size
  claim result.all(link => link.is_within(@mates.size))

  var path = List<Link>(), group = @top(node), unvisited: Size = @groups.size
  while @group(group).place.link() is some(link) {
    visit(edit unvisited)
    path.push(link)
    group = @top(link.to)
  }

  path
}

// Makes a blossom of the ring that a link between two even groups closes. Returns the nodes that
// were odd, and are now even.
fn Matcher.shrink(edit self, closing: Link, edit budget: Budget) -> List<Size> {
  proved require closing.is_within(@mates.size)
  claim budget.left <= old budget.left
  claim if succeeds { result.all(node => node < @mates.size) }

  var down = @path_to_root(closing.from), up = @path_to_root(closing.to)
  budget.spend(max(down.size, up.size))
  while not down.is_empty() and down.last() == up.last() {
    invariant down.all(link => link.is_within(@mates.size))
    invariant up.all(link => link.is_within(@mates.size))

    _ = down.pop()
    _ = up.pop()
  }

  var links = down.reversed().map(link => link.reversed())
  links.push(closing)
  links.append(up)
  ring = links.map(link => @top(link.from))

  var evens = List<Size>()
  for child in ring {
    if @group(child).place is :odd(_) {
      evens.extend(@group(child).nodes)
      @reprice(child, checked(-2 * @moved))
    }

    // A blossom's own price stays as it is while it's inside another.
    if child >= @mates.size { @add_to_price(child, @moved) }
  }

  @add_blossom(ring, links, edit budget)
  evens
}

// Puts a ring of outermost groups inside a new one, which takes the place of the first.
fn Matcher.add_blossom(edit self, ring: [Size], links: [Link], edit budget: Budget) {
  require ring.size == links.size
  proved require ring.all(child => child < @groups.size)
  proved require links.all(link => link.is_within(@mates.size))
  claim budget.left <= old budget.left

  // The largest child's leader leads them all, so a blossom grows without a pass over its nodes.
  largest = ring.max_by(child => @group(child).nodes.size) else panic("a ring has three children")
  nodes = lookup(edit @groups, largest).nodes.take()
  leader = lookup(nodes, 0)
  id = @spare.pop() else @groups.size
  blossom = Group {
    base: @group(lookup(ring, 0)).base,
    place: @group(lookup(ring, 0)).place,
    price: -@moved,
    nodes,
    ring,
    links,
  }

  if id == @groups.size { @groups.push(blossom) } else { lookup(edit @groups, id) = blossom }
  lookup(edit @tops, leader) = id
  for child in ring {
    budget.spend(@group(child).nodes.size)
    lookup(edit @groups, child).parent = id
    for node in lookup(edit @groups, child).nodes.take() {
      lookup(edit @leaders, node) = leader
      lookup(edit @groups, id).nodes.push(node)
    }
  }
}

// Flips the path from the root to a single node, which `last` leads to, so that both are matched.
fn Matcher.flip_path(edit self, root: Size, last: Link) {
  proved require root < @mates.size and last.is_within(@mates.size)

  var to_match: List<Link> = [last]
  for link in @path_to_root(last.from) {
    invariant to_match.all(each => each.is_within(@mates.size))

    if @place(link.from) is :odd(_) { to_match.push(link) }
  }

  for link in to_match {
    @rebase(@top(link.from), link.from)
    @rebase(@top(link.to), link.to)
    @join(link)
  }

  // The single nodes are tried from the end, so this passes only those that were paid for.
  at = @singles.find_last_where(node => node == last.to) else panic("a path ends at a single node")
  @singles.remove(at)
  @matched.push_back(root)
  @matched.push_back(last.to)
}

// Makes a node the base of a group, and matches the group's other nodes among themselves.
fn Matcher.rebase(edit self, group: Size, base: Size) {
  proved require group < @groups.size and base < @mates.size

  var pending: List<(Size, Size)> = [(group, base)], unvisited: Size = @groups.size
  while pending.pop() is some((outer, node)) {
    invariant pending.all(next => next.0 < @groups.size and next.1 < @mates.size)

    visit(edit unvisited)
    var child = node
    while child != outer {
      visit(edit unvisited)
      id = @group(child).parent else panic("a blossom holds its own nodes")
      blossom = @group(id)
      start = blossom.ring.find(child) else panic("a blossom holds its own nodes")
      ring = rotated(blossom.ring, start)
      links = rotated(blossom.links, start)
      prove ring.all(each => each < @groups.size) and links.all(each => each.is_within(@mates.size))
      for i in 2..ring.size by 2 {
        link = links[i - 1]
        @join(link)
        pending.extend([(ring[i - 1], link.from), (ring[i], link.to)])
      }

      lookup(edit @groups, id) = Group { ..@group(id), base: node, ring, links }
      child = id
    }
  }
}

fn rotated<T: Copy>(items: [T], start: Size) -> List<T> {
  require start <= items.size
  claim result.size == items.size

  items[start..] + items[..start]
}

fn Matcher.clear_prices(edit self) {
  for edit group in @groups { group.price = 0 }
}

fn Matcher.prices(self) -> Prices {
  var found = Prices {}
  for id, group in @groups {
    if id < @mates.size {
      if group.price != 0 { found.nodes[id] = group.price }
    } else if group.price > 0 {
      found.add_blossom(Set.of(@nodes_in(id).map(node => Int(node))), group.price, @mates.size)
    }
  }

  found
}

// Stores the prices that the tree has moved to, and takes everything out of it.
fn Matcher.clear_tree(edit self) {
  for node in @tree.take() {
    if @place(node) is :outside { continue }
    @reprice(@top(node), @place(node).price_change(@moved))
    @leave_tree(@top(node))
  }

  for node in @set_aside.take() { @matched.push_back(node) }
  @moved = 0
  @alarms.clear()
  @scans.clear()
  @scanned.clear()
}

// Takes an outermost group out of the tree. A blossom whose price is 0 is broken up, since that
// price can't go any lower.
fn Matcher.leave_tree(edit self, id: Size) {
  proved require id < @groups.size

  var pending: List<Size> = [id], unvisited: Size = @groups.size
  while pending.pop() is some(group) {
    visit(edit unvisited)
    if group >= @mates.size and @group(group).price == 0 {
      pending.extend(@group(group).ring)
      @spare.push(group)
    } else {
      nodes = @nodes_in(group)
      leader = lookup(nodes, 0)
      for node in nodes { lookup(edit @leaders, node) = leader }
      lookup(edit @tops, leader) = group
      edit outermost = lookup(edit @groups, group)
      outermost.parent = none
      outermost.place = :outside
      outermost.nodes = nodes
    }
  }
}
