// Finds a cheapest way to pair up all the nodes of a graph, by Edmonds's blossom algorithm. The
// matching in `graph` won't do here, since it has no costs, needs every edge listed, and can
// neither start from a nearly finished answer nor stop at a budget.
//
// Each node has a price, and an edge is *tight* if its two prices add up to its cost. Only tight
// edges are ever matched, and no prices ever exceed a cost, which makes the answer a cheapest one.
// For each single node, we grow a tree of tight edges that are unmatched and matched by turns. If
// it reaches another single node, flipping that path pairs both. If it doesn't, we change the
// prices until a new edge is tight, and go on growing it.
//
// The graph has no list of edges, so the only way to find them is to look at pairs, and a large
// graph has too many to go through more than once or twice. So a tree skips the pairs that can't
// help it, and makes no passes over its own nodes while it grows.

import ./amounts { Amount, Cost, checked }
import ./blossoms { Blossoms, Link, Place, are_within }
import ./budget { Budget }
import ./lists { lookup }
import ./prices { Prices }

pub data Matching {
  // Each node's mate, or none if they can't all be paired.
  mates: List<Size>?,
  // These fit the costs, and their floor is what the mates cost. If there are no mates, they'd fit
  // even if every pair that can be made were free, and yet their floor is above 0.
  prices: Prices,
}

// How the growing of a tree ended.
type Outcome =
  | reached(Link)  // This tight edge leads to another single node.
  | opened  // An odd blossom's price fell to 0, so it has to be dissolved and the tree replanted.
  | stuck  // No change of prices would let it grow.

// An even node's look at its edges, and how far the prices have to move for the first of those that
// aren't tight to become so.
type Scan { from: Size, soonest: Amount? = none }

// Once the prices have moved this far, an even node may have a new tight edge, or an odd one's
// blossom has a price of 0.
type Alarm { node: Size, at: Amount }

// What only lasts while one root looks for a mate.
type Tree {
  nodes: List<Size> = [],
  // How far its prices have moved.
  moved: Amount = 0,
  alarms: Heap<Alarm> = Heap(),
  // These have only looked at the single nodes so far.
  open_scans: Deque<Scan> = Deque(),
  // One node from each even group in which a scan has finished.
  finished_groups: List<Size> = [],
  // The nodes that were taken out of the matcher's `matched` on turning out to be in the tree.
  set_aside: List<Size> = [],
}

type Matcher {
  mates: List<Size?>,
  // The single nodes, apart from the root. The last is the next root.
  singles: List<Size> = [],
  // The matched nodes, in the order that they'll be tried. Each tree goes on from where the last
  // one stopped.
  matched: Deque<Size> = Deque(),
  blossoms: Blossoms,
  tree: Tree = Tree {},
}
  // Every node that's named exists.
  claim @blossoms.node_count() == @mates.size and are_within(@mates)
  claim every node in @singles { node < @mates.size }
  claim every node in @matched { node < @mates.size }
  claim @tree.is_within(@mates.size)
  claim every method { @mates.size == (old self).mates.size }

spec fn Tree.is_within(self, node_count: Int) -> Bool {
  (every node in @nodes { node < node_count })
    and (every alarm in @alarms.items() { alarm.node < node_count })
    and (every scan in @open_scans { scan.from < node_count })
    and (every node in @finished_groups { node < node_count })
    and every node in @set_aside { node < node_count }
}

// `cost` is the same in either order, and is none for a pair that can't be made. The search starts
// by pairing 0 with 1, 2 with 3 and so on wherever that's free, so it's quick if most of those can
// stay.
pub fn cheapest(count: Size, cost: fn(Size, Size) -> Cost?, edit budget: Budget) -> Matching {
  require count % 2 == 0
  claim if succeeds and result.mates is some(mates) {
    mates.size == count and mates.all(mate => mate < count)
  }

  budget.spend(count)
  var matcher = Matcher { mates: List.filled(count, none), blossoms: Blossoms(count) }
  for to in 1..count by 2 {
    from = to - 1
    if cost(from, to) == 0 {
      Link { from, to }.join(edit matcher.mates)
      matcher.matched.push_back(from)
      matcher.matched.push_back(to)
    } else {
      matcher.singles.extend([from, to])
    }
  }

  matcher.singles.reverse()
  while matcher.singles.pop() is some(root) {
    decreases budget.left

    match matcher.grow_tree(root, cost, edit budget) {
      :reached(link) => matcher.flip_path(root, link)
      :opened => matcher.singles.push(root)
      :stuck => {
        // The prices could move this way forever, so the move itself shows that there's no answer.
        matcher.blossoms.clear_prices()
        matcher.tree.moved = 1
        matcher.clear_tree()
        return Matching { mates: none, prices: matcher.blossoms.prices() }
      }
    }

    matcher.clear_tree()
  }

  mates = matcher.mates.map(mate => mate else panic("no node is single"))
  Matching { mates, prices: matcher.blossoms.prices() }
}

// What an edge between two outermost groups costs beyond the prices that are stored for its nodes.
// Costs are doubled, so that prices are always whole numbers. This is the search's inner loop, and
// some events take a fifth longer if it isn't inlined.
inline fn Matcher.slack(self, a: Size, b: Size, cost: fn(Size, Size) -> Cost?) -> i128? {
  proved require a < @mates.size and b < @mates.size

  2 * (try cost(a, b)) - @blossoms.group(a).price - @blossoms.group(b).price
}

// Grows a new tree. Whenever it can't grow any further, its prices move on to the next alarm.
fn Matcher.grow_tree(
  edit self,
  root: Size,
  cost: fn(Size, Size) -> Cost?,
  edit budget: Budget,
) -> Outcome {
  proved require root < @mates.size
  claim if succeeds { budget.left < old budget.left }
  claim if succeeds and result is :reached(link) { link.is_within(@mates.size) }

  @add_group(@blossoms.top(root), :root, edit budget)
  var evens = copy @tree.nodes
  loop {
    decreases budget.left

    budget.spend(1)
    if @grow_from(evens, cost, edit budget) is some(link) { return :reached(link) }
    alarm = @tree.alarms.pop(is_sooner) else return :stuck
    @tree.moved = alarm.at
    if @blossoms.place(alarm.node) is :odd(_) { return :opened }
    evens = [alarm.node]
  }
}

fn is_sooner(a: Alarm, b: Alarm) -> Bool { a.at < b.at }

// Follows the tight edges from some even nodes, and from those that they bring in. Like the three
// functions below, it stops at one that leads to a single node, and returns it.
fn Matcher.grow_from(
  edit self,
  evens: [Size],
  cost: fn(Size, Size) -> Cost?,
  edit budget: Budget,
) -> Link? {
  proved require evens.all(node => node < @mates.size)
  claim budget.left <= old budget.left
  claim if succeeds and result is some(link) { link.is_within(@mates.size) }

  if @start_scans(evens, cost, edit budget) is some(link) { return link }
  while @tree.open_scans.pop_front() is some(next) {
    decreases budget.left

    budget.spend(1)
    var scan = copy next
    if @add_branches(edit scan, cost, edit budget) is some(link) { return link }
    if @close_rings(edit scan, cost, edit budget) is some(link) { return link }
    if scan.soonest is some(at) { @tree.alarms.push(Alarm { node: scan.from, at }, is_sooner) }
  }

  none
}

// Each even node is tried against the single ones before the tree grows any further. Most pairs are
// free as a rule, so this usually ends the search while the tree is tiny.
fn Matcher.start_scans(
  edit self,
  evens: [Size],
  cost: fn(Size, Size) -> Cost?,
  edit budget: Budget,
) -> Link? {
  proved require evens.all(node => node < @mates.size)
  claim budget.left <= old budget.left
  claim if succeeds and result is some(link) { link.is_within(@mates.size) }

  for from in evens {
    var scan = Scan { from }
    for to in reverse @singles {
      budget.spend(1)
      if scan.is_tight(@slack(from, to, cost), @tree.moved) { return Link { from, to } }
    }

    @tree.open_scans.push_back(scan)
  }

  none
}

// Follows the tight edges to matched nodes outside the tree.
fn Matcher.add_branches(
  edit self,
  edit scan: Scan,
  cost: fn(Size, Size) -> Cost?,
  edit budget: Budget,
) -> Link? {
  proved require scan.from < @mates.size
  claim scan.from == old scan.from and budget.left <= old budget.left
  claim if succeeds and result is some(link) { link.is_within(@mates.size) }

  from = scan.from
  for _ in 0..@matched.size {
    budget.spend(1)
    to = @matched.pop_front() else panic("each node is tried once")
    if @blossoms.place(to) is not :outside {
      @tree.set_aside.push(to)
      continue
    }

    @matched.push_back(to)
    if not scan.is_tight(@slack(from, to, cost), @tree.moved) { continue }
    evens = @add_branch(Link { from, to }, edit budget)
    if @start_scans(evens, cost, edit budget) is some(link) { return link }
  }

  none
}

// Finishes a scan by following the tight edges to other even groups, each of which closes a ring.
// It leaves out the groups that have yet to finish a scan, since that will find them from the other
// end.
fn Matcher.close_rings(
  edit self,
  edit scan: Scan,
  cost: fn(Size, Size) -> Cost?,
  edit budget: Budget,
) -> Link? {
  proved require scan.from < @mates.size
  claim scan.from == old scan.from and budget.left <= old budget.left
  claim if succeeds and result is some(link) { link.is_within(@mates.size) }

  from = scan.from
  finished = @tree.finished_groups.take()
  var is_any_in_own_group = false
  for at, other in finished {
    group = @blossoms.top(other)
    if group == @blossoms.top(from) {
      budget.spend(1)
      is_any_in_own_group = true
      continue
    }

    // A group that's a lone node has a list of just that node. Not fetching it is only for speed,
    // and saves a tenth of the time in the benchmark's largest club.
    nodes = if group == other { finished[at..=at] } else { @blossoms.group(group).nodes[..] }
    to = @first_tight_even(edit scan, nodes, cost, edit budget) else continue
    evens = @blossoms.shrink(Link { from, to }, @tree.moved, edit budget)
    is_any_in_own_group = true
    if @start_scans(evens, cost, edit budget) is some(link) { return link }
  }

  // Each group is listed once, so `from` takes the place of any others that are now in its own.
  @tree.finished_groups = if is_any_in_own_group {
    @outside_group_of(from, finished)
  } else {
    finished
  }

  @tree.finished_groups.push(from)
  none
}

fn Matcher.outside_group_of(self, node: Size, others: [Size]) -> List<Size> {
  proved require node < @mates.size and others.all(other => other < @mates.size)
  claim result.all(other => other < @mates.size)

  others.filter(other => @blossoms.top(other) != @blossoms.top(node))
}

fn Matcher.first_tight_even(
  self,
  edit scan: Scan,
  evens: [Size],
  cost: fn(Size, Size) -> Cost?,
  edit budget: Budget,
) -> Size? {
  proved require scan.from < @mates.size and evens.all(node => node < @mates.size)
  claim scan.from == old scan.from and budget.left <= old budget.left
  claim if succeeds and result is some(node) { node < @mates.size }

  for node in evens {
    budget.spend(1)

    // Both ends rise. All the prices in a tree have the same parity, so halving is exact.
    if scan.is_tight(@slack(scan.from, node, cost).map(slack => slack / 2), @tree.moved) {
      return node
    }
  }

  none
}

// Whether an edge is tight, given how far the prices have to move for that. If it isn't, the scan
// takes note of when it will be.
fn Scan.is_tight(edit self, needed: i128?, moved: Amount) -> Bool {
  claim @from == old @from

  at = needed else return false
  if at == moved { return true }
  @soonest = checked(min(@soonest else at, at))
  false
}

// Adds the group that a link leads to as an odd one, and its mate's as an even one. Returns the new
// even nodes.
fn Matcher.add_branch(edit self, link: Link, edit budget: Budget) -> List<Size> {
  proved require link.is_within(@mates.size)
  claim budget.left <= old budget.left
  claim if succeeds { result.all(node => node < @mates.size) }

  target = @blossoms.top(link.to)
  base = @blossoms.group(target).base
  mate = lookup(@mates, base) else panic("tight edges to single nodes were tried first")
  @add_group(target, :odd(link.reversed()), edit budget)
  @add_group(@blossoms.top(mate), :even(Link { from: mate, to: base }), edit budget)
  if target != base {
    @tree.alarms.push(Alarm { node: base, at: @blossoms.group(target).price }, is_sooner)
  }

  @blossoms.group(@blossoms.top(mate)).nodes
}

// What this spends pays for taking the nodes out of the tree too.
fn Matcher.add_group(edit self, id: Size, place: Place, edit budget: Budget) {
  proved require id < @blossoms.groups.size
  proved require if place is :even(link) | :odd(link) { link.is_within(@mates.size) }
  claim budget.left <= old budget.left
  claim @blossoms.groups.size == old @blossoms.groups.size

  budget.spend(@blossoms.group(id).nodes.size)
  @tree.nodes.extend(@blossoms.group(id).nodes)
  @blossoms.enter_tree(id, place, @tree.moved)
}

// Flips the path from the root to a single node, which `last` leads to, so that both are matched.
fn Matcher.flip_path(edit self, root: Size, last: Link) {
  proved require root < @mates.size and last.is_within(@mates.size)

  var to_match: List<Link> = [last]
  for link in @blossoms.path_to_root(last.from) {
    invariant to_match.all(each => each.is_within(@mates.size))

    if @blossoms.place(link.from) is :odd(_) { to_match.push(link) }
  }

  for link in to_match {
    @blossoms.rebase(@blossoms.top(link.from), link.from, edit @mates)
    @blossoms.rebase(@blossoms.top(link.to), link.to, edit @mates)
    link.join(edit @mates)
  }

  // The single nodes are tried from the end, so this passes only those that were paid for.
  at = @singles.find_last_where(node => node == last.to) else panic("a path ends at a single node")
  @singles.remove(at)
  @matched.push_back(root)
  @matched.push_back(last.to)
}

// Stores the prices that the tree has moved to, and takes everything out of it.
fn Matcher.clear_tree(edit self) {
  for node in @tree.nodes.take() {
    if @blossoms.place(node) is :outside { continue }
    @blossoms.leave_tree(@blossoms.top(node), @tree.moved)
  }

  for node in @tree.set_aside.take() { @matched.push_back(node) }
  @tree.moved = 0
  @tree.alarms.clear()
  @tree.open_scans.clear()
  @tree.finished_groups.clear()
}
