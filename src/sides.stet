// Works out who is due a side, and decides who takes which once the pairs are made.

import ../pairing { Limit, SideLimits }

pub type Side = first | second

// The sides that one item has taken. Both numbers are negative if they favor the second side.
pub data SideRecord {
  // How many more times it has gone first than second.
  lead: Int = 0,
  // How many of its latest pairs in a row were on the same side.
  run: Int = 0,
}

pub fn SideRecord.add(edit self, side: Side) {
  match side {
    :first => {
      @lead += 1
      @run = max(@run, 0)
      @run += 1
    }
    :second => {
      @lead -= 1
      @run = min(@run, 0)
      @run -= 1
    }
  }
}

// A side that an item should have next, and the limit that says so.
pub data Due { side: Side, limit: Limit }

pub fn SideRecord.due(self, limits: SideLimits?) -> Due? {
  SideLimits { lead, run, .. } = try limits
  if @lead >= lead { return Due { side: :second, limit: :lead } }
  if @lead <= -lead { return Due { side: :first, limit: :lead } }
  if @run >= run { return Due { side: :second, limit: :run } }
  if @run <= -run { return Due { side: :first, limit: :run } }
  none
}

// The side that an item is due, as `side_due` gives it.
pub spec fn SideRecord.due_sign(self, limits: SideLimits?) -> Int {
  due = @due(limits) else return 0
  if due.side is :first { 1 } else { -1 }
}

// Whether the side that each is due puts them in this order, or else their leads do.
pub spec fn are_in_order(first: SideRecord, second: SideRecord, limits: SideLimits?) -> Bool {
  first.due_sign(limits) > second.due_sign(limits)
    or (first.due_sign(limits) == second.due_sign(limits) and first.lead <= second.lead)
}

// The side for the higher-ranked of a pair, which is at `pair_index` in its round.
pub fn side_of_higher(
  higher: SideRecord,
  lower: SideRecord,
  pair_index: Size,
  limits: SideLimits?,
) -> Side {
  claim if result is :first {
    are_in_order(higher, lower, limits)
  } else {
    are_in_order(lower, higher, limits)
  }

  match (higher.due(limits)?.side, lower.due(limits)?.side) {
    (some(:first), some(:second) | none) | (none, some(:second)) => :first
    (some(:second), some(:first) | none) | (none, some(:first)) => :second
    // Neither is due a side, or they clash.
    else => balancing_side(higher, lower, pair_index)
  }
}

// The side for the higher-ranked of a pair, if the limits don't decide it.
fn balancing_side(higher: SideRecord, lower: SideRecord, pair_index: Size) -> Side {
  // Whoever has the smaller lead goes first.
  claim if higher.lead < lower.lead { result is :first }
  claim if higher.lead > lower.lead { result is :second }

  // Swapping the sides would never leave the more lopsided of the two better off.
  spec step = if result is :first { 1 } else { -1 }
  claim max((higher.lead + step).abs(), (lower.lead - step).abs())
    <= max((higher.lead - step).abs(), (lower.lead + step).abs())

  goes_first = if higher != lower {
    (higher.lead, higher.run) < (lower.lead, lower.run)
  } else if higher.run != 0 {
    higher.run < 0
  } else {
    // Newcomers take turns down the list, so that rank doesn't decide the side.
    pair_index % 2 == 0
  }

  if goes_first { :first } else { :second }
}
