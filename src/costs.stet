// Says how the five drawbacks of a round rank, and weighs them as one cost for the search. From the
// worst down, they are:
// 1. How early the bye is, which is how much less its item has waited than whoever waited longest.
// 2. The pairs that are back to back.
// 3. The pairs' earlier meetings.
// 4. The pairs that clash.
// 5. A bye that goes to a spared item.
//
// One of each weighs more than the most that a round could have of all those below it, like the
// digits of a number. So the cheapest round is the best by each in turn.

part proofs/costs

import ./amounts { Cost, checked_cost }
import ./history { Meetings }

// The most that an allowed round could have of each drawback but the first.
pub data Most { back_to_back: Size, meetings: Size, clashes: Size, spared_byes: ZeroOrOne }

pub type ZeroOrOne = Int where 0 <= it <= 1

const heaviest_back_to_back: i128 = i128(1) << 115

// What one of each drawback costs. A spared item's bye costs 1. The ranges follow from those of
// Most, and let the search's inner loop add up a pair's cost with no test for overflow.
pub type Weights {
  pub readonly most: Most,
  earliness: Cost,
  back_to_back: Cost,
  meeting: Int,
  clash: Int,
} where 0 < clash <= 2 and 0 < meeting <= 1 << 58 and 0 < back_to_back <= heaviest_back_to_back
  claim @clash == @most.spared_byes + 1
  claim @meeting == @clash * (@most.clashes + 1)
  claim @back_to_back == @meeting * (@most.meetings + 1)
  claim @earliness == @back_to_back * (@most.back_to_back + 1)

pub fn Weights.new(most: Most) -> Weights {
  clash = most.spared_byes + 1
  meeting = clash * (most.clashes + 1)
  back_to_back = i128(meeting) * (most.meetings + 1)
  earliness = checked_cost(back_to_back.checked_mul(most.back_to_back + 1))
  Weights { most, earliness, back_to_back, meeting, clash }
}

pub fn Weights.of_pair(self, met: Meetings, clashes: Bool) -> Cost {
  claim result == @weigh(Drawbacks.of_pair(met.is_back_to_back, met.count, clashes))
  claim (result == 0) == (met == Meetings {} and not clashes)

  var cost: Cost = if clashes { @clash } else { 0 }
  if met.count > 0 { cost += i128(met.count) * @meeting }
  if met.is_back_to_back { cost += @back_to_back }
  cost
}

pub fn Weights.of_bye(self, earliness: Cost, is_spared: Bool) -> Cost {
  claim result == @weigh(Drawbacks.of_bye(earliness, is_spared))
  claim (result == 0) == (earliness == 0 and not is_spared)

  checked_cost(earliness.checked_mul(@earliness)?.checked_add(if is_spared { 1 } else { 0 }))
}

// The claims are written in these terms.

// How much a pair, a bye or a whole round has of each drawback.
pub spec data Drawbacks {
  earliness: Int = 0,
  back_to_back: Int = 0,
  meetings: Int = 0,
  clashes: Int = 0,
  spared_byes: Int = 0,
}

pub spec fn Drawbacks.of_pair(is_back_to_back: Bool, meetings: Int, clashes: Bool) -> Drawbacks {
  Drawbacks {
    back_to_back: if is_back_to_back { 1 } else { 0 },
    meetings,
    clashes: if clashes { 1 } else { 0 },
  }
}

pub spec fn Drawbacks.of_bye(earliness: Int, is_spared: Bool) -> Drawbacks {
  Drawbacks { earliness, spared_byes: if is_spared { 1 } else { 0 } }
}

pub spec fn Weights.weigh(self, drawbacks: Drawbacks) -> Int {
  drawbacks.earliness * @earliness
    + drawbacks.back_to_back * @back_to_back
    + drawbacks.meetings * @meeting
    + drawbacks.clashes * @clash
    + drawbacks.spared_byes
}
