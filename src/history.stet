// What the earlier rounds say about the items that are ranked now.

import ../pairing { Problem, Round }
import ./sides { SideRecord }

pub type History {
  // How often two ranks have met. The smaller number comes first in a key.
  meetings: Map<(Size, Size), Size>,
  // The total of those.
  pub readonly meeting_count: Size = 0,
  // How often each rank has sat out.
  byes: List<Size>,
  fewest_byes: Size = 0,
  pub readonly sides: List<SideRecord>,
}

// Items that have left the ranking are passed over, but their partners' sides still count.
pub fn History.of<T: Key + Copy + Owned>(ranks: Map<T, Size>, earlier: [Round<T>]) -> History {
  var history = History {
    meetings: Map(),
    byes: List.filled(ranks.size, 0),
    sides: List.filled(ranks.size, SideRecord {}),
  }

  for index, round in earlier {
    if round.bye is some(item) and ranks.get(item) is some(rank) { history.byes[rank] += 1 }
    for pair in round.pairs {
      // Some programs write a bye this way, and ignoring it could make that item sit out again.
      if pair.first == pair.second { fail Problem.paired_with_itself(index) }
      first = ranks.get(pair.first)
      second = ranks.get(pair.second)
      if first is some(rank) { history.sides[rank].add(:first) }
      if second is some(rank) { history.sides[rank].add(:second) }
      if first is some(a) and second is some(b) {
        history.meetings.get_or_insert((min(a, b), max(a, b)), 0) += 1
        history.meeting_count += 1
      }
    }
  }

  history.fewest_byes = history.byes.min() else 0
  history
}

pub fn History.times_met(self, a: Size, b: Size) -> Size {
  @meetings.get((min(a, b), max(a, b))) else 0
}

// How many more times a rank has sat out than whoever has sat out least.
pub fn History.extra_byes(self, rank: Size) -> Size { @byes[rank] - @fewest_byes }
