// What the parts of the search work on. They know the items only by their ranks, which count from 0
// at the top.
//
// A *line* is a list of seats. Those at 0 and 1 are a pair, as are those at 2 and 3, and so on.
// Each pair has its chooser first, and the pairs are in the order that they choose.

import ./amounts { Cost }
import ./budget { Budget }
import ./lists { lookup }
import ./matching
import ./prices { Prices }

// A rank, or the bench.
pub type Seat = Int where bench <= it <= Size.largest()

// With an odd number of items, the bench takes part as if it were one more, and its partner sits
// out. It chooses before anyone else, and from the bottom up.
pub const bench = -1

// A pair, of which the chooser is the bench or the one ranked higher.
pub data Choice { chooser: Seat, partner: Size } where chooser < partner

pub fn Choice.of(a: Seat, b: Seat) -> Choice {
  if a < b { return Choice { chooser: a, partner: b } }
  if b < a { return Choice { chooser: b, partner: a } }
  panic("a line has each seat once")
}

// How many places apart a pair is, from 1 to `count`. The bench is just below the last rank.
pub fn Choice.distance(self, count: Size) -> Size {
  if @chooser == bench {
    Size.of(count - @partner) else panic("a partner is a rank")
  } else {
    @partner - @chooser
  }
}

// All the seats, in the order that they choose.
pub fn seats(count: Size) -> List<Seat> {
  claim result.size == count % 2 + count
  claim result == all_seats(count)

  var line = List<Seat>()
  if count % 2 == 1 { line.push(bench) }
  for rank in 0..count { line.push(rank) }
  line
}

pub spec fn all_seats(count: Int) -> [Int] { range_list(-(count % 2), count) }

pub fn choices(line: [Seat]) -> List<Choice> {
  List.filled_by(line.size / 2, i => Choice.of(line[2 * i], line[2 * i + 1]))
}

// Pairs the seats of a line among themselves, as cheaply as possible. Returns whether that could be
// done, and the seats' prices. If it couldn't, the line is unchanged.
pub fn rearrange(
  edit line: [Seat],
  cost: fn(Choice) -> Cost?,
  edit budget: Budget,
) -> (Bool, Prices) {
  require line.size % 2 == 0

  found = matching.cheapest(line.size, (a, b) => {
    cost(Choice.of(lookup(line, a), lookup(line, b)))
  }, edit budget)

  prices = found.prices.renamed(line)
  if found.mates is some(mates) { seat_mates(edit line, mates) }
  (found.mates is not none, prices)
}

// Puts each seat beside its mate, given as a position in the line.
fn seat_mates(edit line: [Seat], mates: [Size]) {
  var pairs = List<Choice>()
  for at, mate in mates {
    if at < mate { pairs.push(Choice.of(lookup(line, at), lookup(line, mate))) }
  }

  if 2 * pairs.size != line.size { panic("each seat is its mate's mate") }
  pairs.sort_by(pair => pair.chooser)
  for i, pair in pairs {
    line[2 * i] = pair.chooser
    line[2 * i + 1] = pair.partner
  }
}
