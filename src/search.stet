// Decides who meets whom. It knows the items only by their ranks, which count from 0 at the top.

// A rank, or the bench.
pub type Seat = Int where it >= -1

// With an odd number of items, the bench takes part as if it were one more, and its partner sits
// out. It chooses before anyone else, and from the bottom up.
pub const bench = -1

// A pair, of which the chooser is the bench or the one ranked higher.
pub data Choice { chooser: Seat, partner: Size }

// Gives each seat in turn the nearest partner that it may have. Returns none if one is left with
// nobody.
pub fn pair_up(count: Size, may_meet: fn(Seat, Size) -> Bool) -> List<Choice>? {
  // The line holds every seat. Those at 0 and 1 are a pair, as are those at 2 and 3, and so on.
  var line = List<Seat>()
  if count % 2 == 1 { line.push(bench) }
  for rank in 0..count { line.push(rank) }

  if pair_greedily(edit line, may_meet) < line.size { return none }
  List.filled_by(line.size / 2, i => Choice { chooser: line[2 * i], partner: line[2 * i + 1] })
}

// Moves each chooser's nearest partner up beside it, and keeps the rest of the line in order. Stops
// at a chooser who has nobody, and returns how many seats were paired.
fn pair_greedily(edit line: [Seat], may_meet: fn(Seat, Size) -> Bool) -> Size {
  for at in 0..line.size by 2 {
    chooser = line[at]
    edit others = line[at + 1..]
    found = if chooser == bench {
      others.find_last_where(other => may_meet(chooser, other))
    } else {
      others.find_where(other => may_meet(chooser, other))
    }

    nearest = found else return at
    for i in reverse 0..nearest { others.swap(i, i + 1) }
  }

  line.size
}
