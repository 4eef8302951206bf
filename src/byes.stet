// Works out whose turn it is to sit out.
//
// The turn goes first by the rounds that an item has played since its last bye. Going by its number
// of byes would make a newcomer sit out until it had caught up, and going only by the date of its
// last bye would make an occasional visitor sit out at every visit.

import ../pairing { Round, last_bye_of, rounds_played, wait_of }
import ./amounts { Cost, checked_cost }

// The round in which an item last sat out, and how many it has played since.
data LastBye { round: Size, played: Size = 0 }

// The wait of each ranked item. Whoever has the longest is next.
pub fn waits<T: Key + Copy + Owned>(ranking: [T], earlier: [Round<T>]) -> List<Cost> {
  claim result.size == ranking.size
  claim every rank, item in ranking { result[rank] == wait_of(item, earlier) }

  last_byes = last_byes_in(earlier)
  count = i128(earlier.size)
  ranking.map(item => {
    last = last_byes.get(item) else return count * count
    rounds_since = count - 1 - last.round
    checked_cost(last.played * count + rounds_since)
  })
}

fn last_byes_in<T: Key + Copy + Owned>(earlier: [Round<T>]) -> Map<T, LastBye> {
  claim every item: T { is_last_bye(result.get(item), item, earlier) }

  var last_byes = Map<T, LastBye>()
  for index, round in earlier {
    invariant every item: T { is_last_bye(last_byes.get(item), item, earlier[..index]) }

    count_players(edit last_byes, round)
    if round.bye is some(item) { last_byes[item] = LastBye { round: index } }
  }

  last_byes
}

// Adds one to the rounds played by each item that's in a pair, however many pairs it's in.
fn count_players<T: Key + Copy + Owned>(edit last_byes: Map<T, LastBye>, round: Round<T>) {
  claim every item: T {
    is_counted(last_byes.get(item), (old last_byes).get(item), round.has_paired(item))
  }

  var players = Set<T>()
  for at, pair in round.pairs {
    invariant every item: T {
      players.has(item)
        == (last_byes.has(item)
          and any done in round.pairs[..at] { done.first == item or done.second == item })
    }

    if last_byes.has(pair.first) { players.add(pair.first) }
    if last_byes.has(pair.second) { players.add(pair.second) }
  }

  for player in players {
    invariant every item: T {
      is_counted(
        last_byes.get(item),
        (old last_byes).get(item),
        players.has(item) and not _rest.has(item),
      )
    }

    if edit last_byes.get(player) is some(last) { last.played += 1 }
  }
}

spec fn is_counted(after: LastBye?, before: LastBye?, has_played: Bool) -> Bool {
  was = before else return after is none
  after is some(now)
    and now.round == was.round
    and now.played == was.played + if has_played { 1 } else { 0 }
}

spec fn is_last_bye<T: Equal>(found: LastBye?, item: T, rounds: [Round<T>]) -> Bool {
  at = last_bye_of(item, rounds) else return found is none
  found is some(last) and last.round == at and last.played == rounds_played(item, rounds[at + 1..])
}
