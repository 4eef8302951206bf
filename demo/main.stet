// Runs a small tournament. Players from the same club never meet, the ranking follows the
// scores, and colors keep to the limits of chess where they can.

import pairing { Options, Pairing, Round, SideLimits, next_round }

data Player { club: Text, rating: Int, points: Int = 0 }

const options = Options { side_limits: SideLimits { lead: 2, run: 2, clashes: :if_needed } }

fn main() {
  var players = Map<Text, Player>()
  players["Ann"] = Player { club: "North", rating: 2100 }
  players["Bo"] = Player { club: "North", rating: 2000 }
  players["Cy"] = Player { club: "South", rating: 1900 }
  players["Di"] = Player { club: "East", rating: 1800 }
  players["Ed"] = Player { club: "West", rating: 1700 }
  players["Flo"] = Player { club: "South", rating: 1600 }
  players["Gus"] = Player { club: "East", rating: 1500 }

  var rounds = List<Round<Text>>()
  for number in 1..=4 {
    ranking = players.keys().sorted_by(name => (-players[name].points, -players[name].rating))
    next =
      next_round(ranking, rounds, (a, b) => players.get(a)?.club == players.get(b)?.club, options)

    Console.print("Round {number}: {ranking.join(", ")}")
    print_pairing(next)

    // The higher rating always wins here, and a bye is worth a win.
    for pair in next.round.pairs {
      is_first_better = players[pair.first].rating > players[pair.second].rating
      players[if is_first_better { pair.first } else { pair.second }].points += 1
    }

    if next.round.bye is some(name) { players[name].points += 1 }
    rounds.push(next.round)
  }
}

fn print_pairing(next: Pairing<Text>) {
  for pair in next.round.pairs {
    Console.print("  {pair.first} has white against {pair.second}")
  }

  if next.round.bye is some(name) { Console.print("  {name} sits out") }
  for detour in next.detours {
    Console.print(
      "  {detour.higher} went {detour.distance} places down to {detour.lower}: {detour.why()}"
    )
  }

  for miss in next.missed_out {
    Console.print("  {miss.item} missed out on the color due by the {miss.limit.name} limit")
  }
}
