// Times the package on large events, and on ones that are built to make it back up a long way.
// Given an argument, it runs just the events that have that in their names.

import pairing { Clashes, Options, Round, SideLimits, next_round }
import random

const repeating = Options { repeats: :if_needed }

fn timed(name: Str, work: fn() -> Text) {
  if Env.args() is [wanted] and not name.contains(wanted) { return }

  start = Clock.monotonic()
  outcome = work()
  Console.print("{(Clock.monotonic() - start).ms().text().pad_start(6)} ms  {name}: {outcome}")
}

// Plays some rounds, in which the lower number usually wins, and ranks by wins. The lowest
// `spared_count` of each ranking are spared the bye.
fn play(
  size: Size,
  round_count: Size,
  options: Options,
  is_forbidden: pure fn(Int, Int) -> Bool,
  spared_count: Size = 0,
) -> Text {
  var rng = random.new(1), rounds = List<Round<Int>>(), wins = List.filled(size, 0)
  var ranking = List.filled_by(size, item => item)
  for _ in 0..round_count {
    spared = ranking.last_items(spared_count)
    round = next_round(ranking, rounds, is_forbidden, options, spared).round catch e {
      return "{e}"
    }

    for pair in round.pairs {
      winner = if rng.below(4) > 0 {
        min(pair.first, pair.second)
      } else {
        max(pair.first, pair.second)
      }

      wins[winner] += 1
    }

    rounds.push(round)
    ranking.sort_by(item => (-wins[item], item))
  }

  "paired"
}

fn main() {
  timed("100,001 entrants in 50 clubs, 11 rounds", () => {
    play(100_001, 11, Options {}, (a, b) => a % 50 == b % 50)
  })

  timed("100,001 entrants in 50 clubs, 11 rounds with the lowest 50,000 spared", () => {
    play(100_001, 11, Options {}, (a, b) => a % 50 == b % 50, spared_count: 50_000)
  })

  for clashes in Clashes.all {
    timed(
      "100,001 entrants in 50 clubs, 11 rounds with side limits, clashes {clashes.name}",
      () => {
        play(
          100_001,
          11,
          Options { side_limits: SideLimits { clashes } },
          (a, b) => a % 50 == b % 50,
        )
      },
    )
  }

  timed("1,001 entrants, of whom the weakest 40% are one club, 7 rounds", () => {
    play(1001, 7, Options {}, (a, b) => a > 600 and b > 600)
  })

  timed("2,000 entrants, of whom the weakest half are one club, 1 round", () => {
    play(2000, 1, Options {}, (a, b) => a >= 1000 and b >= 1000)
  })

  timed("101 practice partners, 250 rounds with repeats", () => {
    play(101, 250, repeating, (a, b) => a / 3 == b / 3)
  })

  timed("1,000 practice partners in offices of 10, 12 rounds with repeats", () => {
    play(1000, 12, repeating, (a, b) => a % 100 != b % 100)
  })

  timed("10,000 entrants, of whom the last may only meet the first", () => {
    play(10_000, 1, Options {}, (a, b) => a == 9999 and b != 0)
  })

  timed("2,002 entrants in two odd groups that may not mix", () => {
    play(2002, 1, Options {}, (a, b) => a % 2 != b % 2)
  })

  timed("20,000 entrants, of whom the weakest half are one club, 1 round", () => {
    play(20_000, 1, Options {}, (a, b) => a >= 10_000 and b >= 10_000)
  })
}
