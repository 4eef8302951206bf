# pairing
This package pairs each item in a ranked list with one close to it, as in a Swiss tournament. It avoids earlier partners and forbidden pairs, rotates the bye and balances sides. Use it for practice partners, peer reviewers or contest entrants.

## Pairing a round
Add the package to a Stet program with `stet add PATH/TO/THIS/FOLDER local/pairing`. Then give `next_round` the ranking with the best first, the earlier rounds with the oldest first, and a test for forbidden pairs. It keeps no state, and the same input always gives the same round.

```stet
import local/pairing { Round, next_round }

fn main() {
  ranking: List<Text> = ["Ann", "Bo", "Cy", "Di", "Ed"]
  var rounds = List<Round<Text>>()
  for number in 1..=2 {
    // Ann and Bo must never meet.
    next = next_round(ranking, rounds, (a, b) => a == "Ann" and b == "Bo")

    Console.print("Round {number}")
    for pair in next.round.pairs { Console.print("  {pair.first} hosts {pair.second}") }
    if next.round.bye is some(name) { Console.print("  {name} sits out") }
    for detour in next.detours {
      Console.print("  {detour.higher} went down to {detour.lower}: {detour.why()}")
    }

    rounds.push(next.round)
  }
}
```

It prints this:

```text
Round 1
  Ann hosts Cy
  Di hosts Bo
  Ed sits out
Round 2
  Ed hosts Ann
  Bo hosts Cy
  Di sits out
  Ann went down to Ed: 1 forbidden, 1 met before, 1 sitting out
```

The pairs are listed from the top down, and each *detour* explains a pair that's far apart. Two items are kept apart if your test is true of them in either order. An item can be a Text, an id or any other key of a Map that borrows nothing, and items may join and leave between rounds. demo/main.stet runs a whole tournament.

**A round is chosen with no thought for the next, so a small group can reach a dead end.** Six players may be told that their fourth round is `:impossible`, although each has two others left to meet. To get past a dead end, permit repeats by passing `Options { repeats: :if_needed }` as the fourth argument.

## Options and failures
| Option | Default | Meaning |
|-|-|-|
| `repeats` | `:refused` | With `:if_needed`, earlier partners may meet again. |
| `near` | 2 | A pair that's more than this many places apart gets a detour. |
| `work_budget` | 1,000,000,000 | Backing up may take this many steps. See "Large events". |
| `side_limits` | `none` | These limit how unevenly an item may take the sides. See "Sides". |

| The call fails with | When |
|-|-|
| `:impossible` | Every way to pair the items has a forbidden pair, or a refused repeat or clash. |
| `:out_of_budget` | Backing up needed more steps. A round may still exist. |
| `:listed_twice(index)` | The ranking has an item twice. |
| `:paired_with_itself(index)` | That earlier round pairs an item with itself. |

## Sides
The first side goes to whichever of a pair has the smaller *lead*, which is its firsts less its seconds. You can also limit an item's lead either way, and its *run* of pairs on one side. An item that reaches a limit is *due* the other side. Both limits are 2 by default, as in chess:

    options = Options { side_limits: SideLimits { lead: 2, run: 2, clashes: :if_needed } }

Two items *clash* if they're due the same side, and you have to say whether they may meet. With `:refused` they never do. With `:if_needed` they do as seldom as possible, and the one that doesn't get its side is listed in the result's `missed_out`.

## The bye, and sparing someone it
With an odd number of items, the bye goes to whoever has waited longest. Those who have never sat out come first, and then whoever has played the most rounds since their last bye.

So someone who enters late at the bottom of the ranking would sit out at once. To avoid that, pass `spared: ["Ed"]`. Sparing has limits:
- **Nobody sits out twice, or out of turn, to spare someone.** Ed still sits out if all the others have had a bye, so look at `next.round.bye` if you need to know.
- Sparing someone is never worth worse repeats or more clashes.
- Sparing can make the search back up, so a call may run out of a budget that's enough with nobody spared.

## How a round is chosen
A round is *allowed* if it places everyone, with no forbidden pair and no refused repeat or clash. The package picks among those by these rules, in order:
1. The bye goes to someone who has waited as long as possible.
2. As few pairs as possible are *back to back*, which means that they met in the last round.
3. The pairs have as few earlier meetings as possible, in total.
4. As few pairs as possible clash.
5. The bye goes to someone who isn't spared, if possible.
6. The bye goes as low in the ranking as possible.
7. From the top down, each item gets the nearest partner possible.

NOTES.md has the finer rules, such as how ties are broken.

## Large events
The package makes a first pass from the top down, and backs up if the rest can't be paired. Most rounds need little or no backing up, and one of 100,001 entrants takes about 50 ms. Harder events can use up the default budget, which takes from a few seconds to over a minute. These sizes were measured once, and other events may run out sooner.

| Event | Gets its rounds | Runs out |
|-|-:|-:|
| Side limits of 1 with clashes permitted, for 11 rounds | 50,001 | 70,001 |
| The same for 6 rounds, with 3% leaving after each | 40,001 | 60,001 |
| Repeats are permitted, and the last partner may only meet the one that it just met | 40,000 | 50,000 |
| A first round whose weakest half is one club | 30,000 | 35,000 |
| A first round of three equal clubs, ranked club by club | 39,000 | 51,000 |
| A first round of mentees and mentors, with one mentee too many, and all the mentees spared | 50,001 | 70,001 |
| Partners in offices of 10, for 12 rounds with repeats | 2,200 | 2,500 |
| Partners who may only meet within five places, for 40 rounds with repeats | 1,501 | 2,001 |

At those sizes a round can take most of a minute. The budget doesn't limit the first pass, which takes about 20 seconds if the strongest half of 100,000 is one club.

**A slow test for forbidden pairs multiplies these times,** since it may be asked about every pair, and more than once. A round of 20,000 entrants whose strongest half is one club took 0.8 s as numbers, and 4.3 s as e-mail addresses whose clubs are looked up in a Map.

## What's proved, and what's only tested
The claims are on `next_round` in pairing.stet, and terms.stet defines their words. They're proved for items that are Int or Text, whichever pairs are forbidden. Other types run the same code and checks. The proofs assume that the package's `is_free` and `is_cheapest` return.

These are **proved**:
- No call runs forever, unless your test for forbidden pairs does.
- A call fails with `:listed_twice` or `:paired_with_itself` just when the input has one of those faults, and the index points to it.
- A call never runs out of budget if the first pass pairs everyone. That pass makes no repeat or clash, even if you permit them.
- Whoever is due a side gets it, unless the pair clashes. If it does, or neither is due one, the first side's lead is no greater than the second's.
- `missed_out` lists just those who didn't get the side that they were due.

These are **checked on every call**. It's proved that an answer that breaks one is never given, so a bug in the search would be a panic.
- Every ranked item is in exactly one pair or has the single bye, and nothing else is in the round.
- No pair is forbidden, and none is a repeat or a clash unless you permit that.
- No allowed round is better by rules 1 to 5. So nobody sits out twice if an allowed round has a first-time bye.
- With clashes refused, an item that has always been within both side limits stays within them.
- A call only fails with `:impossible` if no round is allowed.
- Sparing never makes a round impossible, or worse by rules 1 to 4. That claim is in proved.stet, and is only for Int.

The rest is **only tested**, mostly against slow models for up to 18 items, in whole seasons, and on some events of up to 100,001:
- The search passes those checks, keeps to its budget, and finds a round within it. It isn't proved that you get a round whenever there is one.
- The bye is as low and the partners are as near as possible, by rules 6 and 7.
- The budget never changes which round you get, and nor does sparing, unless it moves the bye.
- The pairs are in order, ties for a side are broken as NOTES.md says, and every far pair has true reasons.
- A small group doesn't reach a dead end sooner than NOTES.md says.

**It isn't proved that a call never panics.** `stet add` reports 24 calls of `panic`, which only a bug in the package or a cost above 2^124 could reach. It also reports 7 unproved guards, which would need a history of 2^56 pairs or rounds.
