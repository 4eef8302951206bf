# pairing
Pairs each item in a ranked list with one close to it, as in a Swiss tournament. It avoids earlier partners and forbidden pairs, rotates the bye and balances sides. Use it for practice partners, peer reviewers or contest entrants.

Add it to a Stet program with `stet add PATH/TO/THIS/FOLDER local/pairing`.

```stet
import local/pairing { Round, next_round }

fn main() {
  ranking: List<Text> = ["Ann", "Bo", "Cy", "Di", "Ed"]
  var rounds = List<Round<Text>>()
  for number in 1..=3 {
    // Ann and Bo must never meet.
    next = next_round(ranking, rounds, (a, b) => a == "Ann" and b == "Bo")

    Console.print("Round {number}")
    for pair in next.round.pairs { Console.print("  {pair.first} hosts {pair.second}") }
    if next.round.bye is some(name) { Console.print("  {name} sits out") }
    for detour in next.detours {
      Console.print("  {detour.higher} went down to {detour.lower}: {detour.why()}")
    }

    rounds.push(next.round)
  }
}
```

demo/main.stet is a tournament whose ranking changes between rounds.

## The call
`next_round(ranking, earlier, is_forbidden, options)` keeps no state, and the same input always gives the same round.

- `ranking` has the best item first. An item is anything that can be a Map's key, such as a name or an id. Items may join and leave between rounds.
- `earlier` has the rounds so far, oldest first.
- `is_forbidden(a, b)` keeps two items apart if it's true in either order. It may be asked about a pair many times, so keep it quick.

| In `Options` | Default | Meaning |
|-|-|-|
| `repeats` | `:refused` | `:if_needed` permits earlier partners to meet again. |
| `near` | 2 | A pair that's more than this many places apart is explained. |
| `work_budget` | 1,000,000,000 | The steps that backing up may take. A step is a look at one item or one possible pair. The default is some seconds' work. |

The result's `round` has the `pairs`, from the top down, each with its `first` and `second` side, and the `bye`. Its `detours` explain the far pairs. Each counts the items that the higher one went past, by reason: `:sitting_out`, `:taken` by a higher rank, `:forbidden`, `:met_before`, or `:needed_elsewhere` to pair the rest.

| It fails with | When |
|-|-|
| `:impossible` | Every way to pair the items has a forbidden pair or a refused repeat. |
| `:out_of_budget` | Backing up needed more steps. A round may still exist. |
| `:listed_twice(index)` | The ranking has an item twice. |
| `:paired_with_itself(index)` | That earlier round pairs an item with itself. |

## How a round is chosen
Of all the rounds with no forbidden pair and no refused repeat, it picks by these rules, in order:
1. The bye goes to someone who has sat out as few times as possible.
2. The pairs have as few earlier meetings as possible, in total.
3. The bye goes as low in the ranking as possible.
4. From the top down, each item gets the nearest partner possible.

Then the first side of each pair goes to whichever has the smaller lead of firsts over seconds.

It pairs from the top down, and backs up when the remainder can't be paired. Backing up uses a matching algorithm in place of trial and error, so it never takes exponential time. In bench/main.stet, a round of 100,001 entrants takes about 25 ms. Backing up all the way to the top costs far more: with the weakest 40% of 1,001 entrants in one club, a round takes half a second, and with the weakest half of 2,000, it needs more than the default budget.

## What's proved, and what's tested
These rules are **checked on every call**, against your own input, and it's proved that a round that breaks one is never returned. A bug in the search would be a panic. The proofs are for items that are Int or Text.
- Every ranked item is in exactly one pair or has the single bye, and nothing else is in the round.
- No pair is forbidden.
- No pair has met before, unless you permit repeats.

It's **proved** that the rule for sides gives the first side to the smaller lead, and that swapping the sides would never leave the more lopsided of the two better off. Counting the earlier sides and applying that rule's answer are only tested.

The rest is **only tested**:
- That a round is found whenever one exists and the budget allows, that it follows the four rules above (so nobody sits out twice if that can be avoided), and that the reasons are true. These are compared with a model that tries every round, for up to 10 items. Whether a round exists, and who may have the bye, are also compared with another matching algorithm, for about 30.
- That backing up keeps to its budget.
