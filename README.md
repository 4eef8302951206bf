# pairing
Pairs each item in a ranked list with one close to it, as in a Swiss tournament. It avoids earlier partners and forbidden pairs, rotates the bye and balances sides. Use it for practice partners, peer reviewers or contest entrants.

Add it to a Stet program with `stet add PATH/TO/THIS/FOLDER local/pairing`.

```stet
import local/pairing { Round, next_round }

fn main() {
  ranking: List<Text> = ["Ann", "Bo", "Cy", "Di", "Ed"]
  var rounds = List<Round<Text>>()
  for number in 1..=3 {
    // Ann and Bo must never meet.
    next = next_round(ranking, rounds, (a, b) => a == "Ann" and b == "Bo")

    Console.print("Round {number}")
    for pair in next.round.pairs { Console.print("  {pair.first} hosts {pair.second}") }
    if next.round.bye is some(name) { Console.print("  {name} sits out") }
    for detour in next.detours {
      Console.print("  {detour.higher} went down to {detour.lower}: {detour.why()}")
    }

    rounds.push(next.round)
  }
}
```

**A round is chosen with no thought for the next, so a small group can reach a dead end.** Six players may be told that their fourth round is `:impossible`, although each has two others left to meet. Permitting repeats gets past a dead end: pass `Options { repeats: :if_needed }`. If nobody joins or leaves, nothing is forbidden and clashes of sides aren't refused, a group has at least half as many rounds as it has items before one can be impossible.

demo/main.stet is a tournament whose ranking changes between rounds, and which keeps to the side limits of chess.

## The call
`next_round(ranking, earlier, is_forbidden, options, spared)` keeps no state, and the same input always gives the same round.

- `ranking` has the best item first. An item is anything that can be a Map's key and borrows nothing, such as a Text or an id, but not a Str. Items may join and leave between rounds.
- `earlier` has the rounds so far, oldest first.
- `is_forbidden(a, b)` keeps two items apart if it's true in either order. It may be asked about a pair many times, so keep it quick.
- `spared` names items to be spared the bye in this round. By default nobody is. See below.

| In `Options` | Default | Meaning |
|-|-|-|
| `repeats` | `:refused` | `:if_needed` permits earlier partners to meet again. |
| `near` | 2 | A pair that's more than this many places apart is explained. |
| `work_budget` | 1,000,000,000 | The steps that backing up may take. A step is a look at one item or one possible pair. Using up the default takes from about ten seconds to over a minute. See "How large an event can be". |
| `side_limits` | `none` | Limits how unevenly an item may take the sides. See below. |

The result's `round` has the `pairs`, from the top down, each with its `first` and `second` side, and the `bye`. Its `detours` explain the far pairs. Each counts the items that the higher one went past, by reason: `:sitting_out`, `:taken` by a higher rank, `:forbidden`, `:met_before`, due the `:same_side`, or `:needed_elsewhere` to pair the rest. An item is `:met_before` if it would be a worse repeat than the chosen partner, by rules 2 and 3 below. The result's `missed_out` lists those who didn't get the side that they were due.

| It fails with | When |
|-|-|
| `:impossible` | Every way to pair the items has a forbidden pair, or a refused repeat or clash. |
| `:out_of_budget` | Backing up needed more steps. A round may still exist. |
| `:listed_twice(index)` | The ranking has an item twice. |
| `:paired_with_itself(index)` | That earlier round pairs an item with itself. |

## Limits on sides
An item's *lead* is how many more times it has had one side than the other, and its *run* is how many of its latest pairs in a row were on one side. Chess forbids either to reach three:

```stet
options = Options { side_limits: SideLimits { clashes: :if_needed } }
next = next_round(ranking, rounds, is_forbidden, options)
for miss in next.missed_out { Console.print("{miss.item} missed out by {miss.limit.name}") }
```

| In `SideLimits` | Default | Meaning |
|-|-|-|
| `lead` | 2 | An item whose lead is this much or more is *due* the other side. It's at least 1. |
| `run` | 2 | Otherwise, so is one whose run is this long or longer. It's at least 1. |
| `clashes` | You have to say | A pair *clashes* if both are due the same side. `:refused` rules that out, as if the pair were forbidden. `:if_needed` permits it, by rule 4 below. |

In a pair that clashes, one of the two misses out. `missed_out` has each such `item`, in the order of the pairs, with the `limit` that made it due: `:lead` or `:run`. Earlier rounds that broke the limits are accepted.

An item is passed over as `:same_side` if meeting it would be a refused clash. If clashes are permitted, that's only the reason when the chosen pair doesn't clash, and the two pairs are equal by rules 2 and 3.

## Sparing an item the bye
Someone who enters late starts at the bottom of the ranking, and would sit out as soon as they arrive. Name them, and the bye goes to someone else:

```stet
ranking: List<Text> = ["Ann", "Bo", "Cy", "Di", "Ed"]  // Ed has just arrived.
next = next_round(ranking, rounds, is_forbidden, spared: ["Ed"])
```

A spared item is paired like anyone else, from its own place in the ranking. Sparing it is worth a bye higher up or more distant partners, but never worse repeats or more clashes. If nobody else can sit out on those terms, the round is the one that it would be with nobody named.

**Nobody sits out twice, or out of turn, to spare someone.** So Ed still sits out if all the others have already had a bye. Look at `next.round.bye` if you need to know.

The names only count for this call, and make no difference to an even number of items. One that isn't in the ranking is ignored, and one that's given twice counts once.

Going past a spared item costs no budget: 100,001 entrants with the lowest 50,000 named take about as long as with nobody named. But if the rest can't then be paired, the search backs up as usual, so a call with names can run out of a budget that's enough without them. Finding that an item it went past has to sit out after all means backing up to the top. That's quick if the item may meet nobody, but if it's one mentee too many among 20,001 mentees and mentors, it takes three seconds.

## How a round is chosen
Of all the rounds with no forbidden pair and no refused repeat or clash, it picks by these rules, in order:
1. The bye goes to someone who has waited as long as possible for one.
2. As few pairs as possible are *back to back*, which means that the two met in the last of the earlier rounds.
3. The pairs have as few earlier meetings as possible, in total.
4. As few pairs as possible clash.
5. The bye goes to someone who isn't spared, if possible.
6. The bye goes as low in the ranking as possible.
7. From the top down, each item gets the nearest partner possible.

So several older repeats are better than one back-to-back pair, but nobody sits out before their turn to avoid one.

Those who have never sat out have waited the longest. Next is whoever has played the most rounds since their last bye, and among equals, whoever's was longer ago. So a group that stays together takes the bye in turns, and a newcomer sits out once and goes to the back of the queue.

Then whoever is due a side gets it. If neither of a pair is due one, or they clash, the first side goes to whichever has the smaller lead of firsts over seconds.

## How large an event can be
It pairs from the top down, and backs up when the remainder can't be paired. Backing up uses a matching algorithm in place of trial and error, so it never takes exponential time. In bench/main.stet, a round of 100,001 entrants takes about 50 ms, with the limits of chess or without any.

Backing up all the way to the top costs more. If one entrant may meet few others or none, and nothing else is forbidden, a first round of 20,000 takes 20 ms, and a million still get their answer. The events below were measured with the default budget. The first six need steps in proportion to about the square of their size, and the last two to about the cube. Others that are harder can run out sooner.

| Event | Gets its rounds | Runs out |
|-|-:|-:|
| Side limits of 1 with clashes permitted, for 11 rounds | 50,001 | 70,001 |
| The same for 6 rounds, with 3% leaving after each | 40,001 | 60,001 |
| Repeats are permitted, and the last partner may only meet the one that it just met | 40,000 | 50,000 |
| A first round whose weakest half is one club | 30,000 | 35,000 |
| A first round of three equal clubs, ranked club by club | 39,000 | 51,000 |
| A first round of mentees and mentors, with one mentee too many, and all of them spared | 50,001 | 70,001 |
| Partners in offices of 10, for 12 rounds with repeats | 2,200 | 2,500 |
| Partners who may only meet within five places, for 40 rounds with repeats | 1,501 | 2,001 |

At those sizes a round can take most of a minute, even with numbers as items. With 1,500 items, the first six take up to about a tenth of a second. The budget doesn't limit the first pass, which can look at every pair: with the strongest half of 100,000 in one club, a round takes about 20 seconds.

## What's proved, and what's tested
The claims are on `next_round` in pairing.stet, and terms.stet defines their words. They're proved for items that are Int or Text, whichever pairs are forbidden. Other types of item run the same code and checks, but have no proof of their own. The proofs assume that two of the package's functions return: `is_free` and `is_cheapest`.

**It isn't proved that you get a round whenever there is one.** A call that has to back up may fail with `:out_of_budget`, and side limits or spared names can make it back up.

Below, an *allowed* round is one that places everyone, with no forbidden pair and no refused repeat or clash. The numbered rules are those of "How a round is chosen".

These are **proved**:
- No call runs forever, unless your `is_forbidden` does. How long a call takes isn't proved.
- A call fails with `:listed_twice` or `:paired_with_itself` just when the input has one of those faults, and the index points to it.
- If the first pass pairs everyone, the call never fails with `:out_of_budget`, whatever the budget. That pass gives the bye to the lowest of those who have waited longest, going past spared items if it can. Then each item, from the top down, takes the nearest partner that's left, with no forbidden pair, repeat or clash. So even a permitted repeat or clash needs budget.
- In each pair of the returned round that doesn't clash, whoever is due a side has it. If neither is due one, or they clash, the first side's lead is no greater than the second's. Leads and runs are counted from your own `earlier`.
- `missed_out` has just those who didn't get the side that they were due, in the order of the pairs, each with the limit that made it due.

These are **checked on every call**, and it's proved that an answer that breaks one is never given. A bug in the search would be a panic.
- Every ranked item is in exactly one pair or has the single bye, and nothing else is in the round.
- No pair is forbidden.
- No pair has met before, unless you permit repeats.
- No pair clashes, unless you permit clashes.
- With clashes refused, an item that was within both limits after each of its earlier pairs is still within them after the round.
- No allowed round is better by rules 1 to 5, taken in order: the wait for the bye, back-to-back pairs, earlier meetings, clashes and sparing. In particular:
  - Nobody sits out twice if an allowed round has a first-time bye.
  - Nobody sits out two rounds running if an allowed round gives the bye to anyone else.
  - A repeat is only made if every allowed round with as fair a bye has one. The same goes for a back-to-back pair.
  - A spared item only sits out if giving the bye to anyone who isn't spared would be impossible, or worse by rules 1 to 4.
- A call only fails with `:impossible` if no round is allowed. Side limits never cause that if you permit clashes.
- Naming items to be spared never turns a round into `:impossible`, or into one that's worse by rules 1 to 4. This claim is in proved.stet, and is only for items that are Int.

These checks need no second search, since the search returns evidence that no round is better (src/prices.stet).

The rest is **only tested**:
- That the search passes those checks.
- That backing up finds a round, and how much budget is enough. That's tested for rounds of repeats, for the benchmark's 100,001 entrants with the limits of chess or with half of them spared, and for events of up to 20,001 with dropouts, a forced repeat, large clubs, an entrant who may meet few others, or spared mentees. Events of those five kinds are also drawn at random, with about 200 items and a budget that's scaled down to match. The sizes in the table above were measured once, and aren't tested.
- That the bye is as low and the partners as near as possible (rules 6 and 7).
- That a group has half as many rounds as items before a dead end, for up to 12 items.
- That the pairs are listed from the top down, and who goes first when the leads are equal.
- That every far pair is explained, and that the reasons are true.
- That names which don't move the bye leave the whole answer as it would be without them.
- That the budget decides whether there's an answer, and never which. The claims give this for rules 1 to 5, but not for the choice among rounds that are equal in those.
- That backing up keeps to its budget. Each charge is compared with a count that was made by hand.

The rounds are compared with a model that tries every round, for up to 10 items, and with backtracking for up to 18, with and without side limits and spared items, and also after thousands of earlier rounds. Seasons in which items come and go test that the bye rotates, and that whoever first breaks a side limit is listed. Others test that nobody gets last round's partner. Events of about 90 are made of leagues whose answers are known. Whether a round exists, and who may have the bye, are also compared with another matching algorithm, for about 30.

**It isn't proved that a call never panics.** `stet add` reports 24 calls of `panic` and 7 unproved guards. The guards are on counts of earlier pairs and rounds, which would need a history of 2^56 pairs or rounds. The panics are the checks above, and others that only a bug in the package could reach, or a cost above 2^124. One of those checks the indexes that pass through the search. Another stops a walk over the matching's tables if it goes in a circle, which is why those walks are known to end.
