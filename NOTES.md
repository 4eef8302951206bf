# Notes

## Open questions about the spec
None.

## Rules that must always hold
1. Everyone in the ranking is in exactly one pair, or has the single bye. Nobody else is in the round.
2. A forbidden pair never meets. Nor does a repeat or a clash that the caller refuses.
3. Of the rounds that keep rules 1 and 2, the answer is the best by README.md's seven rules, in their order. So nobody sits out twice if a first-time bye would do, or two rounds running if anyone else could sit out, whatever permitted repeats that takes.
4. A round is only called impossible if none keeps rules 1 and 2. So permitted clashes and spared items never make one impossible.
5. Sparing an item never adds a repeat or a clash. Unless it moves the bye off a spared item, the whole answer is the one that it would be with nobody spared.
6. In a pair that doesn't clash, whoever is due a side gets it. In any other pair, or if neither is due one, the first side goes to whoever is owed it more.
7. The result lists everyone who didn't get the side that they were due, and nobody else.
8. With clashes refused, an item that was within both side limits after each of its earlier pairs is still within them after the round.
9. Every far pair is explained, and the reasons are true.
10. Backing up stops when the budget is spent. The budget decides whether there's an answer, and never which, so a call that runs out fails even if it had found an allowed round.

## Other rules that a user would notice

### Earlier rounds
- An earlier round may have an item in several pairs, or in a pair and as the bye. Each pair counts toward meetings and sides. For the bye, it's one round played, or none if the item also sat out.
- Only the last of the earlier rounds makes a pair back to back, even if it's empty or they both missed it. A pair that it lists several times, on either side, is one back-to-back pair. Older meetings count the same however recent they are, so two who have met less than the rest may meet every other round until they've caught up.
- If the input has several faults, the ranking's first is given, or else that of the oldest round.
- If nobody joins or leaves, nothing is forbidden and clashes aren't refused, a group has at least half as many rounds as items before a dead end.

### The bye
- Of those who have played as many rounds since their last bye, whoever's was longer ago is next. Totals aren't evened out, so a newcomer sits out once and goes to the back of the queue, and a forced extra bye isn't paid back.
- A spared item is paired from its own place in the ranking, and is only spared in that call. One that isn't ranked is ignored, and one that's given twice counts once. Sparing only decides among those who have never sat out.

### Sides
- With equal leads, the first side goes to whoever has the longer current run of second sides, or else the shorter run of firsts. If the runs are equal too, the higher rank changes sides. Two items that have never been paired take the sides by their pair's position: the higher rank goes first in the first pair, second in the next, and so on.
- A bye or a missed round doesn't interrupt a run, and a pair with an item that has since left still counts toward the other's sides.
- Each side limit is at least 1, and earlier rounds that broke one are accepted. An item that has reached both is due the side that its lead calls for. So its run may grow past the limit, and it isn't listed as having missed out.
- In a pair that clashes, it makes no difference which limit made each of the two due. Those who missed out are listed in the order of their pairs, each with the limit that made it due. Whoever sits out never misses out.
- `:impossible` has one message, which names refused clashes whether or not the limits are on.

### Detours
- A detour counts each item that the higher one went past under the first reason that applies: `:sitting_out`, `:taken` by a higher rank, `:forbidden`, `:met_before`, due the `:same_side`, or else `:needed_elsewhere`.
- It's `:met_before` if meeting it would be back to back, and meeting the chosen partner isn't. If both are back to back or neither is, it has to have been met more often than that partner.
- It's `:same_side` if meeting it would be a refused clash. If clashes are permitted, the chosen pair also has to be no clash, and just as much of a repeat.

### The budget
- A step is a look at one item or one possible pair. The first pass and the checks of the answer take none, so a round that needs no backing up is returned even with a budget of 0.
- The first pass gives the bye to the lowest of those who have waited longest, going past spared items if it can. Then each item takes the nearest partner that's left, with no forbidden pair, repeat or clash. Any other bye, and any repeat or clash, counts as backing up.
