# Notes

## Open questions about the spec
None.

## Rules that must always hold
1. Everyone in the ranking is in exactly one pair, or has the single bye. Nobody else is in the round.
2. A forbidden pair never meets. Nor do two items that are due the same side, if the caller refuses such clashes.
3. A round has no repeat, unless the caller permits repeats and one is needed to complete the round or to spare someone a bye out of turn.
4. Nobody sits out twice if the round could be completed with a first-time bye, or two rounds running if anyone else could sit out. Later byes go in turn. A bye out of turn is worse than any permitted repeats, even back-to-back ones.
5. Nobody has the same partner two rounds running if an allowed round with as fair a bye has no such pair. Otherwise, as few pairs do as possible. Within that, the pairs have as few earlier meetings as possible.
6. From the top down, everyone gets the nearest partner that all the other rules leave them, and the reasons given for a far one are true.
7. In a pair that doesn't clash, whoever is due a side by the side limits gets it. In any other pair, or if neither is due one, the first side goes to whoever is owed it more.
8. A round is only called impossible if it is, and backing up stops when the budget is spent.
9. The budget decides whether there's an answer, and never which.
10. With clashes refused, an item that has always been within both side limits is still within them after the round. "Always" means after each of its earlier pairs, even where a round lists it in several.
11. With clashes permitted, no allowed round that's as good in its bye, its back-to-back pairs and its earlier meetings has fewer clashes, and a round is only impossible if it would be without limits.
12. The result lists everyone who didn't get the side they were due, and nobody else.
13. A spared item doesn't sit out if someone who isn't spared can, in an allowed round with as fair a bye and no more back-to-back pairs, earlier meetings or clashes. If nobody can, the round is the one that it would be with nobody named.
14. Naming items to be spared never makes a round impossible, and never adds a repeat or a clash.

## Other rules that a user would notice
- A pair is *back to back* if the two met in the last of the earlier rounds, on either side. Only that round counts, even if it's empty or they both missed it. A pair that it lists several times is one back-to-back pair, though each listing is a meeting.
- Several older repeats are better than one back-to-back pair. If one can't be avoided, the round is still returned.
- Older meetings count the same however recent they are. So two members of an old group who have never met may meet every other round until they've caught up.
- Bye totals aren't evened out, and forced extra byes aren't paid back.
- Without side limits, sides don't change who meets whom, and nobody is due one.
- A refused clash is like a forbidden pair, so it may call for a permitted repeat or a bye out of turn. A permitted one never does, but it may move the bye up among those who have waited longest.
- Earlier rounds that broke the side limits are accepted. An item that's due one side by its lead and the other by its run is due the first of those, so its run may grow past the limit. It isn't listed as having missed out.
- In a pair that clashes, one of the two misses out. It makes no difference which limit made each of them due. Whoever sits out never misses out.
- `:impossible` has one message, which names refused clashes whether or not the limits are on.
- With equal leads, the first side goes to whoever has the longer current run of second sides, or else the shorter run of firsts. If the runs are equal too, the higher rank changes sides. Two items that have never been paired take the sides by their pair's position: the higher rank goes first in the first pair, second in the next, and so on.
- A bye or a missed round doesn't interrupt a run of sides.
- A pair with an item that has since left still counts toward the other's sides.
- Sparing an item is never worth someone else's bye out of turn, so once everyone has had one, names change nothing.
- A newcomer has had no byes, so it's due one before anyone who has had one, even in its first round, and even if it's spared.
- An earlier round may have an item in several pairs, or in a pair and as the bye. Each pair counts toward meetings and sides. For the bye, it's one round played, or none if the item also sat out.
- If several reasons apply to an item that was passed over, only the first is counted, in the order that README.md lists them.
- An item that was passed over is `:met_before` if meeting it would be back to back, and meeting the chosen partner isn't. If both are back to back or neither is, it has to have been met more often than that partner.
- Failing that, it's `:same_side` if meeting it would be a refused clash. If clashes are permitted, the chosen pair also has to be no clash, and just as much of a repeat. Otherwise it's `:needed_elsewhere`.
- "Far" is more than two places, unless the caller says otherwise.
- When the budget runs out the call fails, even if some allowed round was found.
- The first pass from the top down costs no budget, so a round that needs no backing up is returned even with a budget of 0. It goes past a partner who would clash, and past a spared item if another is just as due the bye. Giving a bye out of turn, a repeat or a clash counts as backing up. So does coming back to a spared item that it went past, so a call with names may run out of a budget that's enough without them.
- Checking an answer before it's returned costs no budget.
