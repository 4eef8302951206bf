# Notes

## Open questions about the spec
- **Is a second bye worse than a repeat?** If repeats are permitted, a round may have to have one or the other. We take "nobody sits out twice" as the stronger rule, and repeat a pair. We do the same to keep later byes in turn.
- **Who sits out once everyone has?** Whoever has played the most rounds since their last bye. The totals aren't evened out, so someone who was forced into extra byes isn't let off later ones. Going by the totals would bench a newcomer until it had caught up.
- **What should happen when the work budget runs out?** The call fails, and says so. It never settles for a worse round, so the budget decides whether there's an answer, and never which. So it can fail after it has found an allowed round, while it looks for nearer partners. The alternative is to return that round, marked as not the best.
- **How far is "far"?** More than two places, unless the caller chooses another number.
- **May balancing sides change who meets whom?** We say no. Sides are given out after the pairs are made, so two items that are both due the same side may meet. In simulated events a lead reached 4, where chess allows 2.
- **Which repeats are best?** Those with the fewest earlier meetings in total, however recent. So if two members of an old group have never met, say because they were forbidden to, they may meet many rounds running until they've caught up. The alternative is to prefer those who met longest ago.

## Rules that must always hold
1. Everyone in the ranking is in exactly one pair, or has the single bye. Nobody else is in the round.
2. A forbidden pair never meets.
3. Nobody meets an earlier partner, unless the caller permits repeats and they're needed to complete the round or to spare someone a bye out of turn.
4. Nobody sits out twice if the round could be completed with a first-time bye, or two rounds running if anyone else could sit out. Later byes go in turn.
5. From the top down, everyone gets the nearest partner that these rules leave them, and the reasons given for a far one are true.
6. In each pair, the first side goes to whoever is owed it more.
7. A round is only called impossible if it is, and backing up stops when the budget is spent.

## Other rules that a user would notice
- With equal leads, the first side goes to whoever has the longer current run of second sides, or else the shorter run of firsts. If the runs are equal too, the higher rank changes sides. Two items that have never been paired take the sides by their pair's position: the higher rank goes first in the first pair, second in the next, and so on.
- A bye or a missed round doesn't interrupt a run of sides.
- A pair with an item that has since left still counts toward the other's sides.
- A newcomer has had no byes, so it's due one before anyone who has had one, even in its first round.
- An earlier round may have an item in several pairs, or in a pair and as the bye. Each pair counts toward meetings and sides. For the bye, it's one round played, or none if the item also sat out.
- If several reasons apply to an item that was passed over, only the first is counted, in the order that README.md lists them.
- `:met_before` is only given for an item that was met more often than the partner that was chosen.
- The first pass from the top down costs no budget, so a round that needs no backing up is returned even with a budget of 0. Giving a bye out of turn or a repeat counts as backing up.
- Checking an answer before it's returned costs no budget.
