# Notes

## Open questions about the spec
- **Is a second bye worse than a repeat?** If repeats are permitted, a round may have to have one or the other. We take "nobody sits out twice" as the stronger rule, and repeat a pair.
- **What should happen when the work budget runs out?** The call fails, and says so. It never settles for a worse round, so the budget decides whether there's an answer, and never which.
- **How far is "far"?** More than two places, unless the caller chooses another number.
- **May balancing sides change who meets whom?** We say no. Sides are given out after the pairs are made, so two items that are both due the same side may meet.

## Rules that must always hold
1. Everyone in the ranking is in exactly one pair, or has the single bye. Nobody else is in the round.
2. A forbidden pair never meets.
3. Nobody meets an earlier partner, unless the caller permits repeats and the round can't do without them.
4. Nobody sits out twice if the round could be completed with a first-time bye.
5. From the top down, everyone gets the nearest partner that these rules leave them, and the reasons given for a far one are true.
6. In each pair, the first side goes to whoever is owed it more.
7. A round is only called impossible if it is, and backing up stops when the budget is spent.
