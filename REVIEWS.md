# Reviews

## 2027-01-09, after "Spare named items the bye"
**No bug found.**

### What was tried
- 48,000 random events of 0 to 17 items, against a new model of the written rules. They mixed forbidden pairs, repeats, side limits, spared names, items that come and go, and earlier rounds that list an item twice. The pairs, sides, bye, reasons, `missed_out` and `:impossible` all agreed.
- 2,400 events of 19 to 69 items, each again with a random budget and with nobody named. None panicked. A budget never changed an answer, and names only did by moving the bye off a spared item.
- README.md's examples in a new program, odd texts, tuples and optionals as items, and the largest `near`, budget and limits.
- Seasons of up to 100,001 entrants, with late entries, dropouts, large clubs, two groups that must meet each other, and a first side that wins more often. The slowest call took 30 s.

### For the owner to decide
README.md or NOTES.md names each of these gaps, so none is counted as a bug. But each could hurt a user. "A-B" has A on the first side, and semicolons part the earlier rounds.

1. **A spared item can sit out although someone else could,** and the result has no warning of it. This is the open question in NOTES.md. Take the earlier rounds A-B with C out; C-A with B out; B-C with A out, and permit repeats.
   - D and E join, and both are spared. E sits out as it arrives. SPEC.md's rule on second byes calls for that, but it's what the ticket set out to prevent.
   - Nobody joins, and C is spared. C sits out. Everyone has had a bye, so SPEC.md would let A or B take it, and only NOTES.md's "Later byes go in turn" stands against the ticket. In a group that has been round once, naming its members does nothing.
2. **Names can cost a caller the round.** The ticket says that they never make a round impossible, and they don't give `:impossible`, but they can give `:out_of_budget`. Take 20,001 entrants who are mentees and mentors by turns, starting with a mentee. Each must meet one of the other kind. With nobody named, the round takes 7 ms. With all the mentees spared, the answer should be that same round, but the default budget runs out, after 3 s with Int items and 19 s with Texts. Calling again without names gets a round.
3. **Side limits can use up the default budget in events that are only a little unlike the benchmark's.** The call then fails, even with clashes permitted.
   - With the limits of chess, let the first side win one game in five outright, and play the rest as the benchmark does, so that it wins about 60%. Its 100,001 entrants then ran out in round 7, in every season tried. At 55% they got all 11 rounds, as did 10,001 at 60%. At 70%, 10,001 ran out in round 5.
   - With limits of 1 and clashes permitted, let 3% drop out after each round. 1,501 entrants ran out by round 5, in all three seasons tried. For 1,001, a round took up to 6 s, where README.md says "at once" of a field that stays together.
4. **One forced repeat can use up the default budget.** 1,200 entrants met their neighbors last round (1-2, 3-4 and so on), the last may only meet the one above it, and repeats are permitted. The call fails with `:out_of_budget`, and 1,000 get their round. A first round of 1,401 fails too, if the weakest 700 are one club. README.md's examples of running out are 1,400 who need many repeats, and 2,000 with such a club.
