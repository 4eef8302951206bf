# Reviews

## 2027-01-09, after "Spare named items the bye"
**No bug found.**

### What was tried
- 48,000 random events of 0 to 17 items, against a new model of the written rules. They mixed forbidden pairs, repeats, side limits, spared names, items that come and go, and earlier rounds that list an item twice. The pairs, sides, bye, reasons, `missed_out` and `:impossible` all agreed.
- 2,400 events of 19 to 69 items, each again with a random budget and with nobody named. None panicked. A budget never changed an answer, and names only did by moving the bye off a spared item.
- README.md's examples in a new program, odd texts, tuples and optionals as items, and the largest `near`, budget and limits.
- Seasons of up to 100,001 entrants, with late entries, dropouts, large clubs, two groups that must meet each other, and a first side that wins more often. The slowest call took 30 s.

### For the owner to decide
README.md or NOTES.md names each of these gaps, so none is counted as a bug. But each could hurt a user. "A-B" has A on the first side, and semicolons part the earlier rounds.

1. **A spared item can sit out although someone else could,** and the result has no warning of it. This is the open question in NOTES.md. Take the earlier rounds A-B with C out; C-A with B out; B-C with A out, and permit repeats.
   - D and E join, and both are spared. E sits out as it arrives. SPEC.md's rule on second byes calls for that, but it's what the ticket set out to prevent.
   - Nobody joins, and C is spared. C sits out. Everyone has had a bye, so SPEC.md would let A or B take it, and only NOTES.md's "Later byes go in turn" stands against the ticket. In a group that has been round once, naming its members does nothing.
2. **Names can cost a caller the round.** The ticket says that they never make a round impossible, and they don't give `:impossible`, but they can give `:out_of_budget`. Take 20,001 entrants who are mentees and mentors by turns, starting with a mentee. Each must meet one of the other kind. With nobody named, the round takes 7 ms. With all the mentees spared, the answer should be that same round, but the default budget runs out, after 3 s with Int items and 19 s with Texts. Calling again without names gets a round.
3. **Side limits can use up the default budget in events that are only a little unlike the benchmark's.** The call then fails, even with clashes permitted.
   - With the limits of chess, let the first side win one game in five outright, and play the rest as the benchmark does, so that it wins about 60%. Its 100,001 entrants then ran out in round 7, in every season tried. At 55% they got all 11 rounds, as did 10,001 at 60%. At 70%, 10,001 ran out in round 5.
   - With limits of 1 and clashes permitted, let 3% drop out after each round. 1,501 entrants ran out by round 5, in all three seasons tried. For 1,001, a round took up to 6 s, where README.md says "at once" of a field that stays together.
4. **One forced repeat can use up the default budget.** 1,200 entrants met their neighbors last round (1-2, 3-4 and so on), the last may only meet the one above it, and repeats are permitted. The call fails with `:out_of_budget`, and 1,000 get their round. A first round of 1,401 fails too, if the weakest 700 are one club. README.md's examples of running out are 1,400 who need many repeats, and 2,000 with such a club.

## 2027-01-09, a second look
**No bug found.**

### What was tried
- 10,460 rounds of about 30 to 300 items, in which only items close in rank may meet, so that a new model could still find the exact answer. They mixed repeats, side limits, spared names and absences, and 532 came after 1,000 or 20,000 earlier rounds. The pairs, sides, bye, reasons, `missed_out` and `:impossible` all agreed. That takes the test of rules 6 and 7 well past 18 items.
- Those calls went through a wrapper built for Python. A JavaScript build gave the same answers to a sample of 355.
- A program that adds the package, says `must only panic explicitly`, and keeps its rounds and options as JSON between calls. It releases and runs. `stet prove deps` passes too.
- Round robins of up to 501, two laps of up to 401 partners, mentors with one mentee too many or too few, sections, regions, time zones, and imported histories of up to 5 million pairs. None panicked.

### For the owner to decide
None of these breaks a rule, and README.md warns in general terms of the first four. But each could hurt a user. Ranks count from 1, and the options are the defaults unless it says otherwise.

1. **One entrant can cost a large event its round, with no names or limits.** Take a first round of 20,000, in which rank 3 may only meet rank 1 or 2, and nothing else is forbidden. The answer is 1 with 3, 2 with 4, and the rest with their neighbors, so just one pair has to be undone. The call fails with `:out_of_budget`, and 15,000 get their round. It needn't be near the top: 100,000 fail if rank 80,003 may only meet the two above it.
   - If the last of 20,000 may meet nobody, the call fails with `:out_of_budget`, which tells the caller to raise the budget, although no round exists. If it's the first, the call says `:impossible` in 4 ms.
2. **A test for forbidden pairs like the demo's makes a call take minutes.** Use e-mail addresses as items, and look up both clubs in a Map, as demo/main.stet does. A first round of 100,000 with the strongest half in one club took 3.5 minutes, and no budget limits that. With Ints and a comparison it took 25 s on this machine, where README.md says ten. An `:impossible` for 20,000, of whom 60% are one club, took 48 s.
3. **Repeats can run out of budget well below README.md's 1,400.**
   - 801 partners keep their ranks, may only meet within five places, and permit repeats. They run out in round 23, and 1,001 do in round 9. 701 got all 40 rounds that were tried.
   - README.md's "about the cube of its size" depends on the history. Let each pair have met 1 + (r - 1) / 4 times, rounded down, where r is the larger of its ranks, and none in the last round. 40, 80 and 160 items need about 260,000, 3.3 million and 48 million steps, which is nearer the fourth power, and 400 run out. That history is made up: five others took under a second for 300 items, where it took ten.
4. **Three equal clubs can use up the budget in a first round.** 2,100 entrants are ranked club by club, and may not meet their own club. The call fails with `:out_of_budget`, and 1,800 get their round.
5. **A small event can be led into a dead end,** and no page says so. A round is chosen with no thought for the next. Six players were given A-B, D-C, E-F; C-A, B-E, F-D; E-C, A-F, D-B, from the rankings ABCDEF, ACEBDF and CEAFBD. Their fourth round is rightly `:impossible`, although each has two players left to meet, and other pairs would have lasted five rounds. With the benchmark's way of picking winners, that ended about 2% of events of 6 players in round 4, 4% of 8 in round 6, and 15% of 10 in round 8. Permitting repeats gets a round.
