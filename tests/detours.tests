// Compares the reasons for far pairs with the rules in model/.

import pairing { Detour, Options, Reason, Repeats, next_round }
import random
import ./model/draws { clash_rules, crowd_the_bottom, random_event, spare_some }
import ./model/rules { Candidate, Event }
import ./model/every_round

fn true_reason(event: Event, best: Candidate, higher: Int, lower: Int, other: Int) -> Reason {
  if event.plain_reason(best, higher, lower, other) is some(reason) { return reason }

  // Every round that pairs them, and keeps the bye and the pairs above, has to be a worse one.
  above = best.pairs.filter(((a, _)) => a < higher)
  for candidate in every_round.candidates(event) {
    if candidate.bye == best.bye
        and (above + [(higher, other)]).all(pair => candidate.pairs.has(pair)) {
      expect event.drawbacks(candidate) > event.drawbacks(best)
    }
  }

  :needed_elsewhere
}

test "every far pair is explained, and its reasons are true" {
  repeats = each(Repeats.all)
  clashes = each(clash_rules)
  is_sparing = each(false, true)
  var rng = random.new(2), seen = Set<Reason>()
  for _ in 0..500 {
    var event = random_event(edit rng, 6 + rng.below(4), repeats, clashes)
    if is_sparing { spare_some(edit event, edit rng) }
    best = every_round.best(event) else continue
    expected = best.pairs.filter(((a, b)) => b - a > 2).map(((a, b)) => {
      var passed_over = Map<Reason, Int>()
      for other in a + 1..b { passed_over.increment(true_reason(event, best, a, b, other)) }
      Detour { higher: event.ranking[a], lower: event.ranking[b], distance: b - a, passed_over }
    })

    expect event.actual().detours == expected
    for detour in expected { seen.extend(detour.passed_over.keys()) }
  }

  expect seen == Set.of(Reason.all.filter(reason => reason != :same_side or clashes is not none))
}

test "in a large event, just the pairs that are more than `near` apart are explained" {
  near = each(1, 2, 5, 20)
  var rng = random.new(u64(near)), explained = 0
  for _ in 0..3 {
    var event = random_event(edit rng, 41, :if_needed)
    crowd_the_bottom(edit event, edit rng)

    // The best item has to go a long way down.
    for other in event.ranking[1..25] { event.forbidden.push((event.ranking[0], other)) }
    actual = next_round(
      event.ranking,
      event.earlier,
      (a, b) => { event.forbidden.has((a, b)) },
      Options { repeats: :if_needed, near },
    )

    best = event.as_candidate(actual.round)
    expected = best.pairs.filter(((a, b)) => b - a > near).map(((a, b)) => {
      var passed_over = Map<Reason, Int>()
      for other in a + 1..b {
        passed_over.increment(event.plain_reason(best, a, b, other) else :needed_elsewhere)
      }

      Detour { higher: event.ranking[a], lower: event.ranking[b], distance: b - a, passed_over }
    })

    expect actual.detours == expected
    explained += expected.size
  }

  expect explained > 0
}
