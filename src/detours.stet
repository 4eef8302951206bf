// Explains the pairs that are far apart in rank.

import ../pairing { Detour, Reason }
import ./event { Event }
import ./lists { lookup }
import ./seating { Choice, Seat, bench }

// Returns a Detour for each pair that's more than `near` places apart, from the top down.
pub fn explain<T: Key + Copy + Owned>(
  choices: [Choice],
  event: Event<T>,
  is_forbidden: pure fn(T, T) -> Bool,
  near: Size,
) -> List<Detour<T>> {
  ranking = event.ranking
  var detours = List<Detour<T>>(), taken_by = List<Seat?>.filled(ranking.size, none)
  for choice in choices {
    Choice { chooser, partner } = choice
    if chooser != bench and partner - chooser > near {
      var passed_over = Map<Reason, Int>()
      for other in chooser + 1..partner {
        taker = lookup(taken_by, other)
        passed_over.increment(reason(choice, other, taker, event, is_forbidden))
      }

      detours.push(Detour {
        higher: lookup(ranking, chooser),
        lower: lookup(ranking, partner),
        distance: partner - chooser,
        passed_over,
      })
    }

    lookup(edit taken_by, partner) = chooser
  }

  detours
}

// Why a chooser went past `other`, who was nearer.
fn reason<T: Key + Copy + Owned>(
  choice: Choice,
  other: Size,
  taken_by: Seat?,
  event: Event<T>,
  is_forbidden: pure fn(T, T) -> Bool,
) -> Reason {
  require choice.chooser != bench

  Choice { chooser, partner } = choice
  if taken_by is some(seat) {
    return if seat == bench { :sitting_out } else { :taken }
  }

  if event.keeps_apart(chooser, other, is_forbidden) { return :forbidden }

  Event { history, weights, limits, .. } = event
  extra_repeat_cost = weights.of_pair(history.meetings_of(chooser, other), clashes: false)
    - weights.of_pair(history.meetings_of(chooser, partner), clashes: false)
  if extra_repeat_cost > 0 { return :met_before }
  if history.would_clash(chooser, other, limits) {
    if limits?.clashes == :refused { return :same_side }
    if extra_repeat_cost == 0 and not history.would_clash(chooser, partner, limits) {
      return :same_side
    }
  }

  // The search takes the nearest partner that does no harm to the rest, so this one would have.
  :needed_elsewhere
}
