// Explains the pairs that are far apart in rank.

import ../pairing { Detour, Reason, SideLimits }
import ./history { History }
import ./lists { lookup }
import ./seating { Choice, Seat, bench }

// Returns a Detour for each pair that's more than `near` places apart, from the top down.
pub fn explain<T: Copy + Owned>(
  choices: [Choice],
  ranking: [T],
  history: History,
  is_forbidden: fn(Size, Size) -> Bool,
  limits: SideLimits?,
  near: Size,
) -> List<Detour<T>> {
  var detours = List<Detour<T>>(), taken_by = List<Seat?>.filled(ranking.size, none)
  for choice in choices {
    Choice { chooser, partner } = choice
    if chooser != bench and partner - chooser > near {
      var passed_over = Map<Reason, Int>()
      for other in chooser + 1..partner {
        taker = lookup(taken_by, other)
        passed_over.increment(reason(choice, other, taker, history, is_forbidden, limits))
      }

      detours.push(Detour {
        higher: lookup(ranking, chooser),
        lower: lookup(ranking, partner),
        distance: partner - chooser,
        passed_over,
      })
    }

    lookup(edit taken_by, partner) = chooser
  }

  detours
}

// Why a chooser went past `other`, who was nearer.
fn reason(
  choice: Choice,
  other: Size,
  taken_by: Seat?,
  history: History,
  is_forbidden: fn(Size, Size) -> Bool,
  limits: SideLimits?,
) -> Reason {
  require choice.chooser != bench

  Choice { chooser, partner } = choice
  if taken_by is some(seat) {
    return if seat == bench { :sitting_out } else { :taken }
  }

  if is_forbidden(chooser, other) { return :forbidden }
  extra_repeat_cost = history.repeat_cost(chooser, other) - history.repeat_cost(chooser, partner)
  if extra_repeat_cost > 0 { return :met_before }
  if history.would_clash(chooser, other, limits) {
    if limits?.clashes == :refused { return :same_side }
    if extra_repeat_cost == 0 and not history.would_clash(chooser, partner, limits) {
      return :same_side
    }
  }

  // The search takes the nearest partner that does no harm to the rest, so this one would have.
  :needed_elsewhere
}
