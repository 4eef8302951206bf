// Explains the pairs that are far apart in rank.

import ../pairing { Detour, Reason }
import ./history { History }
import ./lists { lookup }
import ./search { Choice, Seat }

// Returns a Detour for each pair that's more than `near` places apart, from the top down.
pub fn explain<T: Copy + Owned>(
  choices: [Choice],
  ranking: [T],
  history: History,
  is_forbidden: fn(Size, Size) -> Bool,
  near: Size,
) -> List<Detour<T>> {
  var detours = List<Detour<T>>(), taken_by = List<Seat?>.filled(ranking.size, none)
  for choice in choices {
    Choice { chooser, partner } = choice
    if chooser != search.bench and partner - chooser > near {
      var passed_over = Map<Reason, Int>()
      for other in chooser + 1..partner {
        passed_over.increment(reason(choice, other, lookup(taken_by, other), history, is_forbidden))
      }

      detours.push(Detour {
        higher: lookup(ranking, chooser),
        lower: lookup(ranking, partner),
        distance: partner - chooser,
        passed_over,
      })
    }

    lookup(edit taken_by, partner) = chooser
  }

  detours
}

// Why a chooser went past `other`, who was nearer.
fn reason(
  choice: Choice,
  other: Size,
  taken_by: Seat?,
  history: History,
  is_forbidden: fn(Size, Size) -> Bool,
) -> Reason {
  require choice.chooser != search.bench

  Choice { chooser, partner } = choice
  if taken_by is some(seat) {
    return if seat == search.bench { :sitting_out } else { :taken }
  }

  if is_forbidden(chooser, other) { return :forbidden }
  if history.repeat_cost(chooser, other) > history.repeat_cost(chooser, partner) {
    return :met_before
  }

  // The search takes the nearest partner that does no harm to the rest, so this one would have.
  :needed_elsewhere
}
