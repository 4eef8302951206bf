// Counts the work of backing up. A step is a look at one seat or at one possible pair.

pub data Budget { left: Size }
pub data Exhausted {}

// Call this before doing the work, so that no work goes over the budget.
pub fn Budget.spend(edit self, steps: Size) fails Exhausted {
  claim fails == (steps > old @left)
  claim @left == if succeeds { old @left - steps } else { old @left }

  if steps > @left { fail Exhausted {} }
  @left -= steps
}
