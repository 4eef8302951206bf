// Why the cheaper of two rounds is the better by the first drawback in which they differ.

part of costs

pub proof fn cheaper_is_no_worse(weights: Weights, a: Drawbacks, b: Drawbacks) {
  require a.are_counts() and b.are_counts() and b.are_within(weights.most)
  require weights.weigh(a) <= weights.weigh(b)
  claim a.are_no_worse_than(b)

  // What each has below a weight, starting with the smallest.
  (a4, b4) = (a.spared_byes, b.spared_byes)
  (a3, b3) = (a.clashes * weights.clash + a4, b.clashes * weights.clash + b4)
  (a2, b2) = (a.meetings * weights.meeting + a3, b.meetings * weights.meeting + b3)
  (a1, b1) =
    (a.back_to_back * weights.back_to_back + a2, b.back_to_back * weights.back_to_back + b2)

  // All that b has below a weight comes to less than that weight.
  stays_below_the_next(weights.clash, (b.clashes, b4), weights.most.clashes)
  stays_below_the_next(weights.meeting, (b.meetings, b3), weights.most.meetings)
  stays_below_the_next(weights.back_to_back, (b.back_to_back, b2), weights.most.back_to_back)

  // So each drawback decides, from the worst down, unless the two are equal in it.
  first_digit_decides(weights.earliness, (a.earliness, a1), (b.earliness, b1))
  if a.earliness < b.earliness { return }
  first_digit_decides(weights.back_to_back, (a.back_to_back, a2), (b.back_to_back, b2))
  if a.back_to_back < b.back_to_back { return }
  first_digit_decides(weights.meeting, (a.meetings, a3), (b.meetings, b3))
  if a.meetings < b.meetings { return }
  first_digit_decides(weights.clash, (a.clashes, a4), (b.clashes, b4))
}

// Adding a pair's drawbacks to the others' adds its cost to theirs.
pub proof fn weights_add_up(weights: Weights, a: Drawbacks, b: Drawbacks) {
  claim weights.weigh(a.plus(b)) == weights.weigh(a) + weights.weigh(b)
}

pub spec fn Drawbacks.plus(self, other: Drawbacks) -> Drawbacks {
  Drawbacks {
    earliness: @earliness + other.earliness,
    back_to_back: @back_to_back + other.back_to_back,
    meetings: @meetings + other.meetings,
    clashes: @clashes + other.clashes,
    spared_byes: @spared_byes + other.spared_byes,
  }
}

pub spec fn Drawbacks.are_no_worse_than(self, other: Drawbacks) -> Bool {
  if @earliness != other.earliness { return @earliness < other.earliness }
  if @back_to_back != other.back_to_back { return @back_to_back < other.back_to_back }
  if @meetings != other.meetings { return @meetings < other.meetings }
  if @clashes != other.clashes { return @clashes < other.clashes }
  @spared_byes <= other.spared_byes
}

pub spec fn Drawbacks.are_counts(self) -> Bool {
  @back_to_back >= 0 and @meetings >= 0 and @clashes >= 0 and @spared_byes >= 0
}

pub spec fn Drawbacks.are_within(self, most: Most) -> Bool {
  @back_to_back <= most.back_to_back
    and @meetings <= most.meetings
    and @clashes <= most.clashes
    and @spared_byes <= most.spared_byes
}

// A number of two digits, whose first is at most `most`, is below the next weight up.
proof fn stays_below_the_next(base: Int, digits: (Int, Int), most: Int) {
  require 0 <= digits.0 <= most and 0 <= digits.1 < base
  claim 0 <= digits.0 * base + digits.1 < base * (most + 1)
}

// Numbers of two digits are in the order of their first digits, and then of their second.
proof fn first_digit_decides(base: Int, a: (Int, Int), b: (Int, Int)) {
  require 0 <= a.1 and 0 <= b.1 < base and a.0 * base + a.1 <= b.0 * base + b.1
  claim a.0 < b.0 or (a.0 == b.0 and a.1 <= b.1)
}
