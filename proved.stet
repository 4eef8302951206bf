// This file is only here for the proofs, and the package's users can't import it. A generic
// function's claims are proved for the types and closures that it's given, so these give it numbers
// and texts, and a test that can forbid any set of pairs.

import ./pairing { Options, Pair, Pairing, Round, next_round }

pub fn pair_numbers(
  ranking: [Int],
  earlier: [Round<Int>],
  forbidden: Set<Pair<Int>>,
  options: Options,
  spared: [Int],
) -> Pairing<Int> {
  next_round(
    ranking,
    earlier,
    (first, second) => forbidden.has(Pair { first, second }),
    options,
    spared,
  )
}

pub fn pair_names(
  ranking: [Text],
  earlier: [Round<Text>],
  forbidden: Set<Pair<Text>>,
  options: Options,
  spared: [Text],
) -> Pairing<Text> {
  next_round(
    ranking,
    earlier,
    (first, second) => forbidden.has(Pair { first, second }),
    options,
    spared,
  )
}

// Whoever is spared, the round has as fair a bye, and as many back-to-back pairs, earlier meetings
// and clashes, as it does with nobody spared.
pub proof fn names_do_no_harm(
  ranking: [Int],
  earlier: [Round<Int>],
  forbidden: Set<Pair<Int>>,
  options: Options,
  spared: [Int],
) {
  claim if pair_numbers(ranking, earlier, forbidden, options, []) returns usual {
    if pair_numbers(ranking, earlier, forbidden, options, spared) returns named {
      named.round.ties_with(usual.round, earlier, options.side_limits)
    }
  }

  // And it's never impossible if there's a round with nobody spared.
  claim if pair_numbers(ranking, earlier, forbidden, options, []) returns _ {
    not (pair_numbers(ranking, earlier, forbidden, options, spared) fails :impossible)
  }
}
