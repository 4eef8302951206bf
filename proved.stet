// This file is only here for the proofs, and the package's users can't import it. A generic
// function's claims are proved for the types and closures that it's given, so these give it numbers
// and texts, and a test that can forbid any set of pairs.

import ./pairing { Options, Pair, Pairing, Round, next_round }

pub fn pair_numbers(
  ranking: [Int],
  earlier: [Round<Int>],
  forbidden: Set<Pair<Int>>,
  options: Options,
) -> Pairing<Int> {
  next_round(ranking, earlier, (first, second) => forbidden.has(Pair { first, second }), options)
}

pub fn pair_names(
  ranking: [Text],
  earlier: [Round<Text>],
  forbidden: Set<Pair<Text>>,
  options: Options,
) -> Pairing<Text> {
  next_round(ranking, earlier, (first, second) => forbidden.has(Pair { first, second }), options)
}
