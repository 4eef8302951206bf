// The search never gives the checks a bad round, so they're tried on some here.

fn round(pairs: [(Int, Int)], bye: Int? = none) -> Round<Int> {
  Round { pairs: pairs.map(((first, second)) => Pair { first, second }), bye }
}

test "a round is refused if anyone is missing, doubled or unranked" {
  expect places_everyone(round([(2, 1)], bye: 3), [1, 2, 3])
  expect not places_everyone(round([(2, 1)]), [1, 2, 3])
  expect not places_everyone(round([(2, 1), (3, 3)]), [1, 2, 3])
  expect not places_everyone(round([(2, 1), (3, 4)]), [1, 2, 3])
  expect not places_everyone(round([(2, 1)], bye: 2), [1, 2])
}

test "forbidden pairs and repeats are noticed on either side" {
  pair = each((1, 2), (2, 1))
  expect has_forbidden(round([(3, 4), pair]), (a, b) => a == 1 and b == 2)
  expect has_repeat(round([(3, 4), pair]), [round([(1, 3)]), round([(1, 2)])])
  expect not has_repeat(round([(3, 4), pair]), [round([(1, 3), (2, 4)])])
}
