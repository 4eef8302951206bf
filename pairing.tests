// In these examples each item is a letter. A round is written as "ab cd e", where a meets b, c
// meets d and e sits out.

fn parse_round(text: Str) -> Round<Char> {
  var round = Round<Char> { pairs: [] }
  for word in text.words() {
    match word.char_list() {
      [bye] => round.bye = bye
      [first, second] => round.pairs.push(Pair { first, second })
      else => panic("a word is one letter or two")
    }
  }

  round
}

// Writes each pair in alphabetical order, whatever its sides.
fn meetings(round: Round<Char>) -> Text {
  var words =
    round.pairs.map(pair => "{min(pair.first, pair.second)}{max(pair.first, pair.second)}")
  if round.bye is some(bye) { words.push("{bye}") }
  words.join(" ")
}

fn paired(ranking: Str, forbidden: Str = "") -> Text {
  barred = parse_round(forbidden).pairs
  meetings(next_round(ranking.char_list(), (first, second) => barred.has(Pair { first, second })))
}

test "neighbors meet, and the last of an odd number sits out" {
  expect paired("abcdef") == "ab cd ef"
  expect paired("edcba") == "de bc a"
}

test "no items make an empty round, and a single one sits out" {
  expect paired("") == ""
  expect paired("a") == "a"
}

test "a pair is forbidden whichever way round the test names it" {
  expect paired("abcdef", forbidden: each("ab", "ba")) == "ac bd ef"
}

test "a round that needs a forbidden pair is refused" {
  expect paired("ab", forbidden: "ab") fails :impossible
}

test "an item that's listed twice is refused" { expect paired("abcb") fails :listed_twice(3) }
