// In these examples each item is a letter. A round is written as "ab cd e", where a meets b, c
// meets d and e sits out.

fn parse_round(text: Str) -> Round<Char> {
  var round = Round<Char> { pairs: [] }
  for word in text.words() {
    match word.char_list() {
      [bye] => round.bye = bye
      [first, second] => round.pairs.push(Pair { first, second })
      else => panic("a word is one letter or two")
    }
  }

  round
}

// Writes each pair in alphabetical order, whatever its sides.
fn meetings(round: Round<Char>) -> Text {
  var words =
    round.pairs.map(pair => "{min(pair.first, pair.second)}{max(pair.first, pair.second)}")
  if round.bye is some(bye) { words.push("{bye}") }
  words.join(" ")
}

// Rounds are separated by commas.
fn parse_rounds(text: Str) -> List<Round<Char>> { text.split(',').map(round => parse_round(round)) }

fn paired(ranking: Str, earlier: Str = "", forbidden: Str = "") -> Text {
  barred = parse_round(forbidden).pairs
  meetings(next_round(ranking.char_list(), parse_rounds(earlier), (first, second) => {
    barred.has(Pair { first, second })
  }))
}

test "neighbors meet, and the last of an odd number sits out" {
  expect paired("abcdef") == "ab cd ef"
  expect paired("edcba") == "de bc a"
}

test "no items make an empty round, and a single one sits out" {
  expect paired("") == ""
  expect paired("a") == "a"
}

test "a pair is forbidden whichever way round the test names it" {
  expect paired("abcdef", forbidden: each("ab", "ba")) == "ac bd ef"
}

test "a round that needs a forbidden pair is refused" {
  expect paired("ab", forbidden: "ab") fails :impossible
}

test "an item that's listed twice is refused" { expect paired("abcb") fails :listed_twice(3) }

test "earlier partners are passed over, whichever side they took" {
  expect paired("abcd", earlier: each("ab cd", "ba dc")) == "ac bd"
  expect paired("abcd", earlier: "ab cd, ac bd") == "ad bc"
  expect paired("abcd", earlier: "ab cd, ac bd, ad bc") fails :impossible
}

test "the bye moves up from the bottom" {
  expect paired("abc", earlier: "ab c") == "ac b"
  expect paired("abc", earlier: "ab c, ac b") == "bc a"
}

test "items may join, leave and change places between rounds" {
  expect paired("cxdb", earlier: "ab cd e") == "cx bd"
  expect paired("dcxb", earlier: "ab cd e") == "dx bc"
}

test "an earlier round that pairs an item with itself is refused" {
  expect paired("abc", earlier: "ab c, ac bb") fails :paired_with_itself(1)
}
