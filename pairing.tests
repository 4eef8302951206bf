// In these examples each item is a letter. A round is written as "ab dc e", where a meets b, d
// meets c and e sits out. The first letter of a pair has the first side, and commas part rounds.

fn parse_round(text: Str) -> Round<Char> {
  var round = Round<Char> { pairs: [] }
  for word in text.words() {
    match word.char_list() {
      [bye] => round.bye = bye
      [first, second] => round.pairs.push(Pair { first, second })
      else => panic("a word is one letter or two")
    }
  }

  round
}

fn write_round(round: Round<Char>) -> Text {
  var words = round.pairs.map(pair => "{pair.first}{pair.second}")
  if round.bye is some(bye) { words.push("{bye}") }
  words.join(" ")
}

fn pairing_of(
  ranking: Str,
  earlier: Str,
  forbidden: Str,
  options: Options,
  spared: Str,
) -> Pairing<Char> {
  rounds = earlier.split(',').map(round => parse_round(round))
  barred = parse_round(forbidden).pairs
  next_round(ranking.char_list(), rounds, (first, second) => {
    barred.has(Pair { first, second })
  }, options, spared.char_list())
}

// Writes the next round, and then each item that missed out on its side.
fn paired(
  ranking: Str,
  earlier: Str = "",
  forbidden: Str = "",
  options: Options = Options {},
  spared: Str = "",
) -> Text {
  next = pairing_of(ranking, earlier, forbidden, options, spared)
  var text = write_round(next.round)
  for miss in next.missed_out { text.add(", {miss.item} missed by {miss.limit.name}") }
  text
}

// Writes each of the next round's detours, with its distance and its reasons.
fn explained(
  ranking: Str,
  earlier: Str = "",
  forbidden: Str = "",
  options: Options = Options {},
  spared: Str = "",
) -> List<Text> {
  pairing_of(ranking, earlier, forbidden, options, spared).detours.map(detour => {
    "{detour.higher}{detour.lower} {detour.distance}: {detour.why()}"
  })
}

const repeating = Options { repeats: :if_needed }
const no_budget = Options { work_budget: 0 }

fn limited(clashes: Clashes, lead: Times = 2, run: Times = 2) -> Options {
  Options { side_limits: SideLimits { lead, run, clashes } }
}

// Everyone has met once, and a and b did so last.
const one_lap = "ad cb, ca bd, ab dc"

// a and b have each gone first twice, against items that have left.
const two_firsts = "ax by, ay bx"

// The ranking, forbidden pairs and faulty input.

test "neighbors meet, and the last of an odd number sits out" {
  expect paired("abcdef") == "ab dc ef"
  expect paired("edcba") == "ed bc a"
}

test "the options' defaults are those in README.md" {
  expect Options {} == Options { repeats: :refused, near: 2, work_budget: 1_000_000_000 }
  expect Options {}.side_limits is none
  expect SideLimits { clashes: :refused } == SideLimits { lead: 2, run: 2, clashes: :refused }
}

test "no items make an empty round, and a single one sits out" {
  expect paired("") == ""
  expect paired("a") == "a"
}

test "items may join, leave and change places between rounds" {
  expect paired("cxdb", earlier: "ab cd e") == "xc db"
  expect paired("dcxb", earlier: "ab cd e") == "dx bc"
}

test "a pair is forbidden whichever way round the test names it" {
  expect paired("abcdef", forbidden: each("ab", "ba")) == "ac db ef"
}

test "a round that needs a forbidden pair is refused" {
  expect paired("ab", forbidden: "ab") fails :impossible
}

test "an item that's listed twice is refused" { expect paired("abcb") fails :listed_twice(3) }

test "an earlier round that pairs an item with itself is refused" {
  expect paired("abc", earlier: "ab c, ac bb") fails :paired_with_itself(1)
}

test "of two faults, the ranking's is given, or else the earlier one" {
  expect (paired("aba", earlier: "cc") catch e { "{e}" })
    == "the item at index 2 of the ranking is listed twice"
  expect (paired("ab", earlier: "ab, xx, yy") catch e { "{e}" })
    == "the earlier round at index 1 pairs an item with itself"
}

// Backing up, and its budget.

test "it backs up when the last two can't meet, and no further than it has to" {
  expect paired("abcdef", earlier: "ef") == "ab ce fd"
  expect paired("abcdef", forbidden: "bf cf df ef") == "af cb de"
}

// Plain backtracking would try every pairing of the top half before it gave up on the first pair.
test "a club that fills the bottom half is spread over the top half" {
  ranking = List.filled_by(200, rank => rank)
  round = next_round(ranking, [], (a, b) => a >= 100 and b >= 100).round
  expect round.pairs.all(pair => (pair.first - pair.second).abs() == 100)
  expect next_round(ranking, [], (a, b) => a >= 99 and b >= 99) fails :impossible
}

test "only backing up uses the budget" {
  expect paired("abcdef", earlier: "ab", options: no_budget) == "ca bd ef"
  expect paired("abcdef", earlier: "ef", options: no_budget) fails :out_of_budget
}

test "the whole budget can be spent, and no more" {
  // It takes six steps to find that the two items can't be paired.
  expect paired("ab", forbidden: "ab", options: Options { work_budget: 6 }) fails :impossible
  expect paired("ab", forbidden: "ab", options: Options { work_budget: 5 }) fails :out_of_budget
}

test "a budget decides whether there's an answer, and never which" {
  var answers = List<Text>()
  for work_budget in 0..1000 {
    answers.push(paired("abcdefg", "ef", "bf cf df", Options { work_budget }) catch e { "{e}" })
  }

  answers.dedup()
  expect answers == ["the search for a pairing needs a larger work_budget", "fa cb de g"]
}

// Repeats.

test "earlier partners are passed over, whichever side they took" {
  expect paired("abcd", earlier: "ab cd") == "ca bd"
  expect paired("abcd", earlier: "ba dc") == "ac db"
  expect paired("abcd", earlier: "ab cd, ac bd") == "da cb"
  expect paired("abcd", earlier: "ab cd, ac bd, ad bc") fails :impossible
}

test "permitted repeats are still avoided" {
  expect paired("abcd", earlier: "ab cd, ac bd", options: repeating) == "da cb"
}

test "one item that has met everyone causes just one repeat" {
  expect paired("abcdef", earlier: "ab, ac, ad, ae, af, ef", options: repeating) == "ba ce fd"
}

test "permitting repeats doesn't permit forbidden pairs" {
  expect paired("abcd", "ab cd, ac bd", forbidden: "ad", options: repeating) == "ba dc"
  expect paired("abcd", forbidden: "ab ac ad", options: repeating) fails :impossible
}

test "it backs up past any number of pairs to avoid a repeat" {
  // The last item has met everyone but the first.
  size = each(4, 10, 12, 20, 100)
  ranking = List.filled_by(size, rank => rank)
  earlier = ranking[1..size - 1].map(first => Round { pairs: [Pair { first, second: size - 1 }] })
  round = next_round(ranking, earlier, (_, _) => false, repeating).round
  expect round.pairs[0] == Pair { first: size - 1, second: 0 }
}

test "a group in which everyone has met goes round again" {
  ranking = "abcd".char_list()
  var rounds = List<Round<Char>>()
  for _ in 0..6 {
    rounds.push(next_round(ranking, rounds, (_, _) => false, repeating).round)
  }

  expect rounds.map(write_round).join(", ") == "ab dc, ca bd, ad cb, ba dc, ac db, ad cb"
}

test "100 items that have all met go round again on a hundredth of the default budget" {
  ranking = List.filled_by(100, rank => rank)
  var earlier = ranking.map(first => {
    Round { pairs: ranking[..first].map(second => Pair { first, second }) }
  })

  // One round into the second lap, each item has met the one 50 places away twice.
  earlier.push(Round { pairs: ranking[..50].map(first => Pair { first, second: first + 50 }) })
  options = Options { repeats: :if_needed, work_budget: 10_000_000 }
  round = next_round(ranking, earlier, (_, _) => false, options).round
  expect round.pairs.all(pair => (pair.first - pair.second).abs() == 1)
}

test "a round is chosen with no thought for the next, and repeats get past a dead end" {
  // Each has two others left to meet, but they make two groups of three.
  earlier = "ab dc ef, ca be fd, ec af db"
  expect paired("abcdef", earlier) fails :impossible
  expect paired("abcdef", earlier, options: repeating) == "ba cf ed"
}

// Back-to-back pairs.

test "of equal repeats, those that aren't back to back are made" {
  expect paired("abcd", one_lap, options: repeating) == "ca bd"
}

test "only the last round makes a pair back to back, even if it's empty or they missed it" {
  expect paired("abcd", one_lap + each(",", ", xy", ", xy z"), options: repeating) == "ba dc"
}

test "repeats that are refused aren't made, even if they wouldn't be back to back" {
  expect paired("abcd", one_lap) fails :impossible
}

test "any number of older repeats is better than one back-to-back pair" {
  expect paired("abcd", "ac db, ab", forbidden: "ad", options: repeating) == "ca bd"

  older = "ac db, ".repeat(each(2, 1000))
  expect paired("abcd", older + each("ab", "ba"), forbidden: "ad", options: repeating) == "ca bd"
}

test "back-to-back pairs that can't be avoided are made" {
  expect paired("abcd", "ab cd", forbidden: "ac ad", options: repeating) == "ba dc"
}

test "a pair that the last round lists several times is one back-to-back pair" {
  expect paired("abcd", "ab ba ab ac bd", forbidden: "ad", options: repeating) == "ba cd"
}

// Sides.

test "in a first round, the higher rank goes first in every other pair" {
  expect paired("abcdef") == "ab dc ef"
  expect paired("abcdefg") == "ab dc ef g"
  expect paired("abcdefghijklmnopqrstuvwxyz") == "ab dc ef hg ij lk mn po qr ts uv xw yz"
}

test "the first side goes to the one with the smaller lead, even against partners who left" {
  expect paired("ab", earlier: "ax xb") == "ba"
  expect paired("ab", earlier: "xa bx") == "ab"
  expect paired("ab", earlier: "ax xb, ax bx, ax xb, xa bx") == "ba"
}

test "with equal leads, the latest sides decide, and a bye doesn't interrupt them" {
  expect paired("ab", earlier: "xa bx, ax xb, a") == "ba"
  expect paired("ab", earlier: "xa bx, ax xb, xa xb") == "ba"
}

test "with equal records, the higher rank changes sides" {
  expect paired("ab", earlier: "ax bx") == "ba"
  expect paired("ab", earlier: "xa xb") == "ab"
}

// Limits on sides.

test "whoever is due a side gets it, even if the smaller lead then goes second" {
  earlier = "xa, xa, ax, ax by"
  expect paired("ab", earlier, options: limited(each(Clashes.all))) == "ba"
  expect paired("ba", earlier, options: limited(each(Clashes.all))) == "ba"
  expect paired("ab", earlier, options: limited(each(Clashes.all), run: 3)) == "ab"
  expect paired("ab", earlier) == "ab"
}

test "an item's lead makes it due a side, whatever its run" {
  expect paired("ab", "ax, ax, ax, ax, xa yb, xa yb", options: limited(each(Clashes.all))) == "ba"
  expect paired("ab", "xa, xa, xa, xa, ax by, ax by", options: limited(each(Clashes.all))) == "ab"
}

test "if both are due the same side, one misses out, by the limit that made it due" {
  expect paired("ab", two_firsts, options: limited(:if_needed)) == "ba, b missed by lead"
  expect paired("ab", two_firsts, options: limited(:if_needed, lead: 3)) == "ba, b missed by run"
  expect paired("ab", two_firsts, options: limited(:if_needed, lead: 3, run: 3)) == "ba"
  expect paired("ab", two_firsts) == "ba"
}

test "in a clash, it makes no difference which limit made each of the two due" {
  // a is due the second side by its run, and b by its lead.
  expect paired(each("ab", "ba"), "xa, ax by, ax by", options: limited(:if_needed))
    == "ab, a missed by run"
}

test "those who missed out are listed in the order of their pairs" {
  expect paired("abcd", "ac bd, ad bc", options: limited(:if_needed))
    == "ba cd, b missed by lead, d missed by lead"
}

test "a bye or a missed round doesn't end the run that makes an item due a side" {
  expect paired("ab", "xa, xa, ax, a, xy, ax by, a", options: limited(each(Clashes.all))) == "ba"
}

test "the first pass goes past a partner who would clash, at no cost" {
  options = Options { ..limited(each(Clashes.all)), work_budget: 0 }
  expect paired("abcd", two_firsts, options: options) == "ca db"
  expect paired("abcd", two_firsts) == "ba dc"
}

test "making a clash counts as backing up" {
  options = Options { ..limited(:if_needed), work_budget: 0 }
  expect paired("ab", two_firsts, options: options) fails :out_of_budget
}

test "a round that needs a refused clash is impossible, and the message says so" {
  expect paired("ab", two_firsts, options: limited(:refused)) fails :impossible
  expect "{Problem.impossible}"
    == "every way to pair the items has a forbidden pair, or a refused repeat or clash"
}

test "a permitted repeat is made only to avoid a clash that's refused" {
  earlier = "ac bd, ad bc"
  expect paired("abcd", earlier, options: Options { ..limited(:if_needed), repeats: :if_needed })
    == "ba cd, b missed by lead, d missed by lead"
  expect paired("abcd", earlier, options: limited(:refused)) fails :impossible
  expect paired("abcd", earlier, options: Options { ..limited(:refused), repeats: :if_needed })
    == "ca db"
}

test "one earlier meeting outweighs a clash in every pair" {
  // The items stand in a ring, and may only meet their neighbors. 0 and 1 are due the first
  // side, 2 and 3 the second, and so on. Pairing them the other way has no clash, but one repeat.
  size = each(4, 8, 40)
  ranking = List.filled_by(size, rank => rank)
  var pairs = ranking.map(item => {
    if item % 4 < 2 { Pair { first: -1, second: item } } else { Pair { first: item, second: -1 } }
  })

  pairs.push(Pair { first: 2, second: 1 })
  options = Options { ..limited(:if_needed, lead: 1), repeats: :if_needed }
  next = next_round(ranking, [Round { pairs }, Round { pairs: [] }], (a, b) => {
    (a + 1) % size != b and (b + 1) % size != a
  }, options)

  expect next.round.pairs.all(pair => pair.first / 2 == pair.second / 2)
  expect next.missed_out.size == size / 2
}

// The bye.

test "the bye moves up from the bottom" {
  expect paired("abc", earlier: "ab c") == "ca b"
  expect paired("abc", earlier: "ab c, ac b") == "bc a"
}

test "the bye moves up if the others can't be paired without the last" {
  expect paired("abc", forbidden: "ab") == "ac b"
  expect paired("abcde", forbidden: "ab ac ad ae") == "bc ed a"
}

test "a second bye is only given when no first one completes the round" {
  expect paired("abc", earlier: "c", forbidden: "ac") == "bc a"
  expect paired("abc", earlier: "c", forbidden: "ac bc") == "ab c"
}

test "once everyone has sat out, the bye goes round again" {
  expect paired("abc", earlier: "c, b, a") == "ab c"
  expect paired("abc", earlier: "c, b, a, c") == "ac b"
}

test "the wait for a bye counts the rounds that were played, and not the pairs" {
  expect paired("abc", earlier: "a, b, c, ax ay az bw, by") == "ca b"
}

test "a round in which an item sat out doesn't count as played, even if it's also in a pair" {
  expect paired("abc", earlier: "a, bx b, c") == "cb a"
}

test "a bye costs no budget, however often everyone has sat out" {
  earlier = "a, b, c, ".repeat(each(1, 2, 100))
  expect paired("abc", earlier, options: no_budget) == "bc a"
  expect paired("abc", earlier + "a", options: no_budget) == "ac b"
}

// Plays a round for each of these rankings, which are separated by spaces, and lists the byes.
fn byes_in(rankings: Str) -> Text {
  var rounds = List<Round<Char>>()
  for ranking in rankings.words() {
    rounds.push(next_round(ranking.char_list(), rounds, (_, _) => false, repeating).round)
  }

  rounds.filter_map(round => round.bye).map(item => "{item}").join("")
}

test "a newcomer to an old group sits out once, and then waits for its turn" {
  expect byes_in("abc ".repeat(30) + "xab ".repeat(7)) == "cba".repeat(10) + "xbaxbax"
}

test "a visitor who sat out last time gets to play" {
  expect byes_in(("abc ".repeat(9) + "xab ").repeat(2)).count("x") == 1
}

test "repeats are made to spare someone a second bye, if they're permitted" {
  expect paired("abc", "ac, bc, ac, bc, c", options: repeating) == "ca b"
  expect paired("abc", "ac, bc, ac, bc, c") == "ba c"
}

test "a first bye is given however often the other two have met" {
  earlier = "ac bc, ".repeat(each(1, 19, 20, 21, 300, 70_000)) + "c"
  expect paired("abc", earlier, options: repeating) == "ca b"
}

test "nobody sits out before their turn to avoid back-to-back pairs" {
  earlier = "bc a, ca b, ab c, cb"
  expect paired("abc", earlier, options: repeating) == "bc a"

  // a has waited only a little longer than b, and without a, every pair has to be back to back.
  expect paired("abcdefg", "a, b, c, d, e, f, g, ax bc de fg", "bd be bf bg df dg", repeating)
    == "cb ed gf a"
}

test "among those who are due the bye, it moves up to avoid a back-to-back pair" {
  earlier = "bc da, ca eb, ae db, ec, ab dc"
  expect paired("abcde", earlier, options: repeating) == "ca ed b"
}

test "among those who are due the bye, it moves up to avoid a clash" {
  expect paired("abc", two_firsts, options: limited(each(Clashes.all))) == "ca b"
  expect paired("abc", two_firsts) == "ba c"
}

test "someone sits out before their turn only to avoid a clash that's refused" {
  earlier = "ax b, bx a, ay bx"
  expect paired("abc", earlier, options: limited(:if_needed)) == "ba c, b missed by lead"
  expect paired("abc", earlier, options: limited(:refused)) == "ca b"
}

// Sparing an item the bye.

test "the bye goes past a spared item at no cost, and the item is paired from its own place" {
  expect paired("abcde", options: each(Options {}, no_budget), spared: "e") == "ab ec d"
  expect paired("abcde") == "ab dc e"
  expect explained("abcde", options: Options { near: 1 }, spared: "e") == ["ce 2: 1 sitting out"]
}

test "a spared item that's given twice counts once, and one that isn't ranked is ignored" {
  expect paired("abcde", options: each(Options {}, no_budget), spared: "deex") == "ab ed c"
}

test "sparing changes nothing, and costs nothing, if no other bye would do better" {
  options = each(Options {}, no_budget)
  expect paired("abcde", options: options, spared: each("a", "abcde", "x")) == "ab dc e"
  expect paired("abcd", options: options, spared: "d") == "ab dc"
  expect paired("a", options: options, spared: "a") == "a"
  expect paired("", options: options, spared: "a") == ""
}

test "the bye goes to the lowest of the others who are due it" {
  expect paired("abcde", "ab dc e", spared: "d") == "da be c"
  expect paired("abcde", "ab dc e") == "ca be d"
}

test "the bye moves further up to spare an item, and comes back if nobody else can sit out" {
  expect paired("abc", forbidden: "ca", spared: "c") == "bc a"
  expect paired("abc", forbidden: "ca cb", spared: "c") == "ab c"
  expect paired("abc", forbidden: "ca cb", options: no_budget, spared: "c") fails :out_of_budget
}

test "sparing an item isn't worth a repeat" {
  expect paired("abc", "ac, bc", options: repeating, spared: "c") == "ba c"
  expect paired("abc", "ac, bc, xy", options: repeating, spared: "c") == "ba c"
}

test "sparing an item isn't worth a back-to-back pair, even with fewer meetings" {
  expect paired("abc", "ab, ba, ac bc", options: repeating, spared: "c") == "ab c"
}

test "sparing an item isn't worth a clash" {
  earlier = "bx cy, by cx"
  expect paired("abc", earlier, "ac", limited(:if_needed), spared: "c") == "ab c"
  expect paired("abc", earlier, "ac", spared: "c") == "cb a"
}

test "an item is spared if that makes the repeats no worse" {
  expect paired("abc", "ab, ac, bc, xy", options: repeating, spared: "c") == "ca b"
}

test "nobody sits out twice to spare an item its first bye" {
  expect paired("abc", "a, b", options: each(Options {}, no_budget), spared: "c") == "ab c"
  expect paired("abc", "b", forbidden: "bc", spared: "c") == "ab c"
}

test "in a group that has all sat out, a newcomer is only spared if another can take the bye" {
  earlier = "ab c, ca b, bc a"
  expect paired("abcde", earlier, options: repeating, spared: "de") == "ab cd e"
  expect paired("abcde", earlier, options: repeating, spared: "e") == "ab ce d"
}

test "nobody sits out before their turn to spare an item a later bye" {
  expect paired("abc", "c, b, a", options: each(Options {}, no_budget), spared: "c") == "ab c"
}

test "a spared item is as due the bye in the next round as it was" {
  expect paired("abcde", spared: "e") == "ab ec d"
  expect paired("abcde", "ab ec d") == "ca bd e"
}

// The reasons for far pairs.

test "only pairs that are more than `near` places apart are explained" {
  expect explained("abcd", earlier: "ab") == []
  expect explained("abcd", earlier: "ab", options: Options { near: 1 })
    == ["ac 2: 1 met before", "bd 2: 1 taken by a higher rank"]
}

test "a detour counts the reasons for everyone that it passes" {
  expect explained("abcdefg", earlier: "ab, ac, e, f, g", forbidden: "ea")
    == ["af 5: 2 met before, 1 sitting out, 1 forbidden"]
}

test "a detour that was made for the sake of the rest says so" {
  expect explained("abcd", forbidden: "bd cd") == ["ad 3: 2 needed to pair the rest"]
}

test "an earlier meeting isn't given as the reason when the partner is as much of a repeat" {
  expect explained("abcd", "ab, ac, ac, ad, xy", forbidden: "cd", options: repeating)
    == ["ad 3: 1 needed to pair the rest, 1 met before"]
}

const repeating_near = Options { repeats: :if_needed, near: 1 }

test "last round's partner is passed over as met before, however often the chosen one was met" {
  expected: List<Text> = ["ac 2: 1 met before", "bd 2: 1 taken by a higher rank"]
  expect explained("abcd", one_lap, options: repeating_near) == expected
  expect explained("abcd", "ac, ac, ab", forbidden: "ad", options: repeating_near) == expected
}

test "if the chosen partner is back to back, an older one was needed elsewhere" {
  expect explained("abcd", "ab, ab, ac", forbidden: "ad cd", options: repeating_near)[0]
    == "ac 2: 1 needed to pair the rest"
}

test "if both are back to back, the one that was met more often is met before" {
  expect explained("abcd", "ab, ab ac", forbidden: "ad", options: repeating_near)[0]
    == "ac 2: 1 met before"
  expect explained("abcd", "ab ac", forbidden: "ad cd", options: repeating_near)[0]
    == "ac 2: 1 needed to pair the rest"
}

fn limited_near(clashes: Clashes, repeats: Repeats = :refused) -> Options {
  Options { ..limited(clashes), repeats, near: 1 }
}

test "an item that would clash is passed over as due the same side" {
  expect explained("abcd", two_firsts, options: limited_near(each(Clashes.all)))
    == ["ac 2: 1 due the same side", "bd 2: 1 taken by a higher rank"]
}

test "an item that would clash and was met before is passed over as met before" {
  expect explained("abcd", "ab, bx, ax, bx", options: limited_near(each(Clashes.all)))[0]
    == "ac 2: 1 met before"
}

test "a permitted clash isn't the reason if the chosen partner is a worse repeat" {
  (earlier, forbidden) = ("ac bx, ax by", "da dc")
  expect paired("abcd", earlier, forbidden, limited_near(each(Clashes.all), :if_needed)) == "ca db"
  expect explained("abcd", earlier, forbidden, limited_near(:refused, :if_needed))[0]
    == "ac 2: 1 due the same side"
  expect explained("abcd", earlier, forbidden, limited_near(:if_needed, :if_needed))[0]
    == "ac 2: 1 needed to pair the rest"
}

test "a permitted clash isn't the reason if the chosen partner clashes too" {
  expect explained("abcd", "ax bx cx, ax bx cx", "da dc", limited_near(:if_needed))[0]
    == "ac 2: 1 needed to pair the rest"
}

test "one first pass goes past a clash, a repeat, a forbidden pair and spared items" {
  (earlier, options) = ("ax by, ay bx, ac", Options { ..limited(:if_needed), work_budget: 0 })
  expect paired("abcdefg", earlier, "ad", options, "fg") == "fa cb dg e"
  expect explained("abcdefg", earlier, "ad", options, "fg") == [
    "af 5: 1 due the same side, 1 met before, 1 forbidden, 1 sitting out",
    "dg 3: 1 sitting out, 1 taken by a higher rank",
  ]
}
