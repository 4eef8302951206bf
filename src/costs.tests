test "one of each drawback costs just more than the most of all those below it" {
  weights = Weights(Most { back_to_back: 3, meetings: 10, clashes: 3, spared_byes: 1 })
  spared_bye = weights.of_bye(earliness: 0, is_spared: true)
  clash = weights.of_pair(Meetings {}, clashes: true)
  meeting = weights.of_pair(Meetings { count: 1 }, clashes: false)
  back_to_back =
    weights.of_pair(Meetings { count: 1, is_back_to_back: true }, clashes: false) - meeting

  expect spared_bye == 1 and clash == spared_bye + 1
  expect meeting == 3 * clash + spared_bye + 1
  expect back_to_back == 10 * meeting + 3 * clash + spared_bye + 1
  expect weights.of_bye(earliness: 1, is_spared: false)
    == 3 * back_to_back + 10 * meeting + 3 * clash + spared_bye + 1
}
