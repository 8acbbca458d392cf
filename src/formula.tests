const terms = Terms { weight: 0.2, ballast: 3_000_000 }
const full_weight = Terms { weight: 1, ballast: 0 }

test "a mod worked by hand" {
  actual = Losses.of_parts(2_300_000, 4_150_000)
  expected = Losses.of_parts(1_500_000, 3_500_000)
  expect modification(actual, expected, terms) == Modification {
    weighted_excess: 3_630_000,
    numerator: 8_930_000,
    denominator: 8_000_000,
    before_maximum: 112,
    hundredths: 112,
  }

  expect modification(Losses.zero(), expected, terms).hundredths == 73  // It's exactly 0.725.
  expect modification(expected, expected, terms).hundredths == 100
}

test "a half rounds up, and anything less rounds down" {
  expected = Losses.of_parts(100_000, 0)
  expect modification(Losses.of_parts(100_499, 0), expected, full_weight).hundredths == 100
  expect modification(Losses.of_parts(100_500, 0), expected, full_weight).hundredths == 101
  expect weigh(1, 0, 0.4999) == 0
  expect weigh(1, 0, 0.5) == 1
  expect weigh(1, 1, 0.5) == 1
}

test "a share is rounded to a cent, with a half going up" {
  expect share_of(123_455, 0.3) == 37_037
  expect share_of(123_454, 0.3) == 37_036
  expect share_of(4_999, 0.0001) == 0
  expect share_of(5_000, 0.0001) == 1

  most = Int.max_value()
  expect share_of(most, 0) == 0
  expect share_of(most, 0.5) == most / 2 + 1
  expect share_of(most, 1) == most
}

test "the maximum applies to the rounded mod" {
  (actual, before_maximum, hundredths) =
    each((139_499, 139, 139), (140_499, 140, 140), (140_500, 141, 140))
  capped = Terms { ..full_weight, max_mod: 1.4 }
  mod = modification(Losses.of_parts(actual, 0), Losses.of_parts(100_000, 0), capped)
  expect mod.before_maximum == before_maximum and mod.hundredths == hundredths
}

test "the largest amounts don't overflow" {
  most = Int.max_value()
  largest = Losses.of_parts(0, most)
  expect modification(largest, Losses.of_parts(1, 0), full_weight).hundredths == i128(most) * 100
  expect modification(Losses.of_parts(most, 0), largest, Terms {
    ..terms,
    weight: 0,
    ballast: most,
  }).hundredths == 150
}

test "there's no mod without expected losses or ballast" {
  expect modification(Losses.zero(), Losses.zero(), full_weight) fails NothingExpected {}
  expect modification(Losses.zero(), Losses.zero(), terms).hundredths == 100
}
