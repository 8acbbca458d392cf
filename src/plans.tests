fn band(from: Cents, below: Cents?) -> Band {
  Band { from, below, terms: Terms { weight: 0.5, ballast: from } }
}

test "an amount is in the band that starts at it, and not the one that ends at it" {
  most = Int.max_value()
  plan = Plan.of_bands(0, [band(most, none), band(0, 10), band(11, most), band(10, 11)])
  expect [0, 9, 10, 11, most - 1, most].map(amount => plan.band_for(amount).from)
    == [0, 0, 10, 11, 11, most]
}

test "a gap, an overlap and a missing top band are each refused" {
  expect Plan.of_bands(0, [band(1, none)]) fails :gap(0)
  expect Plan.of_bands(0, [band(0, 10), band(11, none)]) fails :gap(10)
  expect Plan.of_bands(0, [band(0, 10), band(9, none)]) fails :overlap(9)
  expect Plan.of_bands(0, [band(0, 10), band(0, 10), band(10, none)]) fails :overlap(0)
  expect Plan.of_bands(0, [band(0, none), band(10, none)]) fails :overlap(10)
  expect Plan.of_bands(0, [band(0, 10)]) fails :no_top_band(10)
  expect Plan.of_bands(0, []) fails :no_top_band(0)
}

// Tries every list of up to four bands that start and end at 0 to 3.
test "bands are accepted just if they cover every amount once, in any order" {
  var choices = List<Band>()
  for from in 0..=3 {
    choices.push(band(from, none))
    for below in from + 1..=3 { choices.push(band(from, below)) }
  }

  size = each(0..=4)
  for number in 0..choices.size.pow(size) {
    bands = List.filled_by(size, at => choices[number / choices.size.pow(at) % choices.size])
    covering = List.filled_by(5, amount => {
      bands.filter(one => one.from <= amount < (one.below else 99))
    })

    plan = Plan.of_bands(0, bands) catch _ {
      expect covering.any(found => found.size != 1)
      continue
    }

    for amount, found in covering { expect found == [plan.band_for(amount)] }
  }
}
