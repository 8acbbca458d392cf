import ./helpers { plan_header }

fn band(from: Cents, below: Cents?) -> Band {
  Band { from, below, terms: Terms { weight: 0.5, ballast: from } }
}

test "an amount is in the band that starts at it, and not the one that ends at it" {
  most = Int.max_value()
  plan = Plan.of_bands(0, [band(most, none), band(0, 10), band(11, most), band(10, 11)])
  expect [0, 9, 10, 11, most - 1, most].map(amount => plan.band_for(amount).from)
    == [0, 0, 10, 11, 11, most]
}

test "a gap, an overlap and a missing top band are each refused" {
  expect Plan.of_bands(0, [band(1, none)]) fails :gap(0)
  expect Plan.of_bands(0, [band(0, 10), band(11, none)]) fails :gap(10)
  expect Plan.of_bands(0, [band(0, 10), band(9, none)]) fails :overlap(9)
  expect Plan.of_bands(0, [band(0, 10), band(0, 10), band(10, none)]) fails :overlap(0)
  expect Plan.of_bands(0, [band(0, none), band(10, none)]) fails :overlap(10)
  expect Plan.of_bands(0, [band(0, 10)]) fails :no_top_band(10)
  expect Plan.of_bands(0, []) fails :no_top_band(0)
}

// Tries every list of up to four bands that start and end at 0 to 3.
test "bands are accepted just if they cover every amount once, in any order" {
  var choices = List<Band>()
  for from in 0..=3 {
    choices.push(band(from, none))
    for below in from + 1..=3 { choices.push(band(from, below)) }
  }

  size = each(0..=4)
  for number in 0..choices.size.pow(size) {
    bands = List.filled_by(size, at => choices[number / choices.size.pow(at) % choices.size])
    covering = List.filled_by(5, amount => {
      bands.filter(one => one.from <= amount < (one.below else 99))
    })

    plan = Plan.of_bands(0, bands) catch _ {
      expect covering.any(found => found.size != 1)
      continue
    }

    for amount, found in covering { expect found == [plan.band_for(amount)] }
  }
}

test "a plan is read by the same rules as the other files" {
  text =
    "\u{feff},\r\nMAX_MOD,note,Weight,from_cents,ballast_cents,below_cents,loss_limit_cents\r\n"
      + " ,large, 1 ,70,0,\"\",\t\r\n,,\r\n99.99,small,0.0001,0,9,70,500"
  expect Plan.read(text, 500).bands == [
    Band {
      from: 0,
      below: 70,
      terms: Terms { weight: 0.0001, ballast: 9, loss_limit: 500, max_mod: 99.99 },
    },
    Band { from: 70, below: none, terms: Terms { weight: 1, ballast: 0 } },
  ]
}

test "a maximum goes by its value" {
  (cell, hundredths) = each(("1", 100), ("1.4", 140), ("1.500", 150), ("15e-1", 150))
  expect Plan.read("{plan_header}0,,0,0,,{cell}", 0).bands[0].terms.max_mod?.units == hundredths
}

test "a bad cell is refused, with its line and column" {
  bad_amounts: List<Text> = ["-1", "1500.00", "none", "\u{a0}", "9223372036854775808"]
  bad_cells: List<List<Text>> = [
    bad_amounts + [""],
    bad_amounts + ["0", "69", "70"],
    ["", "-0.1", "1.0001", "0.12345", "20%"],
    bad_amounts + [""],
    bad_amounts + ["0", "499"],
    ["0", "0.99", "100", "1.505", "-1.5", "none", "\u{a0}"],
  ]

  at = each(0..6)
  for bad in bad_cells[at] {
    var cells: List<Text> = ["70", "", "0.5", "9", "500", "1.5"]
    cells[at] = bad
    _ = Plan.read("{plan_header}0,70,0,0,,\n\n{cells.join(",")}\n", 500) catch problem {
      expect problem.line == 4 and problem.message.starts_with("{rows.Source.plan.columns[at]}: ")
      continue
    }

    panic("the cell was accepted")
  }
}

test "all six columns have to be there" {
  column = rows.Source.plan.columns[each(0..6)]
  expect Plan.read(plan_header.replace(column, "other") + "0,,0,0,,\n", 0) fails Problem {
    source: :plan,
    line: 1,
    message: "there's no column named {column}",
  }
}
