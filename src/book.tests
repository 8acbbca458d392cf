import ./helpers {
  claims_header, date, marked_header, one_policy, policies_header, valuations_header,
}

// Reads three files that have these rows. `header` is the first line of the valuations file.
pub fn book_of(
  policies: Str,
  claims: Str,
  valuations: Str,
  header: Str = valuations_header,
  source: ValuationsSource = :valuations,
) -> Book {
  Book.read(
    policies_header + policies,
    claims_header + claims,
    header + valuations,
    valuations_source: source,
  )
}

test "policies and claims are grouped and sorted" {
  book = book_of(
    "z,zinc,2026-07-01,0,0\nr,acme,2026-07-01,0,0\np,acme,2026-07-01,1,2\nq,acme,2025-07-01,0,0\n",
    "c,p\nb,z\na,p\n",
    "a,2026-01-01,5\n",
  )
  expect book.employers.map(employer => employer.id) == ["acme", "zinc"]
  expect book.employers[0].policies.map(policy => policy.id) == ["q", "p", "r"]
  expect book.employers[0].policies[1] == Policy {
    id: "p",
    valuation_date: date("2026-07-01"),
    expected: Losses.of_parts(1, 2),
    claim_ids: ["a", "c"],
  }

  expect book.store.values_as_of(["a"], date("2026-07-01"))[0]?.value == 5
}

test "nothing may be listed twice" {
  expect book_of("{one_policy}p,zinc,2025-07-01,1,2\n", "", "") fails Problem {
    source: :policies,
    line: 3,
    message: "policy p is already on line 2",
  }

  expect book_of(one_policy, "a,p\nb,p\na,p\n", "") fails Problem {
    source: :claims,
    line: 4,
    message: "claim a is already on line 2",
  }
}

test "a claim needs its policy, and a valuation needs its claim" {
  expect book_of(one_policy, "a,P\n", "") fails Problem {
    source: :claims,
    line: 2,
    message: "policy P isn't in the policies file",
  }

  expect book_of(one_policy, "a,p\n", "b,2026-01-01,5\n") fails Problem {
    source: :valuations,
    line: 2,
    message: "claim b isn't in the claims file",
  }
}

test "two values for one day are refused, with both lines" {
  expect book_of(
    one_policy,
    "a,p\n",
    "\na,2026-01-01,5\na,2025-01-01,5\n\na,2026-01-01,6\n",
  ) fails Problem {
    source: :valuations,
    line: 6,
    message: "claim a has a different value for 2026-01-01 on line 3",
  }
}

fn marked_book(valuations: Str, source: ValuationsSource = :marked_valuations) -> Book {
  book_of(one_policy, "a,p\n", valuations, header: "", source: source)
}

fn is_marked(book: Book) -> Bool? {
  book.store.values_as_of(["a"], date("2026-07-01"))[0]?.is_medical_only
}

test "medical_only is yes or no, in any capitals" {
  (cell, mark) =
    each(("yes", true), ("YES", true), (" yEs\t", true), ("no", false), ("\"No\"", false))
  expect is_marked(marked_book("{marked_header}a,2026-01-01,5,{cell}\n")) == mark
}

test "any other cell is refused with its line, even on a late row, if the column is used" {
  cell = each("", " ", "y", "n", "1", "true", "yes.", "not", "ye\u{17f}", "no\u{a0}")
  text = "{marked_header}a,2026-01-01,5,yes\n\na,2026-07-02,5,{cell}\n"
  expect marked_book(text) fails Problem {
    source: :marked_valuations,
    line: 4,
    message: "medical_only: must be yes or no",
  }

  expect is_marked(marked_book(text, :valuations)) == false
}

test "medical_only has to be on exactly one column if it's used, even with no rows" {
  expect marked_book(valuations_header) fails Problem {
    source: :marked_valuations,
    line: 1,
    message: "there's no column named medical_only",
  }

  twice = "Medical_Only,{marked_header}"
  expect marked_book(twice) fails Problem { line: 1, message: "two columns have the same name", .. }
  expect is_marked(marked_book(twice, :valuations)) is none
}

test "a yes and a no for one day are refused, with both lines, if the column is used" {
  (first, second) = each(("yes", "no"), ("no", "yes"))
  rows_of_day = [first, first, second].map(mark => "a,2026-07-02,5,{mark}\n")
  text = marked_header + rows_of_day.join("")
  expect marked_book(text) fails Problem {
    source: :marked_valuations,
    line: 4,
    message: "claim a has a different medical_only for 2026-07-02 on line 2",
  }

  _ = marked_book(text, :valuations)
}

test "expected losses that don't fit are refused" {
  expect book_of("p,acme,2026-07-01,{Int.max_value()},1\n", "", "") fails Problem {
    source: :policies,
    line: 2,
    message: "the expected losses are too large to add up",
  }
}
