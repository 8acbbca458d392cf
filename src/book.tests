import ./helpers { claims_header, date, policies_header, valuations_header }

const one_policy = "p,acme,2026-07-01,1,2\n"

fn book_of(policies: Str, claims: Str, valuations: Str) -> Book {
  Book.read(policies_header + policies, claims_header + claims, valuations_header + valuations)
}

test "policies and claims are grouped and sorted" {
  book = book_of(
    "z,zinc,2026-07-01,0,0\nr,acme,2026-07-01,0,0\np,acme,2026-07-01,1,2\nq,acme,2025-07-01,0,0\n",
    "c,p\nb,z\na,p\n",
    "a,2026-01-01,5\n",
  )
  expect book.employers.map(employer => employer.id) == ["acme", "zinc"]
  expect book.employers[0].policies.map(policy => policy.id) == ["q", "p", "r"]
  expect book.employers[0].policies[1] == Policy {
    id: "p",
    valuation_date: date("2026-07-01"),
    expected: Losses.of_parts(1, 2),
    claim_ids: ["a", "c"],
  }

  expect book.store.values_as_of(["a"], date("2026-07-01"))[0]?.value == 5
}

test "nothing may be listed twice" {
  expect book_of("{one_policy}p,zinc,2025-07-01,1,2\n", "", "") fails Problem {
    source: :policies,
    line: 3,
    message: "policy p is already on line 2",
  }

  expect book_of(one_policy, "a,p\nb,p\na,p\n", "") fails Problem {
    source: :claims,
    line: 4,
    message: "claim a is already on line 2",
  }
}

test "a claim needs its policy, and a valuation needs its claim" {
  expect book_of(one_policy, "a,P\n", "") fails Problem {
    source: :claims,
    line: 2,
    message: "policy P isn't in the policies file",
  }

  expect book_of(one_policy, "a,p\n", "b,2026-01-01,5\n") fails Problem {
    source: :valuations,
    line: 2,
    message: "claim b isn't in the claims file",
  }
}

test "two values for one day are refused, with both lines" {
  expect book_of(
    one_policy,
    "a,p\n",
    "\na,2026-01-01,5\na,2025-01-01,5\n\na,2026-01-01,6\n",
  ) fails Problem {
    source: :valuations,
    line: 6,
    message: "claim a has a different value for 2026-01-01 on line 3",
  }
}

test "expected losses that don't fit are refused" {
  expect book_of("p,acme,2026-07-01,{Int.max_value()},1\n", "", "") fails Problem {
    source: :policies,
    line: 2,
    message: "the expected losses are too large to add up",
  }
}

test "a character that can't be seen doesn't split an employer, or list anything twice" {
  expect book_of("{one_policy}q,\u{feff}acme,2026-07-01,1,2\n", "", "") fails Problem {
    source: :policies,
    line: 3,
    message: "employer \u{feff}acme looks like the one on line 2, but its characters differ",
  }

  expect book_of("{one_policy}p\u{200b},acme,2026-07-01,1,2\n", "", "") fails Problem {
    source: :policies,
    line: 3,
    message: "policy p\u{200b} looks like the one on line 2, but its characters differ",
  }

  expect book_of(one_policy, "\u{e9},p\ne\u{301},p\n", "") fails Problem {
    source: :claims,
    line: 3,
    message: "claim e\u{301} looks like the one on line 2, but its characters differ",
  }
}

test "an id with nothing visible in it is blank" {
  expect book_of("p,\u{200b},2026-07-01,1,2\n", "", "") fails Problem {
    source: :policies,
    line: 2,
    message: "employer: can't be blank, or begin or end with a space",
  }
}
