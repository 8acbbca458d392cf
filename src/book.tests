import ./helpers { claims_header, date, marked_header, policies_header, valuations_header }

const one_policy = "p,acme,2026-07-01,1,2\n"

pub fn book_of(policies: Str, claims: Str, valuations: Str) -> Book {
  Book.read(policies_header + policies, claims_header + claims, valuations_header + valuations)
}

test "policies and claims are grouped and sorted" {
  book = book_of(
    "z,zinc,2026-07-01,0,0\nr,acme,2026-07-01,0,0\np,acme,2026-07-01,1,2\nq,acme,2025-07-01,0,0\n",
    "c,p\nb,z\na,p\n",
    "a,2026-01-01,5\n",
  )
  expect book.employers.map(employer => employer.id) == ["acme", "zinc"]
  expect book.employers[0].policies.map(policy => policy.id) == ["q", "p", "r"]
  expect book.employers[0].policies[1] == Policy {
    id: "p",
    valuation_date: date("2026-07-01"),
    expected: Losses.of_parts(1, 2),
    claim_ids: ["a", "c"],
  }

  expect book.store.values_as_of(["a"], date("2026-07-01"))[0]?.value == 5
}

test "nothing may be listed twice" {
  expect book_of("{one_policy}p,zinc,2025-07-01,1,2\n", "", "") fails Problem {
    source: :policies,
    line: 3,
    message: "policy p is already on line 2",
  }

  expect book_of(one_policy, "a,p\nb,p\na,p\n", "") fails Problem {
    source: :claims,
    line: 4,
    message: "claim a is already on line 2",
  }
}

test "a claim needs its policy, and a valuation needs its claim" {
  expect book_of(one_policy, "a,P\n", "") fails Problem {
    source: :claims,
    line: 2,
    message: "policy P isn't in the policies file",
  }

  expect book_of(one_policy, "a,p\n", "b,2026-01-01,5\n") fails Problem {
    source: :valuations,
    line: 2,
    message: "claim b isn't in the claims file",
  }
}

test "two values for one day are refused, with both lines" {
  expect book_of(
    one_policy,
    "a,p\n",
    "\na,2026-01-01,5\na,2025-01-01,5\n\na,2026-01-01,6\n",
  ) fails Problem {
    source: :valuations,
    line: 6,
    message: "claim a has a different value for 2026-01-01 on line 3",
  }
}

fn marked_book(valuations: Str, with_medical_only: Bool = true) -> Book {
  Book.read(
    policies_header + one_policy,
    "{claims_header}a,p\n",
    valuations,
    with_medical_only: with_medical_only,
  )
}

fn is_marked(book: Book) -> Bool? {
  book.store.values_as_of(["a"], date("2026-07-01"))[0]?.is_medical_only
}

test "medical_only is yes or no, in any capitals" {
  (cell, mark) =
    each(("yes", true), ("YES", true), (" yEs\t", true), ("no", false), ("\"No\"", false))
  expect is_marked(marked_book("{marked_header}a,2026-01-01,5,{cell}\n")) == mark
}

test "any other cell is refused with its line, even on a late row, if the column is used" {
  cell = each("", " ", "y", "n", "1", "true", "yes.", "not", "ye\u{17f}", "no\u{a0}")
  text = "{marked_header}a,2026-01-01,5,yes\n\na,2026-07-02,5,{cell}\n"
  expect marked_book(text) fails Problem {
    source: :valuations,
    line: 4,
    message: "medical_only: must be yes or no",
  }

  expect is_marked(marked_book(text, with_medical_only: false)) == false
}

test "medical_only has to be on exactly one column if it's used, even with no rows" {
  expect marked_book(valuations_header) fails Problem {
    source: :valuations,
    line: 1,
    message: "there's no column named medical_only",
  }

  twice = "Medical_Only,{marked_header}"
  expect marked_book(twice) fails Problem { line: 1, message: "two columns have the same name", .. }
  expect is_marked(marked_book(twice, with_medical_only: false)) is none
}

test "a yes and a no for one day are refused, with both lines, if the column is used" {
  (first, second) = each(("yes", "no"), ("no", "yes"))
  rows_of_day = [first, first, second].map(mark => "a,2026-07-02,5,{mark}\n")
  text = marked_header + rows_of_day.join("")
  expect marked_book(text) fails Problem {
    source: :valuations,
    line: 4,
    message: "claim a has a different medical_only for 2026-07-02 on line 2",
  }

  _ = marked_book(text, with_medical_only: false)
}

test "expected losses that don't fit are refused" {
  expect book_of("p,acme,2026-07-01,{Int.max_value()},1\n", "", "") fails Problem {
    source: :policies,
    line: 2,
    message: "the expected losses are too large to add up",
  }
}

test "a character that can't be seen doesn't split an employer, or list anything twice" {
  expect book_of("{one_policy}q,\u{feff}acme,2026-07-01,1,2\n", "", "") fails Problem {
    source: :policies,
    line: 3,
    message: "employer \u{feff}acme looks like the one on line 2, but its characters differ",
  }

  expect book_of("{one_policy}p\u{200b},acme,2026-07-01,1,2\n", "", "") fails Problem {
    source: :policies,
    line: 3,
    message: "policy p\u{200b} looks like the one on line 2, but its characters differ",
  }

  expect book_of(one_policy, "\u{e9},p\ne\u{301},p\n", "") fails Problem {
    source: :claims,
    line: 3,
    message: "claim e\u{301} looks like the one on line 2, but its characters differ",
  }
}

test "an id with nothing visible in it is blank" {
  expect book_of("p,\u{200b},2026-07-01,1,2\n", "", "") fails Problem {
    source: :policies,
    line: 2,
    message: "employer: can't be blank, or begin or end with a space",
  }
}

// The pieces of a generated id, each with what a person sees of it, and that without its capitals.
table Piece        | written: Str | seen: Str  | caseless: Str {
  e                | "e"          | "e"        | "e"
  capital          | "E"          | "E"        | "e"
  accented         | "\u{e9}"     | "\u{e9}"   | "\u{e9}"
  accent_after     | "e\u{301}"   | "\u{e9}"   | "\u{e9}"
  accented_capital | "\u{c9}"     | "\u{c9}"   | "\u{e9}"
  j_caron          | "\u{1f0}"    | "\u{1f0}"  | "\u{1f0}"
  capital_j_caron  | "J\u{30c}"   | "J\u{30c}" | "\u{1f0}"
  space            | " "          | " "        | " "
  parted_spaces    | " \u{200b} " | "  "       | "  "
  no_break_space   | "\u{a0}"     | " "        | " "
  tab              | "\t"         | " "        | " "
  zero_width_space | "\u{200b}"   | ""         | ""
  byte_order_mark  | "\u{feff}"   | ""         | ""
  soft_hyphen      | "\u{ad}"     | ""         | ""
  direction_mark   | "\u{200e}"   | ""         | ""
  control          | "\u{1f}"     | ""         | ""
  replacement      | "\u{fffd}"   | "\u{fffd}" | "\u{fffd}"
}

fn Piece.printed(self) -> Piece {
  if self is :tab | :direction_mark | :control { :replacement } else { self }
}

type Pieces = List<Piece> where it.size <= 2
type Column = employer | policy | claim_id

fn written(pieces: Pieces) -> Text { "x{pieces.map(piece => piece.written).join("")}x" }

// What counts when two ids in that column are compared.
fn compared(column: Column, pieces: Pieces) -> Text {
  if column is not :employer { return pieces.map(piece => piece.seen).join("") }
  var caseless = pieces.map(piece => piece.caseless).join("")
  while caseless.contains("  ") { caseless = caseless.replace("  ", " ") }
  caseless
}

// Lists the ids in one column, on rows that are otherwise different.
fn book_with(column: Column, ids: [Text]) -> Book {
  lines = List
    .filled_by(ids.size, at => match column {
      :employer => "p{at},{ids[at]},2026-07-01,1,2\n"
      :policy => "{ids[at]},e{at},2026-07-01,1,2\n"
      :claim_id => "{ids[at]},p\n"
    })
    .join("")
  if column is :claim_id { book_of(one_policy, lines, "") } else { book_of(lines, "", "") }
}

test "ids are refused just when two look or print the same and aren't, at the later one's line" (
  column: Column,
  drawn: List<Pieces>,
) {
  // Only an employer may be on several rows.
  var ids = List<Pieces>()
  for id in drawn {
    if column is :employer or not ids.has(id) { ids.push(id) }
  }

  // A pair that looks the same in the file is reported before one that only prints so.
  for keys in [
    ids.map(id => compared(column, id)),
    ids.map(id => compared(column, id.map(piece => piece.printed()))),
  ] {
    for at, key in keys {
      earlier = keys.find(key) else panic("it's one of them")
      if ids[earlier] == ids[at] { continue }
      _ = book_with(column, ids.map(written)) catch problem {
        expect problem.line == at + 2 and problem.message.contains("line {earlier + 2},")
        return
      }

      panic("ids that look the same were accepted")
    }
  }

  _ = book_with(column, ids.map(written))
}

test "no two letters that fold to one are two employers, with or without an accent after them" {
  accent = each("", "\u{301}")
  for pair in unicode.case_pairs().chunks(2) {
    ids = pair.map(code => "x{Char.of(u32(code)) else panic("it's a character")}{accent}")
    expect book_with(:employer, ids) fails Problem { source: :policies, line: 3, .. }
  }
}

test "employers that simple case folding keeps apart are two" {
  (one, other) = each(
    ("Stra\u{df}e", "STRASSE"),
    ("\u{fb01}rm", "firm"),
    ("\u{130}pek", "ipek"),
    ("I\u{15f}\u{131}k", "I\u{15e}IK"),
    ("\u{39c}\u{3ac}\u{3b9}\u{3bf}\u{3c2}", "\u{39c}\u{3b1}\u{3af}\u{3bf}\u{3c2}"),
  )
  expect book_with(:employer, [one, other]).employers.size == 2
}

test "an iota subscript before an accent is caught in a mix of differences too" {
  other = each("\u{391}\u{399}\u{301}  b", "\u{3b1}\u{3af}\u{200b} B", "\u{1fbc}\u{301}  b")
  expect book_with(:employer, ["\u{3b1}\u{345}\u{301} b", other]) fails Problem { line: 3, .. }
}
