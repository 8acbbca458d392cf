import ./book { Book, book_of }
import ./helpers { one_policy }

test "an id's appearance has every letter and space that shows, and nothing else" {
  expect appearance("Acme  Tools, Inc.") == "Acme  Tools, Inc."
  expect appearance("\u{feff} Cafe\u{200d}\u{301}\u{a0}Ro\u{ad}ma \u{0}") == "Caf\u{e9} Roma"
}

test "a character that can't be seen doesn't split an employer, or list anything twice" {
  expect book_of("{one_policy}q,\u{feff}acme,2026-07-01,1,2\n", "", "") fails Problem {
    source: :policies,
    line: 3,
    message: "employer \u{feff}acme looks like the one on line 2, but its characters differ",
  }

  expect book_of("{one_policy}p\u{200b},acme,2026-07-01,1,2\n", "", "") fails Problem {
    source: :policies,
    line: 3,
    message: "policy p\u{200b} looks like the one on line 2, but its characters differ",
  }

  expect book_of(one_policy, "\u{e9},p\ne\u{301},p\n", "") fails Problem {
    source: :claims,
    line: 3,
    message: "claim e\u{301} looks like the one on line 2, but its characters differ",
  }
}

// The pieces of a generated id, each with what a person sees of it, and that without its capitals.
table Piece        | written: Str | seen: Str  | caseless: Str {
  e                | "e"          | "e"        | "e"
  capital          | "E"          | "E"        | "e"
  accented         | "\u{e9}"     | "\u{e9}"   | "\u{e9}"
  accent_after     | "e\u{301}"   | "\u{e9}"   | "\u{e9}"
  accented_capital | "\u{c9}"     | "\u{c9}"   | "\u{e9}"
  j_caron          | "\u{1f0}"    | "\u{1f0}"  | "\u{1f0}"
  capital_j_caron  | "J\u{30c}"   | "J\u{30c}" | "\u{1f0}"
  space            | " "          | " "        | " "
  parted_spaces    | " \u{200b} " | "  "       | "  "
  no_break_space   | "\u{a0}"     | " "        | " "
  tab              | "\t"         | " "        | " "
  zero_width_space | "\u{200b}"   | ""         | ""
  byte_order_mark  | "\u{feff}"   | ""         | ""
  soft_hyphen      | "\u{ad}"     | ""         | ""
  direction_mark   | "\u{200e}"   | ""         | ""
  control          | "\u{1f}"     | ""         | ""
  replacement      | "\u{fffd}"   | "\u{fffd}" | "\u{fffd}"
}

fn Piece.printed(self) -> Piece {
  if self is :tab | :direction_mark | :control { :replacement } else { self }
}

type Pieces = List<Piece> where it.size <= 2

fn written(pieces: Pieces) -> Text { "x{pieces.map(piece => piece.written).join("")}x" }

// What counts when two ids of that kind are compared.
fn compared(kind: Kind, pieces: Pieces) -> Text {
  if kind is not :employer { return pieces.map(piece => piece.seen).join("") }
  var caseless = pieces.map(piece => piece.caseless).join("")
  while caseless.contains("  ") { caseless = caseless.replace("  ", " ") }
  caseless
}

// Lists the ids of one kind, on rows that are otherwise different.
fn book_with(kind: Kind, ids: [Text]) -> Book {
  lines = List
    .filled_by(ids.size, at => match kind {
      :employer => "p{at},{ids[at]},2026-07-01,1,2\n"
      :policy => "{ids[at]},e{at},2026-07-01,1,2\n"
      :claim_id => "{ids[at]},p\n"
    })
    .join("")
  if kind is :claim_id { book_of(one_policy, lines, "") } else { book_of(lines, "", "") }
}

test "ids are refused just when two look or print the same and aren't, at the later one's line" (
  kind: Kind,
  drawn: List<Pieces>,
) {
  // Only an employer may be on several rows.
  var ids = List<Pieces>()
  for id in drawn {
    if kind is :employer or not ids.has(id) { ids.push(id) }
  }

  // A pair that looks the same in the file is reported before one that only prints so.
  for keys in [
    ids.map(id => compared(kind, id)),
    ids.map(id => compared(kind, id.map(piece => piece.printed()))),
  ] {
    for at, key in keys {
      earlier = keys.find(key) else panic("it's one of them")
      if ids[earlier] == ids[at] { continue }
      _ = book_with(kind, ids.map(written)) catch problem {
        expect problem.line == at + 2 and problem.message.contains("line {earlier + 2},")
        return
      }

      panic("ids that look the same were accepted")
    }
  }

  _ = book_with(kind, ids.map(written))
}

test "no two letters that fold to one are two employers, with or without an accent after them" {
  accent = each("", "\u{301}")
  for pair in unicode.case_pairs().chunks(2) {
    ids = pair.map(code => "x{Char.of(u32(code)) else panic("it's a character")}{accent}")
    expect book_with(:employer, ids) fails Problem { source: :policies, line: 3, .. }
  }
}

test "employers that simple case folding keeps apart are two" {
  (one, other) = each(
    ("Stra\u{df}e", "STRASSE"),
    ("\u{fb01}rm", "firm"),
    ("\u{130}pek", "ipek"),
    ("I\u{15f}\u{131}k", "I\u{15e}IK"),
    ("\u{39c}\u{3ac}\u{3b9}\u{3bf}\u{3c2}", "\u{39c}\u{3b1}\u{3af}\u{3bf}\u{3c2}"),
  )
  expect book_with(:employer, [one, other]).employers.size == 2
}

test "an iota subscript before an accent is caught in a mix of differences too" {
  other = each("\u{391}\u{399}\u{301}  b", "\u{3b1}\u{3af}\u{200b} B", "\u{1fbc}\u{301}  b")
  expect book_with(:employer, ["\u{3b1}\u{345}\u{301} b", other]) fails Problem { line: 3, .. }
}
