import random
import ./helpers { date, quoted, valuations_header }

// Returns the rows with their line numbers.
pub fn read_valuations(text: Str) -> List<(Int, ValuationRow)> {
  var found = List<(Int, ValuationRow)>()
  var reader = Reader(:valuations, text)
  while reader.next() { found.push((reader.line(), ValuationRow.read(reader))) }
  found
}

pub fn problem_in(text: Str) -> Text {
  _ = read_valuations(text) catch problem {
    return "{problem.line else panic("a row has a line")}: {problem.message}"
  }

  "none"
}

test "a spreadsheet's export is read, with its columns in any order" {
  text = "\u{feff}Value_Cents, note, Claim ,date\r\n,,,\r\n\r\n 120 ,\"a, b\", c1 , 2026-01-31\r\n"
  expect read_valuations(text) == [
    (
      4,
      ValuationRow {
        claim_id: "c1",
        date: date("2026-01-31"),
        value_cents: WrittenCents { cents: 120 },
      },
    ),
  ]
  expect read_valuations(valuations_header).is_empty()
}

test "a file without its columns is refused, even if it has no rows" {
  expect problem_in("") == "1: there's no column named claim"
  expect problem_in("claim,date,value\n") == "1: there's no column named value_cents"
}

test "the header is the first row that isn't blank, and there has to be one" {
  expect read_valuations(",,\n{valuations_header}").is_empty()
  expect problem_in(",,\n \n") == "1: there's no column named claim"
  expect problem_in(",,\nValuations\n{valuations_header}") == "2: there's no column named claim"
}

test "a needed name that's on two columns is refused, so neither is picked silently" {
  expect problem_in(
    "claim,date,value_cents,{each("value_cents", " Value_Cents", "note,note,DATE")}\n"
  ) == "1: two columns have the same name"
}

test "a row is skipped only if every cell is blank" {
  expect read_valuations("{valuations_header}\n , ,\t\n").is_empty()
  (row, column) = each(("c,,", "date"), (",2026-01-31,", "claim"), (",,1", "claim"))
  expect problem_in("{valuations_header}{row}\n").starts_with("2: {column}: ")
  expect problem_in("{valuations_header}c,2026-01-31,\n").starts_with("2: value_cents: ")
  expect problem_in("claim,date,value_cents,note\n,,,x\n").starts_with("2: claim: ")
}

test "a row of the wrong length is refused, unless it's blank" {
  expect read_valuations("{valuations_header}{each(" ", ",", ",,,")}\n").is_empty()
  expect problem_in("{valuations_header}{each("c,2026-01-31", "c", ",,,x")}\n")
    == "2: a row has a different number of cells than the header"
}

test "a bad row is refused, with its line" {
  expect problem_in("{valuations_header}c,2026-01-31,1\nc,2026-01-31,1500.00\n")
    == "3: value_cents: must be whole cents, in digits alone, and below 2^63"
  expect problem_in("{valuations_header}{each("", " ", "c\u{a0}")},2026-01-31,1\n")
    == "2: claim: can't be blank, or begin or end with a space"
  expect problem_in("{valuations_header}c,2026-01-31,1,500\n")
    == "2: a row has a different number of cells than the header"
}

// Reads a file of that one row, with the cell in place of its *.
pub fn problem_with(source: Source, row: Str, cell: Str) -> Text? {
  text = "{source.columns.join(",")}\n{row.replace("*", cell)}\n"
  {
    var reader = Reader(source, text)
    expect reader.next()
    match source {
      :policies => _ = PolicyRow.read(reader)
      :claims => _ = ClaimRow.read(reader)
      :valuations | :marked_valuations => _ = ValuationRow.read(reader)
      :plan => panic("plans.tests tries a plan's cells")
    }
  } catch problem {
    expect problem.source == source and problem.line == 2
    return problem.message
  }

  none
}

table BlankCell | written: Str {
  empty         | ""
  spaces        | "  "
  tab           | "\t"
  other_spaces  | "\u{a0}\u{3000}\u{b}"
  quoted        | "\"\""
  line_break    | "\" \r\n\""
}

table Unused  | heading: Str | cell: Str {
  note        | "note"       | "a"
  capitalized | " Note"      | "\"b,\nc\""
  unnamed     | ""           | ""
  near_miss   | "claims"     | "c9"
}

type Cells = List<BlankCell> where it.size <= 8

// A row with data is either whole, or has one cell too few or too many.
type Drawn = blank(Cells) | whole(u8) | short | long

data Layout { unused: List<Unused>, seed: u8, has_crlf: Bool, has_last_line_end: Bool }

fn blank_row(cells: Cells) -> Text { cells.map(cell => cell.written).join(",") }

// The seed puts every row's cells in the same order.
fn Layout.row(self, take cells: List<Text>) -> Text {
  var rng = random.new(@seed)
  rng.shuffle(edit cells)
  cells.join(",")
}

test "every row with data is read or refused at its own line, whatever is around it" (
  above: List<Cells>,
  below: List<Drawn>,
  layout: Layout,
) {
  ending = if layout.has_crlf { "\r\n" } else { "\n" }
  var text = above.map(cells => blank_row(cells) + ending).join("")
  text.add(
    layout.row(["claim", "date", "value_cents"] + layout.unused.map(unused => "{unused.heading}"))
  )

  var wanted = List<(Int, ValuationRow)>(), bad_lines = List<Int>()
  for at, drawn in below {
    text.add(ending)
    line = text.count("\n") + 1
    cents = if drawn is :whole(value) { Int(value) } else { 0 }
    cells = ["c{at}", "2026-01-31", "{cents}"] + layout.unused.map(unused => "{unused.cell}")
    text.add(match drawn {
      :blank(blanks) => blank_row(blanks)
      :whole(_) => layout.row(cells)
      :short => layout.row(cells[1..])
      :long => layout.row(cells) + ","
    })

    if drawn is :short | :long { bad_lines.push(line) }
    if drawn is :whole(_) {
      wanted.push(
        (
          line,
          ValuationRow {
            claim_id: "c{at}",
            date: date("2026-01-31"),
            value_cents: WrittenCents { cents },
          },
        )
      )
    }
  }

  if layout.has_last_line_end { text.add(ending) }
  if bad_lines.first() is some(line) {
    expect problem_in(text) == "{line}: a row has a different number of cells than the header"
  } else {
    expect read_valuations(text) == wanted
  }
}
