// Reads the rows of the analyst's three CSV files.
import csv
import time { Date }
import unicode
import ./money { WrittenCents }
import ./spelling { is_visible }

pub type Source = policies | claims | valuations

// Something in a file that stops the run. It has no line if it's about the whole file.
pub data Problem { source: Source, line: Int?, message: Text }

pub fn Problem.new(source: Source, line: Int, take message: Text) -> Problem {
  Problem { source, line, message }
}

// Plain spaces around a cell are dropped before this is tested. An id has to have something to see,
// and no other kind of space, such as a no-break space, at its ends.
pub type Id = Text
  where it.chars.any(is_visible) and unicode.trim(it) == it,
    "can't be blank, or begin or end with a space"

pub data PolicyRow {
  policy: Id,
  employer: Id,
  valuation_date: Date,
  expected_primary_cents: WrittenCents,
  expected_excess_cents: WrittenCents,
}

pub data ClaimRow { claim_id: Id, policy: Id }
pub data ValuationRow { claim_id: Id, date: Date, value_cents: WrittenCents }

pub PolicyRow is csv.Csv
pub ClaimRow is csv.Csv { claim_id as "claim" }
pub ValuationRow is csv.Csv { claim_id as "claim" }

// Passes each row to `handle`, with the number of the line that it starts on.
pub fn for_each<Row: csv.Csv + Owned>(
  source: Source,
  text: Str,
  handle: fn(Row, Int) fails Problem,
) {
  {
    var reader = csv.named_reader(text, ',')
    reader.rename_columns(name => name.trim().lower_ascii())
    for name in csv.column_names<Row>() {
      if not reader.names.has(name) {
        fail Problem(source, reader.line, "there's no column named {name}")
      }
    }

    while reader.next() {
      // A spreadsheet saves a blank row as commas.
      if reader.row.all(cell => cell.is_blank()) { continue }
      handle(reader.decode<Row>(csv.RecordOptions { trim_cells: true }), reader.line)
    }
  } catch e {
    fail match e {
      csv.ParseError(bad) => Problem(source, bad.line, "{bad.kind.message()}")
      csv.RecordError(bad) => Problem(source, bad.line, "{bad.column}: {bad.message}")
      Problem(problem) => problem
    }
  }
}
