// Reads the rows of the analyst's CSV files.
import csv
import ./dates { PlausibleDate }
import ./ids { Id }
import ./money { WrittenCents }

// A file, with every column that is read from it.
pub table Source    | columns: [Str] {
  policies          | ["policy", "employer", "valuation_date", "expected_primary_cents", "expected_excess_cents"]
  claims            | ["claim", "policy"]
  valuations        | ["claim", "date", "value_cents"]
  marked_valuations | ["claim", "date", "value_cents", "medical_only"]
  plan              | ["from_cents", "below_cents", "weight", "ballast_cents", "loss_limit_cents", "max_mod"]
}

// A run with a medical share reads its valuations as marked ones.
pub type ValuationsSource = Source where it is :valuations | :marked_valuations

// Something in a file that stops the run. It has no line if it's about the whole file.
pub data Problem { source: Source, line: Int?, message: Text }

pub fn Problem.new(source: Source, line: Int, take message: Text) -> Problem {
  Problem { source, line, message }
}

pub data PolicyRow {
  policy: Id,
  employer: Id,
  valuation_date: PlausibleDate,
  expected_primary_cents: WrittenCents,
  expected_excess_cents: WrittenCents,
}

pub data ClaimRow { claim_id: Id, policy: Id }

pub data ValuationRow {
  claim_id: Id,
  date: PlausibleDate,
  value_cents: WrittenCents,
  medical_only: Bool = false,
}

pub fn PolicyRow.read(reader: Reader) -> PolicyRow {
  PolicyRow {
    policy: reader.id("policy"),
    employer: reader.id("employer"),
    valuation_date: reader.date("valuation_date"),
    expected_primary_cents: reader.cents("expected_primary_cents"),
    expected_excess_cents: reader.cents("expected_excess_cents"),
  }
}

pub fn ClaimRow.read(reader: Reader) -> ClaimRow {
  ClaimRow { claim_id: reader.id("claim"), policy: reader.id("policy") }
}

pub fn ValuationRow.read(reader: Reader) -> ValuationRow {
  ValuationRow {
    claim_id: reader.id("claim"),
    date: reader.date("date"),
    value_cents: reader.cents("value_cents"),
    medical_only: reader.source is :marked_valuations and reader.yes_or_no("medical_only"),
  }
}

// Goes through a file's rows that have data. It matches the header itself, because csv's named
// reader refuses a blank row of another width, and any name that's on two columns.
pub type Reader {
  pub readonly source: Source,
  file: csv.Reader,
  width: Size,
  positions: List<Size>,  // Where each of the source's columns is in a row.
}
  claim not @file.is_exact() and @file.separator_byte() == ','

// How many of the rows in a file have data, apart from its header.
pub spec fn row_count(text: Str) -> Int { rows_with_data(csv.without_bom(text, true)) - 1 }

pub spec fn Reader.rows_left(self) -> Int { rows_with_data(@file.remaining()) }

spec fn rows_with_data(text: [u8]) -> Int { csv.table_of(text, ',').count(row => has_data(row)) }

spec fn has_data(row: [List<u8>]) -> Bool {
  any cell in row {
    any code in utf8_chars(cell) { not is_blank_char(code) }
  }
}

pub fn Reader.new(source: Source, text: Str) -> Reader {
  claim if succeeds { result.rows_left() == row_count(text) }

  var file = csv.reader(text, ',')
  if not next_with_data(source, edit file) {
    fail Problem(source, 1, "there's no column named {source.columns[0]}")
  }

  header = file.row.map(name => name.trim().lower_ascii())
  if source.columns.any(column => header.count(name => name == column) > 1) {
    fail Problem(source, file.line, "{csv.ErrorKind.duplicate_column.message()}")
  }

  positions: List<Size> = source.columns.map(
    column => header.find_where(name => name == column)
      else fail Problem(source, file.line, "there's no column named {column}")
  )
  Reader { source, width: header.size, positions, file }
}

// Moves to the next row, or returns false if there's none.
pub fn Reader.next(edit self) -> Bool {
  claim if succeeds { @rows_left() == (old self).rows_left() - Int(result) }
  claim if succeeds and not result { @rows_left() == 0 }

  if not next_with_data(@source, edit @file) { return false }
  if @file.row.size != @width { fail @problem("{csv.ErrorKind.wrong_cell_count.message()}") }
  true
}

// The number of the line that the row starts on.
pub fn Reader.line(self) -> Int { @file.line }

pub fn Reader.problem(self, take message: Text) -> Problem { Problem(@source, @line(), message) }

fn next_with_data(source: Source, edit file: csv.Reader) -> Bool {
  proved require not file.is_exact() and file.separator_byte() == ','
  claim not file.is_exact() and file.separator_byte() == ','
  claim if succeeds {
    rows_with_data(file.remaining()) == rows_with_data((old file).remaining()) - Int(result)
  }

  claim if succeeds and not result { rows_with_data(file.remaining()) == 0 }

  loop {
    invariant not file.is_exact() and file.separator_byte() == ','
    invariant rows_with_data(file.remaining()) == rows_with_data((old file).remaining())

    has_row = file.next() catch bad { fail Problem(source, bad.line, "{bad.kind.message()}") }
    if not has_row { return false }
    if not file.row.all(cell => cell.is_blank()) { return true }
  }
}

const padding = ascii_set(" \t")

pub fn Reader.cell(self, column: Str) -> Str {
  at = @source.columns.find_where(name => name == column)
    else panic("Source lists every column that's read")
  @file.row[@positions[at]].trim_chars(padding)
}

fn Reader.id(self, column: Str) -> Id {
  cell = @cell(column)
  ids.read(cell) catch flaw { fail @problem("{column}: {flaw.message(cell)}") }
}

fn Reader.date(self, column: Str) -> PlausibleDate {
  dates.read(@cell(column)) catch flaw { fail @problem("{column}: {flaw.message}") }
}

pub fn Reader.cents(self, column: Str) -> WrittenCents {
  WrittenCents.read(@cell(column)) else fail @problem("{column}: {WrittenCents.misfit}")
}

fn Reader.yes_or_no(self, column: Str) -> Bool {
  cell = @cell(column)
  if cell.equals_no_case_ascii("yes") { return true }
  if cell.equals_no_case_ascii("no") { return false }
  fail @problem("{column}: must be yes or no")
}
