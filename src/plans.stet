// A bureau's rating plan, which sets an employer's terms by its size.
import ./formula { Factor, Fraction, MaxMod, Terms, Weight }
import ./money { Cents }
import ./rows { Problem, Reader }

// The terms for the employers whose expected losses are in a range. The top band has no end.
pub data Band { from: Cents, below: Cents?, terms: Terms }
  where if below is some(end) { from < end }

pub spec fn Band.covers(self, amount: Int) -> Bool {
  @from <= amount and if @below is some(end) { amount < end }
}

pub type Plan {
  pub readonly split_point: Cents,
  pub readonly bands: List<Band>,
  pub readonly is_flat: Bool,  // Its one band only holds the options, so worksheets don't show it.
}
  claim are_end_to_end(@bands)

// The first starts at 0, each ends where the next one starts, and only the last has no end.
spec fn are_end_to_end(bands: [Band]) -> Bool {
  bands.first()?.from == 0 and every at, band in bands { band.below == bands.get(at + 1)?.from }
}

// The same terms for employers of every size.
pub fn Plan.flat(split_point: Cents, terms: Terms) -> Plan {
  Plan { split_point, bands: [Band { from: 0, below: none, terms }], is_flat: true }
}

pub fn Plan.read(text: Str, split_point: Cents) -> Plan {
  claim if succeeds { result.split_point == split_point and not result.is_flat }

  // Its bands are the file's rows, just as they were read.
  claim if succeeds {
    result.bands.size == BandRow.read.calls.size == rows.row_count(text)
      and every band in result.bands {
        any BandRow.read(_) returned row { is_band_row(band, row) }
      }
      and every BandRow.read(_) returned row {
        any band in result.bands { is_band_row(band, row) }
      }
  }

  claim if succeeds {
    every band in result.bands {
      if band.terms.loss_limit is some(limit) { limit >= split_point }
    }
  }

  var bands = List<Band>()
  var reader = Reader(:plan, text)
  while reader.next() {
    invariant BandRow.read.calls.size + reader.rows_left() == rows.row_count(text)

    bands.push(read_band(reader, split_point))
  }

  prove every BandRow.read(_) returned row {
    any band in bands { is_band_row(band, row) }
  }

  Plan.of_bands(split_point, bands) catch flaw {
    message = match flaw {
      :gap(amount) => "there's a gap: no band covers {amount} cents"
      :overlap(amount) => "there's an overlap: more than one band covers {amount} cents"
      :no_top_band(amount) => "there's no top band: no band covers {amount} cents and up"
    }

    fail Problem { source: :plan, line: none, message }
  }
}

fn read_band(reader: Reader, split_point: Cents) -> Band {
  claim if succeeds {
    BandRow.read.calls.size == 1 and last BandRow.read(_) returned row and is_band_row(result, row)
  }

  claim if succeeds and result.terms.loss_limit is some(limit) { limit >= split_point }

  row = BandRow.read(reader)
  if row.below_cents is some(below) and below <= row.from_cents {
    fail reader.problem("below_cents: must be above from_cents")
  }

  if row.loss_limit_cents is some(limit) and limit < split_point {
    fail reader.problem("loss_limit_cents: can't be below the split point, {split_point}")
  }

  terms = Terms {
    weight: row.weight,
    ballast: row.ballast_cents,
    loss_limit: row.loss_limit_cents,
    max_mod: row.max_mod,
  }

  Band { from: row.from_cents, below: row.below_cents, terms }
}

data BandRow {
  from_cents: Cents,
  below_cents: Cents?,
  weight: Weight,
  ballast_cents: Cents,
  loss_limit_cents: Cents?,
  max_mod: MaxMod?,
}

fn BandRow.read(reader: Reader) -> BandRow {
  BandRow {
    from_cents: reader.cents("from_cents").cents,
    below_cents: read_optional_cents(reader, "below_cents"),
    weight: read_weight(reader),
    ballast_cents: reader.cents("ballast_cents").cents,
    loss_limit_cents: read_optional_cents(reader, "loss_limit_cents"),
    max_mod: read_max_mod(reader),
  }
}

fn read_optional_cents(reader: Reader, column: Str) -> Cents? {
  if reader.cell(column).is_empty() { none } else { reader.cents(column).cents }
}

fn read_weight(reader: Reader) -> Weight {
  if Fraction.read(reader.cell("weight")) is some(number) and Weight.of(number) is some(weight) {
    return weight
  }

  fail reader.problem("weight: must be from 0 to 1, with at most 4 decimal places")
}

fn read_max_mod(reader: Reader) -> MaxMod? {
  cell = reader.cell("max_mod")
  if cell.is_empty() { return none }
  if Factor.read(cell) is some(number) and MaxMod.of(number) is some(most) { return most }
  fail reader.problem("max_mod: must be from 1 to 99.99, with at most 2 decimal places")
}

spec fn is_band_row(band: Band, row: BandRow) -> Bool {
  band.from == row.from_cents
    and band.below == row.below_cents
    and band.terms.weight == row.weight
    and band.terms.ballast == row.ballast_cents
    and band.terms.loss_limit == row.loss_limit_cents
    and band.terms.max_mod == row.max_mod
}

// Each case holds an amount that isn't in exactly one band.
type Flaw = gap(Cents) | overlap(Cents) | no_top_band(Cents)

spec fn cover_count(bands: [Band], amount: Int) -> Int { bands.count(band => band.covers(amount)) }

// The bands may be in any order.
fn Plan.of_bands(split_point: Cents, bands: [Band]) -> Plan {
  claim if succeeds {
    result.split_point == split_point and is_permutation(result.bands, bands)
  }

  // They're accepted if they cover every amount exactly once, and otherwise refused.
  claim if succeeds {
    every amount: Cents { cover_count(bands, amount) == 1 }
  }

  claim if fails Flaw.gap(amount) { cover_count(bands, amount) == 0 }
  claim if fails Flaw.no_top_band(amount) { cover_count(bands, amount) == 0 }
  claim if fails Flaw.overlap(amount) { cover_count(bands, amount) > 1 }

  sorted = bands.sorted_by(band => band.from)
  var uncovered_from: Cents? = 0
  for at, band in sorted {
    invariant uncovered_from == if at == 0 { 0 } else { sorted[at - 1].below }
    invariant at == 0 or sorted[0].from == 0
    invariant every done in 1..at { sorted[done - 1].below == sorted[done].from }

    // The bands so far cover each amount below that one once, and no others.
    invariant every amount: Cents {
      cover_count(sorted[..at], amount)
        == if uncovered_from is some(end) and amount >= end { 0 } else { 1 }
    }

    start = uncovered_from else fail Flaw.overlap(band.from)
    if band.from < start { fail Flaw.overlap(band.from) }
    if band.from > start { fail Flaw.gap(start) }
    uncovered_from = band.below
  }

  if uncovered_from is some(start) { fail Flaw.no_top_band(start) }
  Plan { split_point, bands: sorted, is_flat: false }
}

pub fn Plan.band_for(self, expected: Cents) -> Band {
  claim @bands.has(result) and result.covers(expected)
  claim every band in @bands {
    if band.covers(expected) { band == result }
  }

  @bands[@bands.partition_point(band => band.from <= expected) - 1]
}

pub proof fn only_one_band_covers(plan: Plan, amount: Cents, one: Band, other: Band) {
  require plan.bands.has(one), one.covers(amount)
  require plan.bands.has(other), other.covers(amount)
  claim one == other

  prove one == plan.band_for(amount)
}
