// A bureau's rating plan, which sets an employer's terms by its size.
import ./formula { Terms }
import ./money { Cents }

// The terms for the employers whose expected losses are in a range. The top band has no end.
pub data Band { from: Cents, below: Cents?, terms: Terms }
  where if below is some(end) { from < end }

pub spec fn Band.covers(self, amount: Int) -> Bool {
  @from <= amount and if @below is some(end) { amount < end }
}

pub type Plan { pub readonly split_point: Cents, pub readonly bands: List<Band> }
  claim are_end_to_end(@bands)

// The first starts at 0, each ends where the next one starts, and only the last has no end.
spec fn are_end_to_end(bands: [Band]) -> Bool {
  bands.first()?.from == 0 and every at, band in bands { band.below == bands.get(at + 1)?.from }
}

// The same terms for employers of every size.
pub fn Plan.flat(split_point: Cents, terms: Terms) -> Plan {
  Plan { split_point, bands: [Band { from: 0, below: none, terms }] }
}

// Each case holds an amount that isn't in exactly one band.
type Flaw = gap(Cents) | overlap(Cents) | no_top_band(Cents)

spec fn cover_count(bands: [Band], amount: Int) -> Int { bands.count(band => band.covers(amount)) }

// The bands may be in any order.
fn Plan.of_bands(split_point: Cents, bands: [Band]) -> Plan {
  claim if succeeds {
    result.split_point == split_point and is_permutation(result.bands, bands)
  }

  // They're accepted if they cover every amount exactly once, and otherwise refused.
  claim if succeeds {
    every amount: Cents { cover_count(bands, amount) == 1 }
  }

  claim if fails Flaw.gap(amount) { cover_count(bands, amount) == 0 }
  claim if fails Flaw.no_top_band(amount) { cover_count(bands, amount) == 0 }
  claim if fails Flaw.overlap(amount) { cover_count(bands, amount) > 1 }

  sorted = bands.sorted_by(band => band.from)
  var uncovered_from: Cents? = 0
  for band in sorted {
    start = uncovered_from else fail Flaw.overlap(band.from)
    if band.from < start { fail Flaw.overlap(band.from) }
    if band.from > start { fail Flaw.gap(start) }
    uncovered_from = band.below
  }

  if uncovered_from is some(start) { fail Flaw.no_top_band(start) }
  Plan { split_point, bands: sorted }
}

pub fn Plan.band_for(self, expected: Cents) -> Band {
  claim @bands.has(result) and result.covers(expected)

  @bands[@bands.partition_point(band => band.from <= expected) - 1]
}
