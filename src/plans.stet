// A bureau's rating plan, which sets an employer's terms by its size.
import ./formula { Terms }
import ./money { Cents }

// The terms for the employers whose expected losses are in a range. The top band has no end.
pub data Band { from: Cents, below: Cents?, terms: Terms }

pub spec fn Band.covers(self, amount: Int) -> Bool {
  @from <= amount and if @below is some(end) { amount < end }
}

pub type Plan { pub readonly split_point: Cents, pub readonly bands: List<Band> }
  claim are_end_to_end(@bands)

// The first starts at 0, each ends where the next one starts, and only the last has no end.
spec fn are_end_to_end(bands: [Band]) -> Bool {
  bands.first()?.from == 0
    and every at, band in bands { band.below == bands.get(at + 1)?.from }
    and every band in bands { band.covers(band.from) }
}

// The same terms for employers of every size.
pub fn Plan.flat(split_point: Cents, terms: Terms) -> Plan {
  Plan { split_point, bands: [Band { from: 0, below: none, terms }] }
}

pub fn Plan.band_for(self, expected: Cents) -> Band {
  claim @bands.has(result) and result.covers(expected)

  @bands[@bands.partition_point(band => band.from <= expected) - 1]
}
