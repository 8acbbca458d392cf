// The store of every claim's valuation history. It's written in Rust, in history.rs.
import time { Date }
import ./money { Cents }

// What a claim was worth from a date on: its whole value, and not a change to an earlier one. The
// mark is dated too, since a medical-only claim may go on to cost work time.
pub data Valuation { claim_id: Text, valued_on: Date, value: Cents, is_medical_only: Bool = false }

// Two valuations give one claim different values or marks on one day. These are their positions in
// the list that was loaded.
pub data Conflict { first: Size, second: Size }

// It can't be changed once it's loaded, so a query always gets the same answer.
pub foreign type Store

pub port Histories {
  // The valuations may be in any order, and an exact repeat is harmless. If there are several
  // conflicts, it reports the one that a reader of the list would meet first.
  load(valuations: [Valuation]) readonly -> Store fails Conflict

  // Returns each claim's last valuation on or before the date, or none if it has none by then.
  Store.values_as_of(self, claim_ids: [Text], date: Date) readonly -> List<Valuation?>
    guarded claim result.size == claim_ids.size
    guarded claim every at, answer in result {
      if answer is some(found) { found.valued_on <= date and found.claim_id == claim_ids[at] }
    }
}
