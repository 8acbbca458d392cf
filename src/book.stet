// Joins the three files into a book of employers and a store of valuations. It refuses any row that
// doesn't join up, since a mistyped id would otherwise drop a loss or count one twice.
import csv
import ./history { Histories, Store, Valuation }
import ./losses { Losses }
import ./rating { Employer, Policy }
import ./rows { ClaimRow, PolicyRow, Problem, ValuationRow }

// Everything is sorted, so that the order of the rows never shows in a worksheet.
pub type Book { pub readonly employers: List<Employer>, pub readonly store: Store }

type ListedPolicy { line: Int, employer_id: Text, policy: Policy }

pub fn Book.read(policies: Str, claims: Str, valuations: Str) -> Book {
  // The store is loaded once, with every valuation just as it was read.
  claim before Histories.load(loaded) { are_valuation_rows(loaded) }
  claim if succeeds {
    Histories.load.calls.size == 1
      and any Histories.load(_) returned store { identical(store, result.store) }
  }

  var listed = read_policies(policies)
  claim_lines = add_claims(claims, edit listed)
  store = load_store(valuations, claim_lines)
  Book { employers: group_by_employer(listed), store }
}

spec fn are_valuation_rows(valuations: [Valuation]) -> Bool {
  calls = csv.Reader.decode<ValuationRow>.calls
  valuations.size == calls.size and every at, call in calls {
    call.result is some(row)
      and valuations[at].claim_id == row.claim_id
      and valuations[at].valued_on == row.date
      and valuations[at].value == row.value_cents.cents
  }
}

fn read_policies(text: Str) -> Map<Text, ListedPolicy> {
  var listed = Map<Text, ListedPolicy>()
  rows.for_each<PolicyRow>(:policies, text, (row, line) => {
    if listed.get(row.policy) is some(earlier) {
      fail Problem(:policies, line, "policy {row.policy} is already on line {earlier.line}")
    }

    expected = Losses.of_parts(
      row.expected_primary_cents.cents, row.expected_excess_cents.cents,
    ) catch _ {
      fail Problem(:policies, line, "the expected losses are too large to add up")
    }

    policy = Policy { id: row.policy, valuation_date: row.valuation_date, expected, claim_ids: [] }
    listed[row.policy] = ListedPolicy { line, employer_id: row.employer, policy }
  })

  listed
}

// Adds each claim to its policy, and returns the line that each is on.
fn add_claims(text: Str, edit policies: Map<Text, ListedPolicy>) -> Map<Text, Int> {
  var claim_lines = Map<Text, Int>()
  rows.for_each<ClaimRow>(:claims, text, (row, line) => {
    if claim_lines.get(row.claim_id) is some(earlier) {
      fail Problem(:claims, line, "claim {row.claim_id} is already on line {earlier}")
    }

    edit listed = policies.get(row.policy)
      else fail Problem(:claims, line, "policy {row.policy} isn't in the policies file")
    listed.policy.claim_ids.push(row.claim_id)
    claim_lines[row.claim_id] = line
  })

  claim_lines
}

fn load_store(text: Str, claim_lines: Map<Text, Int>) -> Store {
  var valuations = List<Valuation>(), lines = List<Int>()
  rows.for_each<ValuationRow>(:valuations, text, (row, line) => {
    if not claim_lines.has(row.claim_id) {
      fail Problem(:valuations, line, "claim {row.claim_id} isn't in the claims file")
    }

    valuations.push(Valuation {
      claim_id: row.claim_id,
      valued_on: row.date,
      value: row.value_cents.cents,
    })

    lines.push(line)
  })

  Histories.load(valuations) catch conflict {
    later = valuations[conflict.second]
    earlier_line = lines[conflict.first]
    fail Problem(
      :valuations,
      lines[conflict.second],
      "claim {later.claim_id} has a different value for {later.valued_on} on line {earlier_line}",
    )
  }
}

fn group_by_employer(policies: Map<Text, ListedPolicy>) -> List<Employer> {
  var by_employer = Map<Text, List<Policy>>()
  for _, listed in policies {
    by_employer.get_or_insert(listed.employer_id, [])
      .push(Policy { ..listed.policy, claim_ids: listed.policy.claim_ids.sorted() })
  }

  var employers = by_employer.map((id, own) => Employer {
    id,
    policies: own.sorted_by(policy => (policy.valuation_date, policy.id[..])),
  })

  employers.sort_by(employer => employer.id[..])
  employers
}
