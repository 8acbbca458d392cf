// Joins the three files into a book of employers and a store of valuations. It refuses any row that
// doesn't join up, since a mistyped id would otherwise drop a loss or count one twice.
import time { Date }
import ./clashes { Mention, clash }
import ./history { Histories, Store, Valuation }
import ./ids { is_blank_character, is_placeholder }
import ./losses { Losses }
import ./money { Cents }
import ./rating { Employer, Policy }
import ./rows { ClaimRow, PolicyRow, Problem, Source, ValuationRow, ValuationsSource }

// Everything is sorted, so that the order of the rows never shows in a worksheet.
pub type Book { pub readonly employers: List<Employer>, pub readonly store: Store }

// What the sender says that the valuations' values, and the policies' expected losses, add up to.
pub data ControlTotals { values: Cents? = none, expected: Cents? = none }

type ListedPolicy { line: Int, employer_id: Text, policy: Policy }

// In these claims, a file's rows are those that were read from it.
pub fn Book.read(
  policies: Str,
  claims: Str,
  valuations: Str,
  totals: ControlTotals = ControlTotals {},
  valuations_source: ValuationsSource = :valuations,
) -> Book {
  // As many rows are read from each file as it has rows with data.
  claim if succeeds {
    PolicyRow.read.calls.size == rows.row_count(policies)
      and ClaimRow.read.calls.size == rows.row_count(claims)
      and ValuationRow.read.calls.size == rows.row_count(valuations)
  }

  claim if succeeds { rows_add_up_to(totals) }
  claim before ValuationRow.read(reader) { reader.source == valuations_source }

  // The store is loaded once, with every valuation just as it was read.
  claim before Histories.load(loaded) { are_valuation_rows(loaded) }
  claim if succeeds {
    Histories.load.calls.size == 1
      and any Histories.load(_) returned store { identical(store, result.store) }
  }

  // A policy is in the book once if it has a row, and never has two. It's there as it was read.
  claim if succeeds {
    every id: Text {
      policy_count(result.employers, id) == policy_row_count(id) <= 1
    }
  }

  claim if succeeds {
    every employer in result.employers {
      every policy in employer.policies {
        any PolicyRow.read(_) returned row { is_policy_row(employer.id, policy, row) }
      }
    }
  }

  // The same goes for a claim, which is under the policy that its row names.
  claim if succeeds {
    every id: Text {
      claim_count(result.employers, id) == claim_row_count(id) <= 1
    }
  }

  claim if succeeds {
    every employer in result.employers {
      every policy in employer.policies {
        every id in policy.claim_ids {
          any ClaimRow.read(_) returned row { row.claim_id == id and row.policy == policy.id }
        }
      }
    }
  }

  // No valuation is for a claim that the book lacks.
  claim if succeeds {
    every ValuationRow.read(_) returned row { claim_count(result.employers, row.claim_id) == 1 }
  }

  // No employer is split in two, or is there without a policy.
  claim if succeeds {
    result.employers.all_distinct(employer => employer.id)
      and every employer in result.employers { employer.policies.size > 0 }
  }

  // No two of its employers, policies or claims have ids that clash.
  claim if succeeds {
    every one in result.employers, other in result.employers {
      not clash(:employer, one.id, other.id)
    }
  }

  claim if succeeds {
    every one: Text, other: Text {
      if clash(:policy, one, other) {
        policy_count(result.employers, one) == 0 or policy_count(result.employers, other) == 0
      }
    }
  }

  claim if succeeds {
    every one: Text, other: Text {
      if clash(:claim_id, one, other) {
        claim_count(result.employers, one) == 0 or claim_count(result.employers, other) == 0
      }
    }
  }

  var listed = read_policies(policies, totals.expected)
  clashes.refuse(:policy, listed.map((id, each) => Mention(id, each.line)))
  clashes.refuse(:employer, listed.map((_, each) => Mention(each.employer_id, each.line)))
  spec compared = listed

  claim_lines = add_claims(claims, edit listed)
  clashes.refuse(:claim_id, claim_lines.map((id, line) => Mention(id, line)))

  store = load_store(valuations_source, valuations, claim_lines, totals.values)
  employers = group_by_employer(listed)

  // Every employer's id is one of those that were compared.
  prove every employer in employers {
    any _, own in compared { own.employer_id == employer.id }
  } by {
    prove listed.get(employer.policies[0].id)?.employer_id == employer.id
  }

  Book { employers, store }
}

pub spec fn rows_add_up_to(totals: ControlTotals) -> Bool {
  (if totals.values is some(total) { values_sum() == total })
    and (if totals.expected is some(total) { expected_sum() == total })
}

pub spec fn rows_have_real_ids() -> Bool {
  (every PolicyRow.read(_) returned row { is_real_id(row.policy) and is_real_id(row.employer) })
    and (every ClaimRow.read(_) returned row {
      is_real_id(row.claim_id) and is_real_id(row.policy)
    })
    and (every ValuationRow.read(_) returned row { is_real_id(row.claim_id) })
}

spec fn is_real_id(id: Text) -> Bool {
  not is_placeholder(id) and not id.chars.any(is_blank_character)
}

pub spec fn rows_have_real_dates() -> Bool {
  (every PolicyRow.read(_) returned row { is_real_date(row.valuation_date) })
    and (every ValuationRow.read(_) returned row { is_real_date(row.date) })
}

spec fn is_real_date(date: Date) -> Bool {
  1901_01_01 <= date.year * 10_000 + date.month * 100 + date.day <= 2199_12_31
}

spec fn values_sum() -> Int {
  ValuationRow.read.calls.sum(call => call.result?.value_cents.cents else 0)
}

spec fn expected_sum() -> Int {
  PolicyRow.read.calls.sum(call => match call.result {
    some(row) => row.expected_primary_cents.cents + row.expected_excess_cents.cents
    none => 0
  })
}

spec fn policy_count(employers: [Employer], id: Text) -> Int {
  employers.sum(employer => employer.policies.count(policy => policy.id == id))
}

spec fn claim_count(employers: [Employer], id: Text) -> Int {
  employers.sum(employer => employer.policies.sum(policy => policy.claim_ids.count_of(id)))
}

spec fn is_policy_row(employer_id: Text, policy: Policy, row: PolicyRow) -> Bool {
  employer_id == row.employer
    and policy.id == row.policy
    and policy.valuation_date == row.valuation_date
    and policy.expected.primary == row.expected_primary_cents.cents
    and policy.expected.excess == row.expected_excess_cents.cents
}

spec fn policy_row_count(id: Text) -> Int {
  PolicyRow.read.calls.count(call => call.result is some(row) and row.policy == id)
}

spec fn claim_row_count(id: Text) -> Int {
  ClaimRow.read.calls.count(call => call.result is some(row) and row.claim_id == id)
}

spec fn are_valuation_rows(valuations: [Valuation]) -> Bool {
  calls = ValuationRow.read.calls
  valuations.size == calls.size and every at, call in calls {
    call.result is some(row)
      and valuations[at].claim_id == row.claim_id
      and valuations[at].valued_on == row.date
      and valuations[at].value == row.value_cents.cents
      and valuations[at].is_medical_only == row.medical_only
  }
}

// A file that lost rows can still be valid, so only its sender's total can show the loss.
fn refuse_wrong_total(source: Source, sum: i128, control_total: Cents?) {
  if control_total is some(total) and sum != total {
    fail Problem {
      source,
      line: none,
      message: "the rows add up to {sum} cents, but the control total is {total}",
    }
  }
}

fn read_policies(text: Str, control_total: Cents?) -> Map<Text, ListedPolicy> {
  claim if succeeds { PolicyRow.read.calls.size == rows.row_count(text) }
  claim if succeeds and control_total is some(total) { expected_sum() == total }
  claim if succeeds {
    every id: Text { policy_row_count(id) == Int(result.has(id)) }
  }

  claim if succeeds {
    every id, found in result {
      found.policy.id == id
        and found.policy.claim_ids.is_empty()
        and any PolicyRow.read(_) returned row {
          is_policy_row(found.employer_id, found.policy, row)
        }
    }
  }

  var listed = Map<Text, ListedPolicy>(), sum: i128 = 0
  var reader = rows.Reader(:policies, text)
  while reader.next() {
    invariant PolicyRow.read.calls.size + reader.rows_left() == rows.row_count(text)
    invariant sum == expected_sum()

    row = PolicyRow.read(reader)
    if listed.get(row.policy) is some(earlier) {
      fail reader.problem("policy {row.policy} is already on line {earlier.line}")
    }

    expected = Losses.of_parts(
      row.expected_primary_cents.cents, row.expected_excess_cents.cents,
    ) catch _ {
      fail reader.problem("the expected losses are too large to add up")
    }

    policy = Policy { id: row.policy, valuation_date: row.valuation_date, expected, claim_ids: [] }
    listed[row.policy] = ListedPolicy { line: reader.line(), employer_id: row.employer, policy }
    sum += expected.total
  }

  refuse_wrong_total(:policies, sum, control_total)
  listed
}

// Adds each claim to its policy, and returns the line that each is on.
fn add_claims(text: Str, edit policies: Map<Text, ListedPolicy>) -> Map<Text, Int> {
  proved require every _, listed in policies { listed.policy.claim_ids.is_empty() }
  claim if succeeds { ClaimRow.read.calls.size == rows.row_count(text) }
  claim if succeeds {
    every id: Text { claim_row_count(id) == Int(result.has(id)) }
  }

  claim if succeeds {
    every id: Text { listed_count(policies, id) == Int(result.has(id)) }
  }

  claim if succeeds {
    every policy_id, listed in policies {
      every id in listed.policy.claim_ids {
        any ClaimRow.read(_) returned row { row.claim_id == id and row.policy == policy_id }
      }
    }
  }

  claim every id: Text { policies.has(id) == (old policies).has(id) }
  claim every id, now in policies {
    (old policies).get(id) is some(was) and is_same_policy(was, now.employer_id, now.policy)
  }

  var claim_lines = Map<Text, Int>()
  var reader = rows.Reader(:claims, text)
  while reader.next() {
    invariant ClaimRow.read.calls.size + reader.rows_left() == rows.row_count(text)

    // Each claim so far is under exactly one policy.
    invariant every id: Text { listed_count(policies, id) == Int(claim_lines.has(id)) }

    row = ClaimRow.read(reader)
    if claim_lines.get(row.claim_id) is some(earlier) {
      fail reader.problem("claim {row.claim_id} is already on line {earlier}")
    }

    edit listed = policies.get(row.policy)
      else fail reader.problem("policy {row.policy} isn't in the policies file")
    listed.policy.claim_ids.push(row.claim_id)
    claim_lines[row.claim_id] = reader.line()
  }

  claim_lines
}

fn load_store(
  source: ValuationsSource,
  text: Str,
  claim_lines: Map<Text, Int>,
  control_total: Cents?,
) -> Store {
  claim if succeeds { ValuationRow.read.calls.size == rows.row_count(text) }
  claim if succeeds and control_total is some(total) { values_sum() == total }
  claim if succeeds {
    every ValuationRow.read(_) returned row { claim_lines.has(row.claim_id) }
  }

  var valuations = List<Valuation>(), lines = List<Int>(), sum: i128 = 0
  var reader = rows.Reader(source, text)
  while reader.next() {
    invariant ValuationRow.read.calls.size + reader.rows_left() == rows.row_count(text)
    invariant sum == values_sum()

    row = ValuationRow.read(reader)
    if not claim_lines.has(row.claim_id) {
      fail reader.problem("claim {row.claim_id} isn't in the claims file")
    }

    valuations.push(Valuation {
      claim_id: row.claim_id,
      valued_on: row.date,
      value: row.value_cents.cents,
      is_medical_only: row.medical_only,
    })

    lines.push(reader.line())
    sum += row.value_cents.cents
  }

  refuse_wrong_total(source, sum, control_total)
  Histories.load(valuations) catch conflict {
    later = valuations[conflict.second]
    earlier_line = lines[conflict.first]
    what = if later.value != valuations[conflict.first].value { "value" } else { "medical_only" }
    fail Problem(
      source,
      lines[conflict.second],
      "claim {later.claim_id} has a different {what} for {later.valued_on} on line {earlier_line}",
    )
  }
}

fn group_by_employer(policies: Map<Text, ListedPolicy>) -> List<Employer> {
  proved require every id, listed in policies { listed.policy.id == id }
  claim result.all_distinct(employer => employer.id)
  claim every employer in result { employer.policies.size > 0 }
  claim every id: Text { policy_count(result, id) == Int(policies.has(id)) }
  claim every id: Text { claim_count(result, id) == listed_count(policies, id) }
  claim every employer in result {
    every policy in employer.policies {
      policies.get(policy.id) is some(listed)
        and is_same_policy(listed, employer.id, policy)
        and is_permutation(policy.claim_ids, listed.policy.claim_ids)
    }
  }

  var by_employer = Map<Text, List<Policy>>()
  for _, listed in policies {
    invariant every id: Text {
      by_employer.values().sum(own => own.count(policy => policy.id == id))
        == Int(policies.has(id) and not _rest.has(id))
    }

    invariant every id: Text {
      by_employer.values().sum(own => own.sum(policy => policy.claim_ids.count_of(id)))
          + _rest.entry_list().sum(later => later.value.policy.claim_ids.count_of(id))
        == listed_count(policies, id)
    }

    invariant every employer_id, own in by_employer {
      own.size > 0 and every policy in own {
        policies.get(policy.id) is some(source)
          and is_same_policy(source, employer_id, policy)
          and is_permutation(policy.claim_ids, source.policy.claim_ids)
      }
    }

    by_employer.get_or_insert(listed.employer_id, [])
      .push(Policy { ..listed.policy, claim_ids: listed.policy.claim_ids.sorted() })
  }

  sorted_employers(by_employer)
}

fn sorted_employers(by_employer: Map<Text, List<Policy>>) -> List<Employer> {
  claim result.all_distinct(employer => employer.id)
  claim every employer in result {
    by_employer.get(employer.id) is some(own) and is_permutation(employer.policies, own)
  }

  claim every id: Text {
    policy_count(result, id)
      == by_employer.values().sum(own => own.count(policy => policy.id == id))
  }

  claim every id: Text {
    claim_count(result, id)
      == by_employer.values().sum(own => own.sum(policy => policy.claim_ids.count_of(id)))
  }

  var employers = List<Employer>()
  for employer_id, own in by_employer {
    employers.push(Employer {
      id: employer_id,
      policies: own.sorted_by(policy => (policy.valuation_date, policy.id[..])),
    })
  }

  employers.sort_by(employer => employer.id[..])
  employers
}

spec fn is_same_policy(listed: ListedPolicy, employer_id: Text, policy: Policy) -> Bool {
  listed.employer_id == employer_id
    and policy.id == listed.policy.id
    and policy.valuation_date == listed.policy.valuation_date
    and policy.expected == listed.policy.expected
}

spec fn listed_count(policies: Map<Text, ListedPolicy>, id: Text) -> Int {
  policies.values().sum(listed => listed.policy.claim_ids.count_of(id))
}
