// Proves that an employer never gains from a worse claim, or loses by a medical share. Each rule
// compares any two ratings that add up, as `rating.rate` claims that all of its own do.
import ./formula { Share }
import ./losses { Losses }
import ./plans { Plan }
import ./rating {
  FrozenClaim, FrozenPolicy, Loss, LossRules, Rating, adds_up, follows_rules, policy_adds_up,
}

// Any number of claims may be raised at once, and a claim that was left out may gain a value. With
// a share, a claim that had a value mustn't become medical-only, since that can make its loss
// smaller.
pub proof fn raising_claims_never_lowers_the_mod(
  earlier: Rating,
  later: Rating,
  plan: Plan,
  share: Share?,
) {
  require are_comparable(earlier, later, plan, share)
  require every at, policy in earlier.policies {
    are_raised(policy.claims, later.policies[at].claims, share)
  }

  claim earlier.modification.hundredths <= later.modification.hundredths

  losses_never_change_the_band(earlier, later, plan, share)
  prove every at, policy in earlier.policies { is_no_smaller(policy, later.policies[at]) } by {
    raised_claims_add_up_to_more(policy, later.policies[at], earlier.loss_rules)
  }

  larger_policies_never_lower_the_mod(earlier, later, plan)
}

// The new claim may be in any policy, at any position, and with any value or none.
pub proof fn adding_a_claim_never_lowers_the_mod(
  earlier: Rating,
  later: Rating,
  plan: Plan,
  share: Share?,
  policy_at: Int,
  claim_at: Int,
) {
  require are_comparable(earlier, later, plan, share)
  require 0 <= policy_at < later.policies.size,
    0 <= claim_at < later.policies[policy_at].claims.size
  require every at, policy in later.policies {
    earlier.policies[at].claims
      == if at == policy_at { policy.claims.without(claim_at) } else { policy.claims }
  }

  claim earlier.modification.hundredths <= later.modification.hundredths

  // Both ratings have the same limit, so the other claims count for what they did.
  losses_never_change_the_band(earlier, later, plan, share)
  prove every at, policy in earlier.policies { is_no_smaller(policy, later.policies[at]) } by {
    totals_by_claim(policy, earlier.loss_rules)
    totals_by_claim(later.policies[at], later.loss_rules)
  }

  larger_policies_never_lower_the_mod(earlier, later, plan)
}

// The same values are rated under one plan, with a share and without one.
pub proof fn a_share_only_lowers_medical_claims(
  reduced: Rating,
  whole: Rating,
  plan: Plan,
  share: Share?,
) {
  require adds_up(reduced, plan, share), adds_up(whole, plan, none)
  require reduced.policies.size == whole.policies.size,
    every at, policy in reduced.policies { have_same_values(policy, whole.policies[at]) }

  claim every at, policy in reduced.policies {
    only_medical_claims_are_lower(policy.claims, whole.policies[at].claims, share)
  }

  claim reduced.modification.hundredths <= whole.modification.hundredths
  claim if is_one(share) {
    reduced.modification.hundredths == whole.modification.hundredths
  }

  prove reduced.expected == whole.expected

  plans.only_one_band_covers(plan, reduced.expected.total, reduced.band, whole.band)
  prove every at, policy in reduced.policies {
    only_medical_claims_are_lower(policy.claims, whole.policies[at].claims, share)
      and is_no_smaller(policy, whole.policies[at])
      and if is_one(share) { is_no_smaller(whole.policies[at], policy) }
  } by {
    reduced_claims_add_up_to_less(policy, whole.policies[at], reduced.loss_rules)
  }

  larger_policies_never_lower_the_mod(reduced, whole, plan)
  if is_one(share) { larger_policies_never_lower_the_mod(whole, reduced, plan) }
}

spec fn is_one(share: Share?) -> Bool { share == 1 }

spec fn have_same_values(one: FrozenPolicy, other: FrozenPolicy) -> Bool {
  one.expected == other.expected
    and one.claims.size == other.claims.size
    and every at, each in one.claims { each.loss?.value == other.claims[at].loss?.value }
}

// With a share of 1, none is lower.
spec fn only_medical_claims_are_lower(
  reduced: [FrozenClaim],
  whole: [FrozenClaim],
  share: Share?,
) -> Bool {
  reduced.size == whole.size and every at, each in reduced {
    if each.loss?.is_medical_only == true and not is_one(share) {
      primary(each) <= primary(whole[at]) and excess(each) <= excess(whole[at])
    } else {
      primary(each) == primary(whole[at]) and excess(each) == excess(whole[at])
    }
  }
}

proof fn reduced_claims_add_up_to_less(
  reduced: FrozenPolicy,
  whole: FrozenPolicy,
  rules: LossRules,
) {
  require policy_adds_up(reduced, rules),
    policy_adds_up(whole, LossRules { ..rules, medical_share: none })
  require have_same_values(reduced, whole)
  claim only_medical_claims_are_lower(reduced.claims, whole.claims, rules.medical_share)
  claim is_no_smaller(reduced, whole)
  claim if is_one(rules.medical_share) { is_no_smaller(whole, reduced) }

  prove only_medical_claims_are_lower(reduced.claims, whole.claims, rules.medical_share)

  totals_by_claim(reduced, rules)
  totals_by_claim(whole, LossRules { ..rules, medical_share: none })
}

// They're rated under one plan and share, and their policies have the same expected losses.
spec fn are_comparable(earlier: Rating, later: Rating, plan: Plan, share: Share?) -> Bool {
  adds_up(earlier, plan, share)
    and adds_up(later, plan, share)
    and earlier.policies.size == later.policies.size
    and every at, policy in earlier.policies { policy.expected == later.policies[at].expected }
}

proof fn losses_never_change_the_band(earlier: Rating, later: Rating, plan: Plan, share: Share?) {
  require are_comparable(earlier, later, plan, share)
  claim earlier.expected == later.expected and earlier.band == later.band

  prove earlier.expected == later.expected

  plans.only_one_band_covers(plan, earlier.expected.total, earlier.band, later.band)
}

spec fn are_raised(earlier: [FrozenClaim], later: [FrozenClaim], share: Share?) -> Bool {
  earlier.size == later.size and every at, each in earlier {
    value(each) <= value(later[at]) and (share is none or not becomes_medical_only(each, later[at]))
  }
}

spec fn becomes_medical_only(earlier: FrozenClaim, later: FrozenClaim) -> Bool {
  earlier.loss?.is_medical_only == false and later.loss?.is_medical_only == true
}

spec fn value(each: FrozenClaim) -> Int { each.loss?.value else 0 }
spec fn primary(each: FrozenClaim) -> Int { each.loss?.parts.primary else 0 }
spec fn excess(each: FrozenClaim) -> Int { each.loss?.parts.excess else 0 }

spec fn is_no_smaller(earlier: FrozenPolicy, later: FrozenPolicy) -> Bool {
  earlier.actual.primary <= later.actual.primary and earlier.actual.excess <= later.actual.excess
}

proof fn totals_by_claim(policy: FrozenPolicy, rules: LossRules) {
  require policy_adds_up(policy, rules)
  claim policy.actual.primary == policy.claims.sum(each => primary(each))
  claim policy.actual.excess == policy.claims.sum(each => excess(each))

  left_out_claims_add_nothing(policy.claims)
}

proof fn left_out_claims_add_nothing(claims: [FrozenClaim]) {
  claim claims.filter_map(each => each.loss?.parts).sum(parts => parts.primary)
    == claims.sum(each => primary(each))
  claim claims.filter_map(each => each.loss?.parts).sum(parts => parts.excess)
    == claims.sum(each => excess(each))

  if claims.size > 0 { left_out_claims_add_nothing(claims[..claims.size - 1]) }
}

proof fn larger_items_add_up_to_more(smaller: [Losses], larger: [Losses]) {
  require smaller.size == larger.size
  require every at, item in smaller {
    item.primary <= larger[at].primary and item.excess <= larger[at].excess
  }

  claim smaller.sum(item => item.primary) <= larger.sum(item => item.primary)
  claim smaller.sum(item => item.excess) <= larger.sum(item => item.excess)
}

proof fn a_raised_claim_counts_for_more(earlier: Loss, later: Loss, rules: LossRules) {
  require follows_rules(earlier, rules), follows_rules(later, rules)
  require earlier.value <= later.value
  require rules.medical_share is none or earlier.is_medical_only or not later.is_medical_only
  claim earlier.parts.primary <= later.parts.primary and earlier.parts.excess <= later.parts.excess
}

proof fn raised_claims_add_up_to_more(
  earlier: FrozenPolicy,
  later: FrozenPolicy,
  rules: LossRules,
) {
  require policy_adds_up(earlier, rules), policy_adds_up(later, rules)
  require are_raised(earlier.claims, later.claims, rules.medical_share)
  claim is_no_smaller(earlier, later)

  prove every at, each in earlier.claims {
    primary(each) <= primary(later.claims[at]) and excess(each) <= excess(later.claims[at])
  } by {
    if each.loss is some(one) and later.claims[at].loss is some(other) {
      a_raised_claim_counts_for_more(one, other, rules)
    }
  }

  totals_by_claim(earlier, rules)
  totals_by_claim(later, rules)
}

proof fn larger_policies_never_lower_the_mod(earlier: Rating, later: Rating, plan: Plan) {
  require adds_up(earlier, plan, earlier.loss_rules.medical_share),
    adds_up(later, plan, later.loss_rules.medical_share)
  require earlier.expected == later.expected, earlier.band == later.band
  require earlier.policies.size == later.policies.size
  require every at, policy in earlier.policies { is_no_smaller(policy, later.policies[at]) }
  claim earlier.modification.hundredths <= later.modification.hundredths

  larger_items_add_up_to_more(
    earlier.policies.map(policy => policy.actual),
    later.policies.map(policy => policy.actual),
  )

  formula.the_formula_keeps_order(
    earlier.actual, earlier.modification, later.actual, later.modification, earlier.expected,
    earlier.band.terms,
  )
}
