// Rates an employer, from its claims' values as frozen at each policy's valuation date.
import time { Date }
import ./formula { Modification, Share }
import ./history { Histories, Store, Valuation }
import ./losses { Losses, is_sum }
import ./money { Cents }
import ./plans { Band, Plan }

pub data Employer { id: Text, policies: List<Policy> }
pub data Policy { id: Text, valuation_date: Date, expected: Losses, claim_ids: List<Text> }

// A claim is left out, and has no loss, if it had no valuation by its policy's valuation date.
pub data FrozenClaim { id: Text, loss: Loss? }

// The figures that turn a claim's value into a loss, in the order that they apply.
pub data LossRules {
  medical_share: Share?,  // This is the run's.
  limit: Cents?,          // This is from the employer's band.
  split_point: Cents,     // This is the plan's.
}

pub data Loss {
  valued_on: Date,
  value: Cents,
  is_medical_only: Bool,
  before_limit: Cents,  // The value, or the share of it if the claim is medical-only.
  parts: Losses,        // They add up to less than that if it's above the band's limit.
}

pub data FrozenPolicy {
  id: Text,
  valuation_date: Date,
  expected: Losses,
  claims: List<FrozenClaim>,
  actual: Losses,
}

pub data Rating {
  employer_id: Text,
  band: Band,
  loss_rules: LossRules,
  policies: List<FrozenPolicy>,
  actual: Losses,
  expected: Losses,
  modification: Modification,
}

pub fn rate(employer: Employer, store: Store, plan: Plan, medical_share: Share? = none) -> Rating {
  claim if succeeds {
    result.employer_id == employer.id
      and result.policies.size == employer.policies.size
      and every at, policy in employer.policies { is_frozen(result.policies[at], policy) }
  }

  claim if succeeds { adds_up(result, plan, medical_share) }

  // No claim counts for more than it was valued at.
  claim if succeeds {
    every policy in result.policies {
      every each in policy.claims {
        if each.loss is some(loss) { loss.parts.total <= loss.value }
      }
    }
  }

  // No claim counts for more than the band's limit, and the mod isn't above its maximum.
  claim if succeeds and result.band.terms.loss_limit is some(limit) {
    every policy in result.policies {
      every each in policy.claims { (each.loss?.parts.total else 0) <= limit }
    }
  }

  claim if succeeds and result.band.terms.max_mod is some(most) {
    result.modification.hundredths <= most.units
  }

  claim if succeeds {
    every policy in result.policies {
      any Histories.values_as_of(_, claim_ids, date) returned answers {
        uses_answers(policy, claim_ids, date, answers)
      }
    }
  }

  // It's refused only if a total doesn't fit, or if there's nothing to divide by.
  claim if fails {
    any Losses.sum(items) failed _ { items.sum(item => item.total) > Int.max_value() }
      or (every policy in employer.policies { policy.expected.total == 0 }
        and any band in plan.bands { band.covers(0) and band.terms.ballast == 0 })
  }

  expected = Losses.sum(employer.policies.map(policy => policy.expected))
  band = plan.band_for(expected.total)
  loss_rules = LossRules {
    medical_share,
    limit: band.terms.loss_limit,
    split_point: plan.split_point,
  }

  policies = employer.policies.map(policy => freeze(policy, store, loss_rules))
  actual = Losses.sum(policies.map(policy => policy.actual))
  proof no_policy_expects_more_than_the_total(employer.policies, policies, expected)
  modification = formula.modification(actual, expected, band.terms)
  Rating { employer_id: employer.id, band, loss_rules, policies, actual, expected, modification }
}

proof fn no_policy_expects_more_than_the_total(
  policies: [Policy],
  frozen: [FrozenPolicy],
  sum: Losses,
) {
  require frozen.size == policies.size,
    every at, policy in policies { frozen[at].expected == policy.expected }
  require is_sum(sum, frozen.map(policy => policy.expected))
  claim every policy in policies { policy.expected.total <= sum.total }
}

// The mod follows from exactly the losses that the rating lists, under the band for its size.
pub spec fn adds_up(rating: Rating, plan: Plan, medical_share: Share?) -> Bool {
  plan.bands.has(rating.band)
    and rating.band.covers(rating.expected.total)
    and rating.loss_rules.medical_share == medical_share
    and rating.loss_rules.limit == rating.band.terms.loss_limit
    and rating.loss_rules.split_point == plan.split_point
    and every policy in rating.policies { policy_adds_up(policy, rating.loss_rules) }
    and is_sum(rating.actual, rating.policies.map(policy => policy.actual))
    and is_sum(rating.expected, rating.policies.map(policy => policy.expected))
    and formula.follows_formula(
      rating.modification, rating.actual, rating.expected, rating.band.terms,
    )
}

pub spec fn policy_adds_up(policy: FrozenPolicy, rules: LossRules) -> Bool {
  every each in policy.claims {
    if each.loss is some(loss) { follows_rules(loss, rules) }
  } and is_sum(policy.actual, policy.claims.filter_map(each => each.loss?.parts))
}

// The share applies first, then the limit, and then the split point.
pub spec fn follows_rules(loss: Loss, rules: LossRules) -> Bool {
  amount = loss.before_limit
  (if loss.is_medical_only and rules.medical_share is some(share) {
    formula.is_rounded(amount, share.units * loss.value, 10_000)
  } else {
    amount == loss.value
  })
    and loss.parts.total
      == (if rules.limit is some(most) and amount > most { most } else { amount })
    and loss.parts.primary == min(loss.parts.total, rules.split_point)
}

// The policy has each of its claims once, and none at a later valuation.
spec fn is_frozen(frozen: FrozenPolicy, policy: Policy) -> Bool {
  frozen.id == policy.id
    and frozen.valuation_date == policy.valuation_date
    and frozen.expected == policy.expected
    and frozen.claims.size == policy.claim_ids.size
    and every at, each in frozen.claims { each.id == policy.claim_ids[at] }
    and every each in frozen.claims {
      if each.loss is some(loss) { loss.valued_on <= policy.valuation_date }
    }
}

// The store was asked about this policy's claims and date, and its answers are used as they are.
spec fn uses_answers(
  frozen: FrozenPolicy,
  claim_ids: [Text],
  date: Date,
  answers: [Valuation?],
) -> Bool {
  date == frozen.valuation_date
    and frozen.claims.size == claim_ids.size == answers.size
    and every at, each in frozen.claims {
      each.id == claim_ids[at]
        and each.loss?.valued_on == answers[at]?.valued_on
        and each.loss?.value == answers[at]?.value
        and each.loss?.is_medical_only == answers[at]?.is_medical_only
    }
}

fn freeze(policy: Policy, store: Store, rules: LossRules) -> FrozenPolicy {
  claim if succeeds { is_frozen(result, policy) and policy_adds_up(result, rules) }

  claim if succeeds {
    last Histories.values_as_of(_, claim_ids, date) returned answers
      and uses_answers(result, claim_ids, date, answers)
  }

  valuations = store.values_as_of(policy.claim_ids, policy.valuation_date)
  claims = List.filled_by(valuations.size, at => FrozenClaim {
    id: policy.claim_ids[at],
    loss: valuations[at].map(valuation => loss_at(valuation, rules)),
  })

  FrozenPolicy {
    id: policy.id,
    valuation_date: policy.valuation_date,
    expected: policy.expected,
    actual: Losses.sum(claims.filter_map(each => each.loss?.parts)),
    claims,
  }
}

fn loss_at(valuation: Valuation, rules: LossRules) -> Loss {
  Valuation { valued_on, value, is_medical_only, .. } = valuation
  before_limit = if is_medical_only and rules.medical_share is some(share) {
    formula.share_of(value, share)
  } else {
    value
  }

  limited = if rules.limit is some(most) { min(before_limit, most) } else { before_limit }
  parts = Losses.split(limited, rules.split_point)
  Loss { valued_on, value, is_medical_only, before_limit, parts }
}
