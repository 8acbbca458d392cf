import sim
import tasks
import ./formula { Share, Terms }
import ./helpers { date }
import ./history { valued }

const plan = Plan.flat(500, Terms { weight: 0.5, ballast: 1000 })

fn policy(id: Str, day: Str, take claim_ids: List<Text>) -> Policy {
  Policy { id, valuation_date: date(day), expected: Losses.of_parts(200, 300), claim_ids }
}

test "each policy's claims are frozen at its own date" {
  store = Histories.load([
    valued("a", "2025-01-01", 400),
    valued("a", "2026-01-01", 9000),
    valued("b", "2025-07-02", 9000),
    valued("c", "2025-01-01", 100),
    valued("c", "2026-01-01", 800),
  ])
  policies: List<Policy> = [policy("p", "2025-07-01", ["a", "b"]), policy("q", "2026-07-01", ["c"])]
  rating = rate(Employer { id: "acme", policies }, store, plan)
  expect rating.policies.flat_map(each => each.claims) == [
    FrozenClaim {
      id: "a",
      loss: Loss {
        valued_on: date("2025-01-01"),
        value: 400,
        is_medical_only: false,
        before_limit: 400,
        parts: Losses.of_parts(400, 0),
      },
    },
    FrozenClaim { id: "b", loss: none },
    FrozenClaim {
      id: "c",
      loss: Loss {
        valued_on: date("2026-01-01"),
        value: 800,
        is_medical_only: false,
        before_limit: 800,
        parts: Losses.of_parts(500, 300),
      },
    },
  ]
  expect rating.actual == Losses.of_parts(900, 300)
  expect rating.expected == Losses.of_parts(400, 600)
  expect rating.modification.hundredths == 118  // (900 + 450 + 1000) / (1000 + 1000)
}

fn rating_of(
  values: [Cents],
  generated: Plan,
  share: Share? = none,
  is_medical_only: Bool = false,
) -> Rating {
  valuations = List.filled_by(values.size, at => Valuation {
    ..valued("c{at}", "2025-01-01", values[at]),
    is_medical_only,
  })

  claim_ids = valuations.map(valuation => valuation.claim_id)
  employer = Employer { id: "acme", policies: [policy("p", "2025-07-01", claim_ids)] }
  rate(employer, Histories.load(valuations), generated, share)
}

test "a loss is limited before it's split, and expected losses aren't limited" {
  limited = Plan.flat(100, Terms { weight: 0.5, ballast: 1000, loss_limit: 150 })
  rating = rating_of([149, 150, 151], limited)
  expect rating.policies[0].claims.map(each => each.loss?.parts.total) == [149, 150, 150]
  expect rating.actual == Losses.of_parts(300, 149)
  expect rating.expected == Losses.of_parts(200, 300)
}

test "a total is too large only if the limited losses don't fit" {
  most = Int.max_value()
  terms = Terms { weight: 0.5, ballast: 1000, loss_limit: most / 2 }
  expect rating_of([most, most, 1], Plan.flat(500, terms)).actual.total == most
  expect rating_of([most, most, 2], Plan.flat(500, terms)) fails losses.TooLarge {}
}

test "a medical-only claim is reduced, then limited, and then split" {
  limited = Plan.flat(100, Terms { weight: 0.5, ballast: 1000, loss_limit: 150 })
  rating = rating_of([199, 298, 299, 301], limited, 0.5, is_medical_only: true)
  expect rating.policies[0].claims.map(each => each.loss?.parts.total) == [100, 149, 150, 150]
  expect rating.actual == Losses.of_parts(400, 149)
  expect rating.expected == Losses.of_parts(200, 300)
  expect rating_of([149], limited, 0.5).actual.total == 149
}

test "a total is too large only if the reduced losses don't fit" {
  most = Int.max_value()
  expect rating_of([most, most - 1], plan, 0.5, is_medical_only: true).actual.total == most
  expect rating_of([most, most], plan, 0.5, is_medical_only: true) fails losses.TooLarge {}
}

fn mod_of(values: [u32], generated: Plan, share: Share?, is_medical_only: Bool) -> i128 {
  rating_of(
    values.map(value => Cents(value)),
    generated,
    share,
    is_medical_only,
  ).modification.hundredths
}

// fairness.stet proves this from the store's answers on. Here the real store gives them.
test "adding a claim, and then raising it, never lowers the mod" (
  others: List<u32>,
  one: u32,
  another: u32,
  split_point: Cents,
  terms: Terms,
  share: Share?,
  is_medical_only: Bool,
) {
  generated = Plan.flat(split_point, terms)
  with_new_claim = mod_of(others + [min(one, another)], generated, share, is_medical_only)
  expect mod_of(others, generated, share, is_medical_only) <= with_new_claim
  expect with_new_claim <= mod_of(others + [max(one, another)], generated, share, is_medical_only)
}

test "a wrong answer from the store stops the rating" {
  sim.allow_panics(1)
  answer: List<Valuation?> = match each(0..3) {
    0 => [valued("a", "2025-07-02", 1)]  // It's a day too late.
    1 => [valued("b", "2025-07-01", 1)]  // It's another claim's.
    else => []
  }

  employer = Employer { id: "acme", policies: [policy("p", "2025-07-01", ["a"])] }
  Histories.values_as_of.answer_next(answer)
  expect tasks.isolated(() => rate(employer, Histories.load([]), plan)) fails tasks.StopReport {
    ..,
  }
}
