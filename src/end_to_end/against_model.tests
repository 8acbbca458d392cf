// Compares the whole command with the plain model in model.tests.
import server/scenarios { CommandResult }
import ../helpers { Day, look_alike_ids }
import ./drafts { Draft, FlatOptions, PlanDraft, first_distinct_id, with_ids }
import ./model { Amount, ModelClaim, ModelPlan, ModelPolicy, ModelValue, TenThousandths }
import ./runs { with_rows }
import ./shuffled { run_shuffled }

fn compare_with_model(policies: [ModelPolicy], plan: ModelPlan, seeds: (u8, u8)) {
  with_rows("", "", "", () => {
    outcome = run_shuffled(policies, plan, seeds.0)
    if model.splits_an_employer(policies) {
      expect outcome.exit_code == 1 and outcome.stdout == ""
      expect outcome.stderr.starts_with("mods: p.csv:") and outcome.stderr.contains(" looks like ")
      return
    }

    expect CommandResult { ..outcome, stdout: model.without_padding(outcome.stdout) }
      == model.outcome(policies, plan)

    expect run_shuffled(policies, plan, seeds.1) == outcome
  })
}

fn valued_once(id: Str, amount: Amount) -> ModelClaim {
  ModelClaim { id, history: Map.of_pairs([(Day.new_year, ModelValue { amount })]) }
}

test "the worksheets match a plain model, whatever the order of the rows" (
  drafts: List<Draft>,
  first_id: u8,
  options: FlatOptions,
  seeds: (u8, u8),
) with scenarios {
  compare_with_model(with_ids(drafts, Int(first_id) % look_alike_ids.size), options.plan(), seeds)
}

test "under a plan, the worksheets match the model, whatever the order of the bands" (
  drafts: List<Draft>,
  plan: PlanDraft,
  seeds: (u8, u8),
) with scenarios {
  policies = with_ids(drafts, first_distinct_id)
  compare_with_model(policies, plan.plan_for(policies), seeds)
}

test "with a share, the worksheets match the model, with or without a plan" (
  drafts: List<Draft>,
  options: FlatOptions,
  plan: PlanDraft?,
  share: TenThousandths,
  seeds: (u8, u8),
) with scenarios {
  policies = with_ids(drafts, first_distinct_id)
  chosen = plan?.plan_for(policies, share) else options.plan(share)
  compare_with_model(policies, chosen, seeds)
}

// Each id is a policy and a claim, and an employer unless it respells an earlier one. They're tried
// apart, and then gathered under one employer or one policy, where their order shows.
test "ids that look alike are never mixed up" with scenarios {
  var policies = List.filled_by(look_alike_ids.size, at => {
    id = look_alike_ids[at]
    amount = Amount { leading: u16(at + 1), zeros: 3 }
    claims: List<ModelClaim> = [valued_once(id, amount)]
    employer = look_alike_ids.first_where(other => model.is_same_employer(other, id)) else id
    ModelPolicy { id, employer, day: :new_year, primary: amount, excess: amount, claims }
  })

  match each(0..3) {
    0 => {}
    1 => for edit policy in policies { policy.employer = "a" }
    else => policies = [ModelPolicy { ..policies[0], claims: policies.flat_map(one => one.claims) }]
  }

  amount = Amount { leading: 20_000 }
  compare_with_model(
    policies,
    FlatOptions { split_point: amount, weight: 1, ballast: amount }.plan(),
    (0, 1),
  )
}

test "the worksheets match the model at every size of amount" with scenarios {
  zeros = each(0..=12)
  amount = List.filled_by(5, at => Amount { leading: u16(65_431 - 9_973 * at), zeros, plus: 7 })
  policy = ModelPolicy {
    id: "p",
    employer: "acme",
    day: :new_year,
    primary: amount[3],
    excess: amount[4],
    claims: List.filled_by(3, at => valued_once("c{at}", amount[at])),
  }

  plan = FlatOptions { split_point: amount[1], weight: 1234, ballast: amount[0] }.plan()
  compare_with_model([policy], plan, (0, 1))
}

test "a share matches the model at every size of amount" with scenarios {
  amount = Amount { leading: 65_431, zeros: each(0..=12), plus: 7 }
  history = Map.of_pairs([(Day.new_year, ModelValue { amount, is_medical_only: true })])
  claims: List<ModelClaim> = [ModelClaim { id: "c", history }]
  policy = ModelPolicy {
    id: "p",
    employer: "e",
    day: :new_year,
    primary: amount,
    excess: amount,
    claims,
  }

  options = FlatOptions { split_point: Amount { leading: 500 }, weight: 1234, ballast: amount }
  compare_with_model([policy], options.plan(medical_share: 7777), (0, 1))
}
