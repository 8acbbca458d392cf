// What's generated for a comparison with the model, and how it becomes a valid book and plan.
import ../helpers { Day, look_alike_ids }
import ./model { Amount, ModelBand, ModelClaim, ModelPlan, ModelPolicy, ModelValue, TenThousandths }

// A generated policy, which has no ids yet.
pub data Draft {
  employer: EmployerNumber,
  day: Day,
  primary: Amount,
  excess: Amount,
  histories: List<Map<Day, ModelValue>>,
}

type EmployerNumber = Int where 0 <= it <= 4  // With so few, policies often share one.

// Gives each number a different id, and neighbors ones that look alike.
fn nth_id(number: Int) -> Text {
  id = look_alike_ids[number % look_alike_ids.size]
  round = number / look_alike_ids.size
  if round == 0 { id } else { "{id}/{round}" }
}

// Employers, policies and claims all draw on the same ids, from the given one on.
pub fn with_ids(drafts: [Draft], first_id: Int) -> List<ModelPolicy> {
  var policies = List<ModelPolicy>(), next_claim = first_id
  for at, draft in drafts {
    policies.push(ModelPolicy {
      id: nth_id(first_id + at),
      employer: nth_id(first_id + draft.employer),
      day: draft.day,
      primary: draft.primary,
      excess: draft.excess,
      claims: List.filled_by(draft.histories.size, own => ModelClaim {
        id: nth_id(next_claim + own),
        history: draft.histories[own],
      }),
    })

    next_claim += draft.histories.size
  }

  policies
}

// From this one on, the five employers' ids are different enough to be rated.
pub const first_distinct_id = 8

pub data FlatOptions { split_point: Amount, weight: TenThousandths, ballast: Amount }

pub fn FlatOptions.plan(self, medical_share: TenThousandths? = none) -> ModelPlan {
  ModelPlan {
    split_point: @split_point,
    bands: [ModelBand { weight: @weight, ballast: @ballast }],
    is_file: false,
    medical_share,
  }
}

// An amount in a plan is often within a cent of one in the book, where a slip would show.
type Edge = anywhere(Amount) | near(index: u8, offset: Offset)
type Offset = Int where -1 <= it <= 1

fn Edge.cents(self, in_book: [Int]) -> Int {
  match self {
    :anywhere(amount) => amount.cents()
    :near(_, _) if in_book.is_empty() => 0
    :near(index, offset) => max(in_book[Int(index) % in_book.size] + offset, 0)
  }
}

data TermsDraft {
  weight: TenThousandths,
  ballast: Amount,
  limit: Edge?,
  max_hundredths: Hundredths?,
}

type Hundredths = Int where 100 <= it <= 9999

pub data PlanDraft { split_point: Amount, lowest: TermsDraft, others: List<(Edge, TermsDraft)> }

pub fn PlanDraft.plan_for(
  self,
  policies: [ModelPolicy],
  medical_share: TenThousandths? = none,
) -> ModelPlan {
  sizes = policies.filter_map(
    one => Int.of(model.expected_losses(policies.filter(other => other.employer == one.employer)))
  )
  var values = policies
    .flat_map(policy => policy.claims)
    .flat_map(each => each.history.map((_, value) => value.amount.cents()))
  if medical_share is some(share) { values += values.map(cents => model.reduced(cents, share)) }

  var by_start = Map.of_pairs([(0, @lowest)])
  for (start, terms) in @others { by_start[start.cents(sizes)] = terms }
  bands = by_start.map((from, terms) => ModelBand {
    from,
    below: by_start.keys().filter(start => start > from).min(),
    weight: terms.weight,
    ballast: terms.ballast,
    limit: terms.limit.map(limit => max(limit.cents(values), @split_point.cents())),
    max_hundredths: terms.max_hundredths,
  })

  ModelPlan { split_point: @split_point, bands, is_file: true, medical_share }
}
