// A plain model of the whole command, which shares no code with the program.
import server/scenarios { CommandResult }
import ./helpers { Day }

pub data ModelPolicy {
  id: Text,
  employer: Text,
  day: Day,
  primary: Amount,
  excess: Amount,
  claims: List<ModelClaim>,
}

pub data ModelClaim { id: Text, history: Map<Day, Amount> }
pub data ModelPlan { split_point: Amount, weight: TenThousandths, ballast: Amount }
pub type TenThousandths = Int where 0 <= it <= 10_000

// Generated numbers are mostly small, so an amount is drawn in parts, to reach every size.
pub data Amount { leading: u16, zeros: Zeros = 0, plus: u8 = 0 }
pub type Zeros = Int where 0 <= it <= 12

pub fn Amount.cents(self) -> Int { Int(@leading) * 10.pow(@zeros) + @plus }

data Sums { primary: i128 = 0, excess: i128 = 0 }

fn Sums.plus(self, other: Sums) -> Sums {
  Sums { primary: @primary + other.primary, excess: @excess + other.excess }
}

fn Sums.total(self) -> i128 { @primary + @excess }
fn Sums.cells(self) -> Text { "{dollars(@total())} {dollars(@primary)} {dollars(@excess)}" }

fn dollars(cents: i128) -> Text {
  var shown = "{cents}".pad_start(3, '0')
  point = shown.size - 2
  shown.insert(point, ".")
  for commas in 1..=(point - 1) / 3 { shown.insert(point - 3 * commas, ",") }
  shown
}

pub fn fraction(ten_thousandths: Int) -> Text {
  if ten_thousandths == 10_000 { return "1" }
  var shown = "0.{ten_thousandths.zero_pad(4)}"
  while shown.size > 1 and (shown.ends_with("0") or shown.ends_with(".")) { _ = shown.pop() }
  shown
}

fn nearest(numerator: i128, denominator: i128) -> i128 {
  numerator / denominator + Int(2 * (numerator % denominator) >= denominator)
}

data Section { lines: List<Text>, actual: Sums, expected: Sums }

fn policy_section(policy: ModelPolicy, split_point: Int) -> Section {
  var counted = List<Text>(), left_out = List<Text>(), actual = Sums {}
  for each in policy.claims.sorted_by(each => each.id.bytes) {
    days = Day.all[..Int(policy.day) + 1]
    some(valued_on) = days.last_where(day => each.history.has(day)) else {
      left_out.push(each.id)
      continue
    }

    loss = (each.history.get(valued_on) else panic("it was just found")).cents()
    over = max(loss - split_point, 0)
    parts = Sums { primary: loss - over, excess: over }
    counted.push("{each.id} {valued_on.text} {parts.cells()}")
    actual = actual.plus(parts)
  }

  expected = Sums { primary: policy.primary.cents(), excess: policy.excess.cents() }
  var lines: List<Text> = ["Policy {policy.id}, valued as of {policy.day.text}"]
  lines.push("{if counted.is_empty() { "" } else { "Claim Valued on " }}Loss Primary Excess")
  lines.append(counted)
  lines.append(["Actual {actual.cells()}", "Expected {expected.cells()}"])
  if not left_out.is_empty() {
    lines.push("Left out, with no valuation by {policy.day.text}:")
  }

  Section { lines: lines + left_out, actual, expected }
}

data Unratable { reason: Text }

fn worksheet(employer: Str, sections: [Section], plan: ModelPlan) -> Text {
  var actual = Sums {}, expected = Sums {}
  for section in sections {
    actual = actual.plus(section.actual)
    expected = expected.plus(section.expected)
  }

  if max(actual.total(), expected.total()) > Int.max_value() {
    fail Unratable { reason: "its losses are too large to add up" }
  }

  ballast = plan.ballast.cents()
  if expected.total() + ballast == 0 {
    fail Unratable { reason: "its expected losses and the ballast are both zero" }
  }

  rest = 10_000 - plan.weight
  weighted = nearest(actual.excess * plan.weight + expected.excess * rest, 10_000)
  own_share = "{fraction(plan.weight)} x {dollars(actual.excess)}"
  expected_share = "{fraction(rest)} x {dollars(expected.excess)}"
  mod = dollars(nearest(100 * (actual.primary + weighted + ballast), expected.total() + ballast))
  """
    Employer {employer}: modification {mod}
    Amounts are in dollars. The split point is {dollars(plan.split_point.cents())}.

    {sections.map(section => section.lines.join("\n")).join("\n\n")}

    All policies
    Loss Primary Excess
    Actual {actual.cells()}
    Expected {expected.cells()}

    Calculation
    Actual primary {dollars(actual.primary)}
    Weighted excess {dollars(weighted)} {own_share} + {expected_share}
    Ballast {dollars(ballast)}
    Adjusted actual {dollars(actual.primary + weighted + ballast)} the sum of those three
    Adjusted expected {dollars(expected.total() + ballast)} expected loss + ballast
    Modification {mod} adjusted actual / adjusted expected

    """
}

// Among the tests' ids, these are the only differences that don't make another employer.
pub fn is_same_employer(one: Str, other: Str) -> Bool {
  plain = [one, other].map(id => id.lower_ascii().replace("\u{c9}", "\u{e9}").replace("  ", " "))
  plain[0] == plain[1]
}

// Such a run is refused, at lines that depend on the order of the rows.
pub fn splits_an_employer(policies: [ModelPolicy]) -> Bool {
  policies.any(
    one => policies.any(
      other => one.employer != other.employer and is_same_employer(one.employer, other.employer)
    )
  )
}

// Returns what the command should do otherwise, as `without_padding` leaves it.
pub fn outcome(policies: [ModelPolicy], plan: ModelPlan) -> CommandResult {
  var employers = List<Text>(), sheets = List<Text>()
  for policy in policies { employers.push_unique(policy.employer) }
  for employer in employers.sorted_by(id => id.bytes) {
    own = policies.filter(policy => policy.employer == employer)
    sections = own
      .sorted_by(policy => (Int(policy.day), policy.id.bytes))
      .map(policy => policy_section(policy, plan.split_point.cents()))
    sheet = worksheet(employer, sections, plan) catch e {
      stderr = "mods: employer {employer} can't be rated: {e.reason}\n"
      return CommandResult { exit_code: 1, stderr }
    }

    sheets.push(sheet)
  }

  CommandResult { stdout: without_padding(sheets.join("\n{"=".repeat(72)}\n\n")) }
}

pub fn without_padding(output: Str) -> Text {
  output.split('\n').map(line => line.words().list().join(" ")).join("\n")
}
