// A plain model of the whole command, which shares no code with the program.
import server/scenarios { CommandResult }
import ../helpers { Day }

pub data ModelPolicy {
  id: Text,
  employer: Text,
  day: Day,
  primary: Amount,
  excess: Amount,
  claims: List<ModelClaim>,
}

pub data ModelClaim { id: Text, history: Map<Day, ModelValue> }
pub data ModelValue { amount: Amount, is_medical_only: Bool = false }

pub data ModelPlan {
  split_point: Amount,
  bands: List<ModelBand>,
  is_file: Bool,
  medical_share: TenThousandths?,
}

pub data ModelBand {
  from: Int = 0,
  below: Int? = none,
  weight: TenThousandths,
  ballast: Amount,
  limit: Int? = none,
  max_hundredths: Int? = none,
}

pub type TenThousandths = Int where 0 <= it <= 10_000

// Generated numbers are mostly small, so an amount is drawn in parts, to reach every size.
pub data Amount { leading: u16, zeros: Zeros = 0, plus: u8 = 0 }
pub type Zeros = Int where 0 <= it <= 12

pub fn Amount.cents(self) -> Int { Int(@leading) * 10.pow(@zeros) + @plus }

data Sums { primary: i128 = 0, excess: i128 = 0 }

fn Sums.plus(self, other: Sums) -> Sums {
  Sums { primary: @primary + other.primary, excess: @excess + other.excess }
}

fn Sums.total(self) -> i128 { @primary + @excess }
fn Sums.cells(self) -> Text { "{dollars(@total())} {dollars(@primary)} {dollars(@excess)}" }

pub fn dollars(cents: i128) -> Text {
  var shown = "{cents}".pad_start(3, '0')
  point = shown.size - 2
  shown.insert(point, ".")
  for commas in 1..=(point - 1) / 3 { shown.insert(point - 3 * commas, ",") }
  shown
}

pub fn fraction(ten_thousandths: Int) -> Text {
  if ten_thousandths == 10_000 { return "1" }
  var shown = "0.{ten_thousandths.zero_pad(4)}"
  while shown.size > 1 and (shown.ends_with("0") or shown.ends_with(".")) { _ = shown.pop() }
  shown
}

fn nearest(numerator: i128, denominator: i128) -> i128 {
  numerator / denominator + Int(2 * (numerator % denominator) >= denominator)
}

pub fn reduced(cents: Int, share: TenThousandths) -> Int {
  Int(nearest(i128(cents) * share, 10_000))
}

data Section { lines: List<Text>, actual: Sums, expected: Sums }

fn policy_section(policy: ModelPolicy, plan: ModelPlan, limit: Int?) -> Section {
  var counted = List<Text>(), actual = Sums {}
  var medical = List<Text>(), limited = List<Text>(), left_out = List<Text>()
  for each in policy.claims.sorted_by(each => each.id.bytes) {
    days = Day.all[..Int(policy.day) + 1]
    some(valued_on) = days.last_where(day => each.history.has(day)) else {
      left_out.push(each.id)
      continue
    }

    frozen = each.history.get(valued_on) else panic("it was just found")
    var loss = frozen.amount.cents()
    listing = "{each.id}, valued at {dollars(loss)}"
    if plan.medical_share is some(share) and frozen.is_medical_only {
      if medical.is_empty() { medical.push("Medical only, counted at {fraction(share)}:") }
      medical.push(listing)
      loss = reduced(loss, share)
    }

    if limit is some(most) and loss > most {
      if limited.is_empty() { limited.push("Limited to {dollars(most)}:") }
      limited.push(listing)
      loss = most
    }

    over = max(loss - plan.split_point.cents(), 0)
    parts = Sums { primary: loss - over, excess: over }
    counted.push("{each.id} {valued_on.text} {parts.cells()}")
    actual = actual.plus(parts)
  }

  expected = Sums { primary: policy.primary.cents(), excess: policy.excess.cents() }
  var lines: List<Text> = ["Policy {policy.id}, valued as of {policy.day.text}"]
  lines.push("{if counted.is_empty() { "" } else { "Claim Valued on " }}Loss Primary Excess")
  lines.append(counted)
  lines.append(["Actual {actual.cells()}", "Expected {expected.cells()}"])
  lines.append(medical + limited)
  if not left_out.is_empty() {
    lines.push("Left out, with no valuation by {policy.day.text}:")
  }

  Section { lines: lines + left_out, actual, expected }
}

data Unratable { reason: Text }

pub fn expected_losses(policies: [ModelPolicy]) -> i128 {
  policies.sum(policy => i128(policy.primary.cents()) + policy.excess.cents())
}

fn band_line(band: ModelBand) -> Text {
  shown =
    [band.limit, band.max_hundredths].map(cell => if cell is some(n) { dollars(n) } else { "none" })
  range = match band.below {
    some(below) => "{dollars(band.from)} to below {dollars(below)}"
    none => "{dollars(band.from)} and up"
  }

  "Band: {range}. Loss limit: {shown[0]}. Maximum mod: {shown[1]}."
}

fn worksheet(employer: Str, policies: [ModelPolicy], plan: ModelPlan) -> Text {
  size = expected_losses(policies)
  [band] = plan.bands.filter(
    band => band.from <= size and (band.below is none or size < (band.below else 0))
  ) else panic("the test's bands cover every amount once")
  sections = policies.map(policy => policy_section(policy, plan, band.limit))
  var actual = Sums {}, expected = Sums {}
  for section in sections {
    actual = actual.plus(section.actual)
    expected = expected.plus(section.expected)
  }

  if max(actual.total(), expected.total()) > Int.max_value() {
    fail Unratable { reason: "its losses are too large to add up" }
  }

  ballast = band.ballast.cents()
  if expected.total() + ballast == 0 {
    fail Unratable { reason: "its expected losses and the ballast are both zero" }
  }

  rest = 10_000 - band.weight
  weighted = nearest(actual.excess * band.weight + expected.excess * rest, 10_000)
  own_product = "{fraction(band.weight)} x {dollars(actual.excess)}"
  expected_product = "{fraction(rest)} x {dollars(expected.excess)}"
  ratio = nearest(100 * (actual.primary + weighted + ballast), expected.total() + ballast)
  var mod = dollars(ratio), last_rows = "Modification {mod} adjusted actual / adjusted expected"
  if band.max_hundredths is some(most) and ratio > most {
    mod = dollars(most)
    last_rows = last_rows.replace("Modification", "Before maximum")
      + "\nModification {mod} the band's maximum"
  }

  third_line = if plan.is_file { "\n{band_line(band)}" } else { "" }
  """
    Employer {employer}: modification {mod}
    Amounts are in dollars. The split point is {dollars(plan.split_point.cents())}.{third_line}

    {sections.map(section => section.lines.join("\n")).join("\n\n")}

    All policies
    Loss Primary Excess
    Actual {actual.cells()}
    Expected {expected.cells()}

    Calculation
    Actual primary {dollars(actual.primary)}
    Weighted excess {dollars(weighted)} {own_product} + {expected_product}
    Ballast {dollars(ballast)}
    Adjusted actual {dollars(actual.primary + weighted + ballast)} the sum of those three
    Adjusted expected {dollars(expected.total() + ballast)} expected loss + ballast
    {last_rows}

    """
}

// Among the tests' ids, these are the only differences that don't make another employer.
pub fn is_same_employer(one: Str, other: Str) -> Bool {
  plain = [one, other].map(id => id.lower_ascii().replace("\u{c9}", "\u{e9}").replace("  ", " "))
  plain[0] == plain[1]
}

// Such a run is refused, at lines that depend on the order of the rows.
pub fn splits_an_employer(policies: [ModelPolicy]) -> Bool {
  policies.any(
    one => policies.any(
      other => one.employer != other.employer and is_same_employer(one.employer, other.employer)
    )
  )
}

// Returns what the command should do otherwise, as `without_padding` leaves it.
pub fn outcome(policies: [ModelPolicy], plan: ModelPlan) -> CommandResult {
  var employers = List<Text>(), sheets = List<Text>()
  for policy in policies { employers.push_unique(policy.employer) }
  for employer in employers.sorted_by(id => id.bytes) {
    own = policies.filter(policy => policy.employer == employer)
    in_order = own.sorted_by(policy => (Int(policy.day), policy.id.bytes))
    sheet = worksheet(employer, in_order, plan) catch e {
      stderr = "mods: employer {employer} can't be rated: {e.reason}\n"
      return CommandResult { exit_code: 1, stderr }
    }

    sheets.push(sheet)
  }

  CommandResult { stdout: without_padding(sheets.join("\n{"=".repeat(72)}\n\n")) }
}

pub fn without_padding(output: Str) -> Text {
  output.split('\n').map(line => line.words().list().join(" ")).join("\n")
}
