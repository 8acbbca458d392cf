// Lays out an employer's rating so that an analyst can check it by hand.
import unicode
import ./formula { Fraction }
import ./losses { Losses }
import ./money { Cents }
import ./plans { Band, Plan }
import ./rating { FrozenPolicy, LossRules, Rating }
import ./ids { printed }

pub fn format(rating: Rating, plan: Plan) -> Text {
  var sections: List<Text> = [heading(rating, plan)]
  for policy in rating.policies { sections.push(policy_section(policy, rating.loss_rules)) }
  sections.push("All policies\n" + loss_table([], rating.actual, rating.expected))
  sections.push(calculation(rating))
  sections.join("\n")
}

fn heading(rating: Rating, plan: Plan) -> Text {
  employer = printed(rating.employer_id)
  mod = two_places(rating.modification.hundredths)
  """
    Employer {employer}: modification {mod}
    Amounts are in dollars. The split point is {two_places(plan.split_point)}.
    {if plan.is_flat { "" } else { band_line(rating.band) }}
    """
}

fn band_line(band: Band) -> Text {
  end = if band.below is some(below) { "to below {two_places(below)}" } else { "and up" }
  limit = band.terms.loss_limit.map(cents => two_places(cents)) else "none"
  maximum = band.terms.max_mod.map(most => two_places(most.units)) else "none"
  "Band: {two_places(band.from)} {end}. Loss limit: {limit}. Maximum mod: {maximum}.\n"
}

fn policy_section(policy: FrozenPolicy, rules: LossRules) -> Text {
  var counted = List<List<Text>>(), medical = "", limited = "", left_out = ""
  for each in policy.claims {
    id = printed(each.id)
    if each.loss is some(loss) {
      counted.push(loss_row(id, "{loss.valued_on}", loss.parts))
      if loss.is_medical_only { medical.add(value_line(id, loss.value)) }
      if loss.before_limit > loss.parts.total { limited.add(value_line(id, loss.value)) }
    } else {
      left_out.add("    {id}\n")
    }
  }

  var section = "Policy {printed(policy.id)}, valued as of {policy.valuation_date}\n"
  section.add(loss_table(counted, policy.actual, policy.expected))
  if rules.medical_share is some(share) and not medical.is_empty() {
    section.add("  Medical only, counted at {fraction(share)}:\n{medical}")
  }

  if rules.limit is some(limit) and not limited.is_empty() {
    section.add("  Limited to {two_places(limit)}:\n{limited}")
  }

  if not left_out.is_empty() {
    section.add("  Left out, with no valuation by {policy.valuation_date}:\n{left_out}")
  }

  section
}

fn value_line(id: Str, value: Cents) -> Text { "    {id}, valued at {two_places(value)}\n" }

fn loss_table(take claims: List<List<Text>>, actual: Losses, expected: Losses) -> Text {
  var rows: List<List<Text>> = if claims.is_empty() {
    [["", "", "Loss", "Primary", "Excess"]]
  } else {
    [["  Claim", "Valued on", "Loss", "Primary", "Excess"]]
  }

  rows.append(claims)
  rows.push(loss_row("Actual", "", actual))
  rows.push(loss_row("Expected", "", expected))

  width = label_width(rows)
  figures = unicode.format_table(rows.map(row => copy row[1..]), [:left, :right, :right, :right])
  var shown = ""
  for at, line in figures.lines() { shown.add("{unicode.pad_end(rows[at][0], width)}  {line}\n") }
  shown
}

const max_label_width = 80

// A label that's too wide sticks out of its column, since padding every row to match it could make
// the output far larger than the files.
fn label_width(rows: [List<Text>]) -> Int {
  widths = rows.map(row => unicode.display_width(row[0]))
  widths.filter(width => width <= max_label_width).max() else panic("the totals' labels are short")
}

fn loss_row(label: Str, valued_on: Str, losses: Losses) -> List<Text> {
  [
    "  {label}",
    valued_on,
    two_places(losses.total),
    two_places(losses.primary),
    two_places(losses.excess),
  ]
}

fn calculation(rating: Rating) -> Text {
  mod = rating.modification
  terms = rating.band.terms
  own_product = product(terms.weight, rating.actual.excess)
  expected_product = product(1 - terms.weight, rating.expected.excess)
  var rows: List<List<Text>> = [
    ["  Actual primary", two_places(rating.actual.primary)],
    ["  Weighted excess", two_places(mod.weighted_excess), "{own_product} + {expected_product}"],
    ["  Ballast", two_places(terms.ballast)],
    ["  Adjusted actual", two_places(mod.numerator), "the sum of those three"],
    ["  Adjusted expected", two_places(mod.denominator), "expected loss + ballast"],
  ]

  ratio = "adjusted actual / adjusted expected"
  if mod.hundredths < mod.before_maximum {
    rows.push(["  Before maximum", two_places(mod.before_maximum), ratio])
    rows.push(["  Modification", two_places(mod.hundredths), "the band's maximum"])
  } else {
    rows.push(["  Modification", two_places(mod.hundredths), ratio])
  }

  "Calculation\n" + unicode.format_table(rows, [:left, :right, :left])
}

fn product(weight: Fraction, cents: Int) -> Text { "{fraction(weight)} x {two_places(cents)}" }

fn fraction(number: Fraction) -> Text { number.text().without_trailing_zeros() }

// Shows cents as dollars, or a mod's hundredths as a factor. A Decimal is too narrow for the sums.
fn two_places(hundredths: i128) -> Text {
  require hundredths >= 0

  "{hundredths / 100}.{Int(hundredths % 100).zero_pad(2)}".with_commas()
}
