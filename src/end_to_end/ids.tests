// The ids that are refused, alone or together, and those that are rated as written.
import server/scenarios { CommandResult, run_command }
import ../helpers { claims_header, one_policy, policies_header, quoted }
import ./model
import ./runs { example_run, policies_of, refusal, two_claims, two_valuations, usual, with_rows }

test "strangers aren't rated as one employer under an export's placeholder" with scenarios {
  (first, second, line) = each(("#N/A", "#N/A", 2), ("123456", "1.23457E+11", 3))
  with_rows(policies_of([first, second]), two_claims, two_valuations, () => {
    expect run_command(example_run) == refusal(
      1,
      "p.csv:{line}: employer: {second} is a placeholder or a rounded number, not an id",
    )
  })
}

test "ids near a placeholder are rated like any others" with scenarios {
  policies = policies_of(["Birch Bakery", "Acme Tools"])
  claims = "C1,P1\nC2,P2\n"
  with_rows(policies, claims, two_valuations, () => {
    plain = run_command(example_run).stdout
    expect plain.count("Employer ") == 2

    scenarios.write_file("p.csv", policies_header + near_placeholders(policies))
    scenarios.write_file("c.csv", claims_header + near_placeholders(claims))
    expect run_command(example_run) == CommandResult { stdout: near_placeholders(plain) }
  })
}

fn near_placeholders(text: Str) -> Text {
  text
    .replace("Birch Bakery", "Null Island Freight")
    .replace("Acme Tools", "#1 Plumbing")
    .replace("P2", "12E45")
}

test "a blank character doesn't split an employer, or pass for one" with scenarios {
  (first, second, code) = each(
    ("Acme", "Acme\u{2800}", "U+2800"),
    ("Acme Tools", "Acme\u{3164}Tools", "U+3164"),
    ("Acme", "\u{2800}", "U+2800"),
  )
  with_rows(policies_of([first, second]), two_claims, two_valuations, () => {
    expect run_command(example_run)
      == refusal(1, "p.csv:3: employer: can't hold the blank character {code}")
  })
}

test "a slip in capitals or spaces doesn't split an employer" with scenarios {
  (first, second) = each(
    ("Acme Tools", "ACME Tools"),
    ("Acme Tools", "Acme  Tools"),
    ("Caf\u{e9} Rouge", "CAF\u{c9}  ROUGE"),
  )
  policies = [first, "Birch Bakery", second].map(id => "of {id},{id},2026-07-01,300000,600000\n")
  with_rows(policies.join(""), "", "", () => {
    expect run_command(example_run) == refusal(
      1,
      "p.csv:4: employer {second} looks like the one on line 2, but its characters differ",
    )
  })
}

test "a tab in place of a space doesn't split an employer" with scenarios {
  with_rows(policies_of(["Acme Tools", "Acme\tTools"]), two_claims, two_valuations, () => {
    expect run_command(example_run) == refusal(
      1,
      "p.csv:3: employer Acme\tTools looks like the one on line 2, but its characters differ",
    )
  })
}

test "two worksheets don't have the same name" with scenarios {
  second = each("O\u{fffd}Neil", "O\tNeil", "o\u{fffd}neil")
  with_rows(policies_of(["O\u{92}Neil", second]), two_claims, two_valuations, () => {
    expect run_command(example_run) == refusal(
      1,
      "p.csv:3: employer {second} looks like the one on line 2, but its characters differ",
    )
  })
}

test "a claim doesn't count twice under ids that print alike" with scenarios {
  valuations = "C\u{96}2,2025-01-01,6000000\nC\u{fffd}2,2025-01-01,6000000\n"
  with_rows(policies_of(["Acme"]), "C\u{96}2,P1\nC\u{fffd}2,P1\n", valuations, () => {
    expect run_command(example_run) == refusal(
      1,
      "c.csv:3: claim C\u{fffd}2 looks like the one on line 2, but its characters differ",
    )
  })
}

// Rates a book that has those ids in one column, from line 2 on.
fn run_with_ids(column: Str, ids: [Text]) -> CommandResult {
  var policies = policies_header + if column == "claim" { one_policy } else { "" }
  var claims = copy claims_header
  for at, id in ids {
    match column {
      "employer" => policies.add("p{at},{quoted(id)},2026-07-01,1,2\n")
      "policy" => policies.add("{quoted(id)},acme,2026-07-01,1,2\n")
      else => claims.add("{quoted(id)},p\n")
    }
  }

  scenarios.write_file("p.csv", policies)
  scenarios.write_file("c.csv", claims)
  run_command(usual)
}

// This goes by the worksheets themselves, so it doesn't need to know how an id is printed.
test "two ids that give the same worksheet when each is alone are refused together" with scenarios {
  column = each("employer", "policy", "claim")
  odd = ["\u{0}", "\t", "\n", "\u{7f}", "\u{92}", "\u{61c}", "\u{2028}", "\u{202e}", "\u{fffd}"]
  ids = odd.map(char => "a{char}b c") + ["A\u{85}B c", "a\u{1b}b  c", "a\r\nb c", "a\t\tb c"]
  with_rows("", "", "", () => {
    sheets = ids.map(id => {
      alone = run_with_ids(column, [id])
      expect alone.exit_code == 0
      if column == "employer" {
        model.without_padding(alone.stdout.lower_ascii())
      } else {
        alone.stdout
      }
    })

    for second, sheet in sheets {
      for first in 0..second {
        if sheets[first] != sheet { continue }
        both = run_with_ids(column, [ids[first], ids[second]])
        expect both.exit_code == 1 and both.stdout == ""
        expect both.stderr.contains(".csv:{3 + ids[first].count("\n")}: {column} ")
        expect both.stderr.contains(" looks like the one on line 2,")
      }
    }
  })
}

test "one odd spelling alone is rated, and only its name is printed differently" with scenarios {
  with_rows(policies_of(["Acme"]), two_claims, two_valuations, () => {
    plain = run_command(example_run).stdout
    expect plain.starts_with("Employer Acme: modification 1.32\n")

    scenarios.write_file("p.csv", policies_header + policies_of(["O\u{92}Neil"]))
    expect run_command(example_run)
      == CommandResult { stdout: plain.replace("Acme", "O\u{fffd}Neil") }
  })
}

test "other spellings stay apart and print as written, as do policies and claims" with scenarios {
  with_rows(
    "wc-1,ACME  Tools,2026-07-01,300000,600000\nWC-1,AcmeTools,2026-07-01,300000,600000\n",
    "c-1,WC-1\nC-1,WC-1\n",
    "C-1,2026-01-15,200000\nc-1,2026-02-15,100000\n",
    () => {
      outcome = run_command(example_run)
      expect outcome.exit_code == 0 and outcome.stderr == ""
      expect outcome.stdout.lines()
          .filter(line => line.contains("Tools") or line.contains("-1 ") or line.contains("-1,"))
        == [
          "Employer ACME  Tools: modification 0.89",
          "Policy wc-1, valued as of 2026-07-01",
          "Employer AcmeTools: modification 0.97",
          "Policy WC-1, valued as of 2026-07-01",
          "  C-1       2026-01-15  2,000.00  2,000.00      0.00",
          "  c-1       2026-02-15  1,000.00  1,000.00      0.00",
        ]
    },
  )
}
