import ./book { book_of }
import ./rows { Problem, Source, problem_with }

// Each place where an id is read, with a row that has a * there.
table IdPlace    | source: Source | column: Str | row: Str {
  policy         | :policies      | "policy"    | "*,e,2026-01-31,1,1"
  employer       | :policies      | "employer"  | "p,*,2026-01-31,1,1"
  claim_id       | :claims        | "claim"     | "*,p"
  claimed_policy | :claims        | "policy"    | "c,*"
  valued_claim   | :valuations    | "claim"     | "*,2026-01-31,1"
}

fn IdPlace.problem(self, id: Str) -> Text? { problem_with(@source, @row, id) }

fn IdPlace.placeholder(self, id: Str) -> Text {
  "{@column}: {id} is a placeholder or a rounded number, not an id"
}

test "a placeholder is refused wherever an id is read, in any capitals, if it's the whole id" {
  place = each(IdPlace.all)
  word = each("null", "n/a", "#n/a", "#ref!", "#value!", "#name?")
  var spellings: List<Text> = [""]
  for at in 0..word.size {
    letter = word[at..at + 1]
    spellings = spellings.flat_map(start => ["{start}{letter}", "{start}{letter.upper_ascii()}"])
  }

  for id in spellings {
    expect place.problem(id) == place.placeholder(id)
    expect place.problem(" {id}\t") == place.placeholder(id)
    for other in ["x{id}", "{id}x", "{id} {id}", "{id[..id.size - 1]}"] {
      expect place.problem(other) is none
    }
  }
}

test "of all the short ids that are spelled like numbers, just the rounded ones are refused" {
  rounded: [Str] = ["7E+7", "7E+77", "7E+777", "7.7E+7"]
  var ids: List<Text> = [""]
  for _ in 0..6 {
    ids = ids.flat_map(start => ["7", ".", "E", "+", "-"].map(next => "{start}{next}"))
    expect ids.filter(id => IdPlace.employer.problem(id) is not none).sorted()
      == rounded.filter(id => id.size == ids[0].size).map(id => "{id}").sorted()
  }
}

type Digit = Int where 0 <= it <= 9

test "a rounded number is refused wherever an id is read, however many digits it has" (
  place: IdPlace,
  whole: Digit,
  fraction: List<u64>,
  is_capital: Bool,
  exponent: u64,
) {
  point = if fraction.is_empty() { "" } else { "." }
  places = fraction.map(digits => "{digits}").join("")
  id = "{whole}{point}{places}{if is_capital { "E" } else { "e" }}+{exponent}"
  expect place.problem(id) == place.placeholder(id)
  for other in ["1{id}", "-{id}", "x{id[1..]}", "{id}x", id.replace("+", "")] {
    expect place.problem(other) is none
  }
}

const blank_codes: [Str] = ["115F", "1160", "2800", "3164", "FFA0", "FFF9", "FFFA", "FFFB"]

test "a blank character is named wherever an id is read, and wherever it stands in the id" {
  (place, code) = (each(IdPlace.all), each(blank_codes))
  char = Char.of(u32(code.parse_digits(16) else panic("it's hex"))) else panic("it's a character")
  id = each("*", "*a", "a*", "a*b", "a * b", "**", "a*\u{a0}", "NULL*").replace("*", "{char}")
  expect place.problem(id) == "{place.column}: can't hold the blank character U+{code}"
}

test "of all the characters, just those blanks can't be inside an id" {
  var refused = List<Text>()
  for code in 0..=0x10ffff {
    char = Char.of(u32(code)) else continue
    if Id.of("a{char}b") is none { refused.push(code.hex(4).upper_ascii()) }
  }

  expect refused == blank_codes.map(code => "{code}")
}

test "an id with nothing visible in it is blank" {
  expect book_of("p,\u{200b},2026-07-01,1,2\n", "", "") fails Problem {
    source: :policies,
    line: 2,
    message: "employer: can't be blank, or begin or end with a space",
  }
}
