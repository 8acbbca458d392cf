// These tests call the real Rust store.
import random
import ./helpers { Day, date, look_alike_ids }

pub fn valued(claim_id: Str, day: Str, value: Cents) -> Valuation {
  Valuation { claim_id, valued_on: date(day), value }
}

fn value_as_of(store: Store, claim_id: Str, day: Str) -> Cents? {
  store.values_as_of([claim_id], date(day))[0]?.value
}

test "a claim's value is its last valuation on or before the date" {
  store = Histories.load([
    valued("a", "2026-07-01", 900),
    valued("a", "2025-03-01", 500),
    valued("b", "2025-06-01", 7),
    valued("a", "2026-01-01", 200),
  ])
  expect value_as_of(store, "a", "2025-02-28") is none
  expect value_as_of(store, "a", "2025-03-01") == 500
  expect value_as_of(store, "a", "2025-12-31") == 500
  expect value_as_of(store, "a", "2026-01-01") == 200
  expect value_as_of(store, "a", "2026-06-30") == 200
  expect value_as_of(store, "a", "9999-12-31") == 900
  expect value_as_of(store, "unknown", "9999-12-31") is none
}

test "an empty store has no values" {
  store = Histories.load([])
  expect value_as_of(store, "a", "2026-01-01") is none
  expect store.values_as_of([], date("2026-01-01")).is_empty()
}

test "an exact repeat is accepted, and the earliest conflict is reported" {
  a = valued("a", "2026-01-01", 1)
  b = valued("b", "2026-01-01", 2)
  expect value_as_of(Histories.load([a, b, a]), "a", "2026-01-01") == 1
  expect Histories.load([
    a,
    b,
    b,
    Valuation { ..b, value: 3 },
    Valuation { ..a, value: 3 },
  ]) fails Conflict { first: 1, second: 3 }
}

test "a claim's mark is that of its last valuation by the date, and a day has only one" {
  medical = Valuation { ..valued("a", "2025-03-01", 500), is_medical_only: true }
  lost_time = valued("a", "2026-01-01", 500)
  store = Histories.load([lost_time, medical, medical])
  expect store.values_as_of(["a"], date("2025-12-31"))[0] == medical
  expect store.values_as_of(["a"], date("2026-01-01"))[0] == lost_time
  expect Histories.load([medical, valued("a", "2025-03-01", 500)]) fails Conflict {
    first: 0,
    second: 1,
  }
}

test "a claim never gets the value of one whose id looks like its own" {
  day = "2026-01-01"
  ids = look_alike_ids + ["a\u{a0}a", "e\u{301}"]
  valuations = List.filled_by(ids.size, at => valued(ids[at], day, at))
  answers: List<Valuation?> = valuations.map(valuation => some(valuation))
  expect Histories.load(valuations).values_as_of(ids, date(day)) == answers

  // A claim that has no valuations mustn't fall back on another's either.
  for at, id in ids {
    others = valuations[..at] + valuations[at + 1..]
    expect value_as_of(Histories.load(others), id, day) is none
  }
}

// A generated history has at most seven days. This one crosses a leap day and two new years.
test "a long history gives the right value on every day" {
  days = date("2023-12-01").through(date("2026-01-31"))
  valuations = List.filled_by(days.size, at => Valuation {
    claim_id: "a",
    valued_on: days[at],
    value: at * 7919 % 1000,
  })

  var loaded = List.filled_by(days.size / 2, at => valuations[2 * at])
  var rng = random.new(1)
  rng.shuffle(edit loaded)
  store = Histories.load(loaded)
  for at, day in days[..2 * loaded.size] {
    expect store.values_as_of(["a"], day)[0] == valuations[at - at % 2]
  }
}

type ClaimName = a | b | c

fn contradicts(one: Valuation, other: Valuation) -> Bool {
  one.claim_id == other.claim_id and one.valued_on == other.valued_on and one != other
}

fn valuations_of(rows: [(ClaimName, Day, Cents, Bool)]) -> List<Valuation> {
  rows.map(((name, day, value, is_medical_only)) => Valuation {
    ..valued(name.name, day.text, value),
    is_medical_only,
  })
}

test "every query matches a plain search, again and in any order of loading" (
  rows: List<(ClaimName, Day, Cents, Bool)>,
) {
  var valuations = List<Valuation>()
  for valuation in valuations_of(rows) {
    if not valuations.any(kept => contradicts(kept, valuation)) { valuations.push(valuation) }
  }

  store = Histories.load(valuations)
  reversed_store = Histories.load(valuations.reversed())
  claim_ids: List<Text> = ["c", "a", "unknown", "b", "a"]
  for day in Day.all + Day.all.reversed() {
    as_of = date(day.text)
    expected = claim_ids.map(id => {
      known = valuations.filter(each => each.claim_id == id and each.valued_on <= as_of)
      known.sorted_by(each => each.valued_on).pop()
    })

    expect store.values_as_of(claim_ids, as_of) == expected
    expect reversed_store.values_as_of(claim_ids, as_of) == expected
  }
}

test "a load fails only at the first row that contradicts an earlier one" (
  rows: List<(ClaimName, Day, Cents, Bool)>,
) {
  valuations = valuations_of(rows)
  var expected: Conflict? = none
  for second, valuation in valuations {
    if valuations[..second].find_where(each => contradicts(each, valuation)) is some(first) {
      expected = Conflict { first, second }
      break
    }
  }

  var reported: Conflict? = none
  _ = Histories.load(valuations) catch conflict { reported = conflict }
  expect reported == expected
}
