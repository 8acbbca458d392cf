// Decides when two ids clash. Such ids may be meant as one or as two, and either guess could give a
// wrong mod, so a run that has both is refused.
import unicode
import ./ids { is_visible, printed }
import ./rows { Problem, Source }

pub table Kind | noun: Str  | source: Source {
  employer     | "employer" | :policies
  policy       | "policy"   | :policies
  claim_id     | "claim"    | :claims
}

// Two ids clash if they differ, but look alike as they're written or as they're printed. Neither
// covers the other: a tab looks like a space in a file, and like any other control character on a
// worksheet.
pub spec fn clash(kind: Kind, one: Text, other: Text) -> Bool {
  one != other and (look_alike(kind, one, other) or look_alike(kind, printed(one), printed(other)))
}

// An employer's ids are compared twice, because the key misses one pair of capitals unless they're
// folded first. Greek's iota subscript folds to a full iota, but only the subscript is moved past
// an accent that follows it.
spec fn look_alike(kind: Kind, one: Text, other: Text) -> Bool {
  if kind is not :employer { return appearance(one) == appearance(other) }
  employer_key(one) == employer_key(other)
    or employer_key(unicode.fold_simple(one)) == employer_key(unicode.fold_simple(other))
}

// What a person sees of an id. It evens out invisible characters, kinds of space and how accents
// are encoded.
fn appearance(id: Str) -> Text {
  var seen = ""
  for char in id.chars {
    if is_visible(char) { seen.push_char(char) } else if char.is_space() { seen.push(' ') }
  }

  unicode.nfc(seen.trim())
}

// An employer's name is typed by hand, so this also evens out capitals and runs of spaces. Accents
// come apart first, since some letters have a one-character form in only one case.
fn employer_key(id: Str) -> Text {
  unicode.fold_simple(unicode.nfd(appearance(id))).words().list().join(" ")
}

// Whatever else the rule catches, it never lets these through.
pub proof fn ids_that_a_person_would_confuse_clash(kind: Kind, one: Text, other: Text) {
  require one != other
  claim if printed(one) == printed(other) or appearance(one) == appearance(other) {
    clash(kind, one, other)
  }

  // Nor are employers split by capitals, in a file or on a worksheet.
  claim if unicode.fold_simple(one) == unicode.fold_simple(other)
      or unicode.fold_simple(printed(one)) == unicode.fold_simple(printed(other)) {
    clash(:employer, one, other)
  }
}

// An id, and the line of its file that it's on.
pub data Mention { id: Text, line: Int }

pub fn Mention.new(take id: Text, line: Int) -> Mention { Mention { id, line } }

pub fn refuse(kind: Kind, mentions: [Mention]) {
  claim succeeds == every one in mentions, other in mentions { not clash(kind, one.id, other.id) }

  if kind is :employer {
    refuse_look_alikes(kind, mentions, employer_key)
    refuse_look_alikes(kind, mentions, id => employer_key(unicode.fold_simple(id)))
  } else {
    refuse_look_alikes(kind, mentions, appearance)
  }
}

fn refuse_look_alikes(kind: Kind, mentions: [Mention], key: fn(Str) -> Text) {
  claim succeeds == every one in mentions, other in mentions {
    if key(one.id) == key(other.id) or key(printed(one.id)) == key(printed(other.id)) {
      one.id == other.id
    }
  }

  refuse_shared_keys(kind, mentions, key)

  // In most files every id prints as it's written, so a second pass would only take time.
  if mentions.any(mention => printed(mention.id) != mention.id) {
    refuse_shared_keys(kind, mentions, id => key(printed(id)))
  }
}

fn refuse_shared_keys(kind: Kind, mentions: [Mention], key: fn(Str) -> Text) {
  claim succeeds == every one in mentions, other in mentions {
    if key(one.id) == key(other.id) { one.id == other.id }
  }

  var first_seen = Map<Text, Mention>()
  for at, mention in mentions {
    invariant every done in mentions[..at] { first_seen.get(key(done.id))?.id == done.id }
    invariant every seen, first in first_seen { mentions.has(first) and key(first.id) == seen }

    first = first_seen.get_or_insert(key(mention.id), mention)
    if first.id != mention.id {
      reason = "looks like the one on line {first.line}, but its characters differ"
      fail Problem(kind.source, mention.line, "{kind.noun} {mention.id} {reason}")
    }
  }
}
