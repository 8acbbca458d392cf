// What may be the id of an employer, a policy or a claim, and how one is printed.
import printf
import unicode

pub type Id = Text where flaw_in(it) is none

pub type Flaw = blank_character(Char) | placeholder | nothing_visible | space_at_an_end

// Plain spaces around a cell are dropped before this, so a space at an end is of another kind, such
// as a no-break space.
fn flaw_in(cell: Str) -> Flaw? {
  claim if result is none {
    not is_placeholder(cell) and not cell.chars.any(is_blank_character)
  }

  for char in cell.chars {
    invariant cell.chars.any(is_blank_character) == _rest.chars.any(is_blank_character)

    if is_blank_character(char) { return :blank_character(char) }
  }

  if is_placeholder(cell) { return :placeholder }
  if not cell.chars.any(is_visible) { return :nothing_visible }
  if unicode.trim(cell) != cell { return :space_at_an_end }
  none
}

pub fn read(cell: Str) -> Id {
  if flaw_in(cell) is some(flaw) { fail flaw }
  Id(cell)
}

pub fn Flaw.message(self, cell: Str) -> Text {
  match self {
    :blank_character(char) => "can't hold the blank character U+{Int(char).hex(4).upper_ascii()}"
    :placeholder => "{cell} is a placeholder or a rounded number, not an id"
    :nothing_visible | :space_at_an_end => "can't be blank, or begin or end with a space"
  }
}

pub fn is_visible(char: Char) -> Bool {
  not (char.is_space() or char.is_unsafe_to_print() or unicode.is_default_ignorable(char))
}

// These show as a gap or as nothing, depending on the font, so no one comparison suits them.
pub fn is_blank_character(char: Char) -> Bool {
  char is '\u{115f}' | '\u{1160}' | '\u{2800}' | '\u{3164}' | '\u{ffa0}' | '\u{fff9}'..='\u{fffb}'
}

const placeholders: [Str] = ["NULL", "N/A", "#N/A", "#REF!", "#VALUE!", "#NAME?"]

// An export writes these where it has lost an id, so rows that share one may have nothing in
// common.
pub fn is_placeholder(id: Str) -> Bool {
  placeholders.any(word => id.equals_no_case_ascii(word)) or is_rounded_number(id)
}

// A spreadsheet saves a long number as 1.23457E+11.
fn is_rounded_number(id: Str) -> Bool {
  (number, some(exponent)) = id.cut('+') else return false
  mantissa = number.strip_suffix("E") else number.strip_suffix("e") else return false
  (whole, fraction) = mantissa.cut('.')
  whole.size == 1 and is_digits(whole) and is_digits(fraction else "0") and is_digits(exponent)
}

fn is_digits(text: Str) -> Bool {
  not text.is_empty() and text.bytes.all(byte => byte.is_digit())
}

// An id as a worksheet shows it, with U+FFFD for each control character or direction mark.
pub fn printed(id: Str) -> Text { printf.replace_control_chars(id) }
