// Reads an ISBN, however it was typed or copied.
import unicode
import ../share/characters { is_space_or_ignorable }

// Whether this is an ISBN as it's saved.
pub fn is_valid(text: Str) -> Bool { has_right_form(text) and has_right_check_digit(text) }

pub fn has_right_form(text: Str) -> Bool {
  text.size == 13
    and text.bytes.all(byte => byte.is_digit())
    and (text.starts_with("978") or text.starts_with("979"))
}

// The digits count once and three times in turn, and have to add up to a multiple of ten.
fn has_right_check_digit(digits: Str) -> Bool {
  var total = 0
  for at, digit in digits.bytes {
    total += (Int(digit) - 48) * if at % 2 == 0 { 1 } else { 3 }
  }

  total % 10 == 0
}

// Narrows wide digits, and drops hyphens, spaces and ignorable characters. Anything else stays, so
// that it's refused.
pub fn cleaned(typed: Str) -> Text {
  var kept = ""
  for char in typed.chars {
    if char is '０'..='９' and unicode.digit_value(char) is some(digit) {
      kept.add("{digit}")
    } else if not is_filler(char) {
      kept.push_char(char)
    }
  }

  kept
}

fn is_filler(char: Char) -> Bool {
  char is '-' | '\u{2010}'..='\u{2015}' | '\u{2212}' | '\u{fe58}' | '\u{fe63}' | '\u{ff0d}'
    or is_space_or_ignorable(char)
}
