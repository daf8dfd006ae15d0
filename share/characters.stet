// Characters that can't be seen, or can't be printed. There are two sets of the first kind.
//
// - Six are "invisible". Use those to clean or compare a code, and in a search. Saved codes and
//   their indexes depend on just which they are, so the set can't grow without a migration.
// - Unicode calls many more "ignorable", including those six. Use those to tell whether a name or a
//   title is blank, and to read an ISBN.
//
// So U+034F, which is only ignorable, stays in a code, though a name of nothing else is blank.
import unicode

// A soft hyphen, the zero-width space and joiners, and a byte-order mark come along unseen with
// text that's copied from a web page.
pub fn without_invisible(text: Str) -> Text {
  var kept = ""
  for char in text.chars {
    if char is not '\u{ad}' | '\u{200b}'..='\u{200d}' | '\u{2060}' | '\u{feff}' {
      kept.push_char(char)
    }
  }

  kept
}

pub fn is_space_or_ignorable(char: Char) -> Bool {
  char.is_space() or unicode.is_default_ignorable(char)
}

pub fn looks_blank(text: Str) -> Bool {
  for char in text.chars {
    if not is_space_or_ignorable(char) { return false }
  }

  true
}

// A blank title or name is refused, unless it's the one that its row already has.
pub fn is_newly_blank(text: Str, saved: Text?) -> Bool { looks_blank(text) and saved != text }

// Whether a text is free of tabs, line breaks and other control characters.
pub fn is_one_line(text: Str) -> Bool {
  for char in text.chars {
    if char.is_unsafe_to_print() { return false }
  }

  true
}
