// What people call a subject, a store or a category.
import fields
import unicode

// A form shows the message that follows each `where`. unicode.trim knows the wide space that a
// Chinese keyboard types. Code has to pass all that it ever did, so that older rows can be read,
// and it's `Label.cleaned` that refuses one that's all invisible.
pub type Code = Text
  where not unicode.trim(it).is_empty()
      and (it.char_count() <= 40 or without_invisible(it).char_count() <= 40),
    "Enter a code of up to 40 characters."

pub type Name = Text
  where not unicode.trim(it).is_empty() and it.char_count() <= 200,
    "Enter a name of up to 200 characters."

pub type EnglishName = Text where it.char_count() <= 200, "Keep the English name to 200 characters."

// `name` is the official wording, which is usually Chinese. `english` may be empty.
pub data Label { code: Code, name: Name, english: EnglishName = "" }
pub Label is fields.Fields

// Returns the label as it's saved, or none if nothing is left of its code.
pub fn Label.cleaned(self) -> Label? {
  code = try Code.of(clean_code(@code))
  Label { code, name: unicode.trim(@name), english: clean_english(@english) }
}

// An English name is optional, so a blank one is left empty and isn't refused.
pub fn clean_english(text: Str) -> Str {
  if looks_blank(text) { "" } else { unicode.trim(text) }
}

pub fn clean_code(text: Str) -> Text { unicode.trim(without_invisible(text)) }

// A soft hyphen, the zero-width space and joiners, and a byte-order mark come along unseen with
// text that's copied from a web page.
pub fn without_invisible(text: Str) -> Text {
  var kept = ""
  for char in text.chars {
    if char is not '\u{ad}' | '\u{200b}'..='\u{200d}' | '\u{2060}' | '\u{feff}' {
      kept.push_char(char)
    }
  }

  kept
}

// Whether a text has only spaces, and characters that Unicode calls ignorable.
pub fn looks_blank(text: Str) -> Bool {
  for char in text.chars {
    if not char.is_space() and not unicode.is_default_ignorable(char) { return false }
  }

  true
}

// A blank title or name is refused, unless it's the one that its row already has.
pub fn is_newly_blank(text: Str, saved: Text?) -> Bool { looks_blank(text) and saved != text }

// Whether a text is free of tabs, line breaks and other control characters.
pub fn is_one_line(text: Str) -> Bool {
  for char in text.chars {
    if char.is_unsafe_to_print() { return false }
  }

  true
}

// A copied answer has a line for each category, with a tab after its code.
pub fn Label.is_one_line(self) -> Bool {
  is_one_line(@code) and is_one_line(@name) and is_one_line(@english)
}

// Texts with the same key differ only in case, in the spaces around them, or in using the wide
// forms of letters and digits.
pub fn text_key(text: Str) -> Text { unicode.name_key(unicode.nfkc(text)) }

// The same, but also ignoring invisible characters. Two older codes may share this key.
pub fn visible_key(text: Str) -> Text { text_key(without_invisible(text)) }

fn Label.keys(self) -> List<Text> {
  [visible_key(@code), visible_key(@name), visible_key(@english)]
}

// `wanted` is the key of what was typed.
pub fn Label.has_words(self, wanted: Str) -> Bool {
  if wanted.is_empty() { return true }
  text = @keys().join(" ")
  wanted.words().all(word => text.contains(word))
}

const max_suggestions = 50

// Returns the first few items whose labels have every word that was typed. An exact code or name
// comes first, so that any item can be reached however many others match.
pub fn search<T: Copy + Owned>(items: [T], typed: Str, label_of: fn(T) -> Label) -> List<T> {
  wanted = visible_key(typed)
  var exact = List<T>(), partial = List<T>()
  for item in items {
    label = label_of(item)
    if not wanted.is_empty() and label.keys().has(wanted) {
      exact.push(item)
    } else if label.has_words(wanted) {
      partial.push(item)
    }
  }

  var found = exact + partial
  found.truncate(min(found.size, max_suggestions))
  found
}
