// What people call a subject, a store or a category, and how that's cleaned and compared.
import fields
import unicode
import ./characters { is_one_line, looks_blank, without_invisible }

// A form shows the message that follows each `where`. unicode.trim knows the wide space that a
// Chinese keyboard types. Code has to pass all that it ever did, so that older rows can be read,
// and it's `Label.cleaned` that refuses one that's all invisible.
pub type Code = Text
  where not unicode.trim(it).is_empty()
      and (it.char_count() <= 40 or without_invisible(it).char_count() <= 40),
    "Enter a code of up to 40 characters."

pub type Name = Text
  where not unicode.trim(it).is_empty() and it.char_count() <= 200,
    "Enter a name of up to 200 characters."

pub type EnglishName = Text where it.char_count() <= 200, "Keep the English name to 200 characters."

// `name` is the official wording, which is usually Chinese. `english` may be empty.
pub data Label { code: Code, name: Name, english: EnglishName = "" }
pub Label is fields.Fields

// Returns the label as it's saved, or none if nothing is left of its code.
pub fn Label.cleaned(self) -> Label? {
  code = try Code.of(clean_code(@code))
  Label { code, name: unicode.trim(@name), english: clean_english(@english) }
}

// An English name is optional, so a blank one is left empty and isn't refused.
pub fn clean_english(text: Str) -> Str {
  if looks_blank(text) { "" } else { unicode.trim(text) }
}

pub fn clean_code(text: Str) -> Text { unicode.trim(without_invisible(text)) }

// A copied answer has a line for each category, with a tab after its code.
pub fn Label.is_one_line(self) -> Bool {
  is_one_line(@code) and is_one_line(@name) and is_one_line(@english)
}

// Texts with the same key differ only in case, in the spaces around them, or in using the wide
// forms of letters and digits.
pub fn text_key(text: Str) -> Text { unicode.name_key(unicode.nfkc(text)) }

// The same, but also ignoring invisible characters. Two older codes may share this key.
pub fn visible_key(text: Str) -> Text { text_key(without_invisible(text)) }
