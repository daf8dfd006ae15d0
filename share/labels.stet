// What people call a subject, a store or a category.
import unicode

// A form shows the message that follows each `where`. unicode.trim knows the wide space that a
// Chinese keyboard types.
pub type Code = Text
  where not unicode.trim(it).is_empty() and it.char_count() <= 40,
    "Enter a code of up to 40 characters."

pub type Name = Text
  where not unicode.trim(it).is_empty() and it.char_count() <= 200,
    "Enter a name of up to 200 characters."

pub type EnglishName = Text where it.char_count() <= 200, "Keep the English name to 200 characters."

// `name` is the official wording, which is usually Chinese. `english` may be empty.
pub data Label { code: Code, name: Name, english: EnglishName = "" }

pub fn Label.trimmed(self) -> Label {
  Label { code: unicode.trim(@code), name: unicode.trim(@name), english: unicode.trim(@english) }
}
