// What one book may have.
import unicode
import ./characters

// How many subjects a book or a lookup may have. It bounds the work that a request can ask for.
pub const max_subjects = 20

pub type Title = Text
  where is_title(unicode.trim(it)), "Enter a one-line title of up to 200 characters."

fn is_title(text: Str) -> Bool {
  1 <= text.char_count() <= 200 and characters.is_one_line(text)
}
