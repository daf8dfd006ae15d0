// How a label is shown.
import locale
import ../../share/labels { Label }

pub fn is_chinese() -> Bool { locale.language().starts_with("zh") }

// The English page uses a label's English name, if it has one.
pub fn name_of(label: Label) -> Text {
  if is_chinese() or label.english.is_empty() { label.name } else { label.english }
}
