// Finds subjects and categories by what someone has typed.
import ./labels { Label, visible_key }

const max_suggestions = 50

// Returns the first few items whose labels have every word that was typed. An exact code or name
// comes first, so that any item can be reached however many others match.
pub fn suggest<T: Copy + Owned>(items: [T], typed: Str, label_of: fn(T) -> Label) -> List<T> {
  wanted = visible_key(typed)
  var exact = List<T>(), partial = List<T>()
  for item in items {
    label = label_of(item)
    if not wanted.is_empty() and keys_of(label).has(wanted) {
      exact.push(item)
    } else if has_words(label, wanted) {
      partial.push(item)
    }
  }

  var found = exact + partial
  found.truncate(min(found.size, max_suggestions))
  found
}

// `wanted` is the `visible_key` of what was typed.
pub fn has_words(label: Label, wanted: Str) -> Bool {
  if wanted.is_empty() { return true }
  text = keys_of(label).join(" ")
  wanted.words().all(word => text.contains(word))
}

fn keys_of(label: Label) -> List<Text> {
  [visible_key(label.code), visible_key(label.name), visible_key(label.english)]
}
