// The sentences that have values in them. The rest are written where they're shown, in `translate`.

import messages

pub table Words               | text: Literal? {
  delete_question(name: Text) | `Delete “{name}”?`
  cap(count: Int)             | `Up to {count, plural, one {# category} other {# categories}} a book`
}

pub Words is translated
