import server/scenarios { anonymous }
import ./main { play }
import ./sample { chief_with_sample, subject_coded }
import ./state { label, map, subject_row }

type Digit = Int where 0 <= it <= 7

// A generated crosswalk with one store. Subject i is beneath `parents[i]` if that's less than i,
// and is otherwise at the top. Each link joins a subject to a category.
pub data Plan { parents: [Digit; 8], links: List<(Digit, Digit)>, retired: [Bool; 8] }

pub fn Plan.parent(self, subject: Int) -> Int? {
  if @parents[subject] < subject { @parents[subject] } else { none }
}

pub fn Plan.saved(self) -> State {
  var db = State {}
  for i in 0..8 {
    db.subjects.put("{i}", subject_row("{i}", @parent(i).map(parent => "{parent}")))
    db.categories.put(("jd", "{i}"), state.Category {
      label: label("{i}"),
      is_retired: @retired[i],
    })
  }

  for (subject, id) in @links {
    ids = db.mapped_ids("jd", "{subject}")
    if not ids.has("{id}") { map(edit db, "jd", "{subject}", ids + ["{id}"]) }
  }

  db
}

// A plain model of the brief, which shares no code with the server. It gives each category that a
// subject leads to, and whether that's borrowed.
pub fn Plan.expected(self, subject: Int, is_borrowed: Bool = false) -> List<(Text, Bool)> {
  own = @links.filter(link => link.0 == subject and not @retired[link.1])
  if own.is_empty() and @parent(subject) is some(parent) { return @expected(parent, true) }
  own.map(link => ("{link.1}", is_borrowed))
}

test "a lookup matches the plain model" (plan: Plan, book: List<Digit>, extra_places: Digit) {
  var expected = Map<Text, Bool>()
  for (id, is_borrowed) in book.flat_map(subject => plan.expected(subject)) {
    if expected.has(id) or expected.size <= extra_places {
      expected[id] = is_borrowed and (expected.get(id) else true)
    }
  }

  db = plan.saved()
  settings = stores.Settings { label: label("JD"), cap: extra_places + 1 }
  store = Storefront { id: "jd", settings, specialists: [], may_map: false }
  filings = answer_for(db, store, book.map(id => BookSubject(db, "{id}"))).filings
  expect filings.map(it => it.category.id) == expected.keys()
  expect filings.map(it => it.is_borrowed) == expected.values()
}

test "a lookup drops repeated and deleted subjects, and refuses too many or a visitor"
    with scenarios {
  play(() => {
    chief = chief_with_sample()
    wuxia = subject_coded(chief, "A12")
    expect chief.send(Server.lookup.answer(["gone", wuxia, wuxia])).subjects.map(it => it.id)
      == [wuxia]
    expect chief.send(Server.lookup.answer(List.filled(20, wuxia))).stores.size == 4
    expect chief.send(Server.lookup.answer(List.filled(21, wuxia))) fails e and e.kind is :invalid
    expect anonymous().send(Server.lookup.answer([wuxia])) fails e and e.kind is :signed_out
  })
}
