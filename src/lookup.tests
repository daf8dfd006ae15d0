import test_tabs { BrowserTab, css }
import server/scenarios { anonymous, becomes_true, wait }
import ./account { signed_in }
import ./categories { retire }
import ./main { play }
import ./mappings { map_to, new_house }
import ./people { invited }
import ./sample { chief_with_sample, subject_coded }
import ./state { label, map, subject_row }

type Digit = Int where 0 <= it <= 7

// A generated crosswalk with one store. Subject i is beneath `parents[i]` if that's less than i,
// and is otherwise at the top. Each link joins a subject to a category.
pub data Plan { parents: [Digit; 8], links: List<(Digit, Digit)>, retired: [Bool; 8] }

pub fn Plan.parent(self, subject: Int) -> Int? {
  if @parents[subject] < subject { @parents[subject] } else { none }
}

pub fn Plan.saved(self) -> State {
  var db = State {}
  for i in 0..8 {
    db.subjects.put("{i}", subject_row("{i}", @parent(i).map(parent => "{parent}")))
    db.categories.put(("jd", "{i}"), state.Category {
      label: label("{i}"),
      is_retired: @retired[i],
    })
  }

  for (subject, id) in @links {
    ids = db.mapped_ids("jd", "{subject}")
    if not ids.has("{id}") { map(edit db, "jd", "{subject}", ids + ["{id}"]) }
  }

  db
}

// A plain model of the brief, which shares no code with the server. It gives each category that a
// subject leads to, and whether that's borrowed.
pub fn Plan.expected(self, subject: Int, is_borrowed: Bool = false) -> List<(Text, Bool)> {
  own = @links.filter(link => link.0 == subject and not @retired[link.1])
  if own.is_empty() and @parent(subject) is some(parent) { return @expected(parent, true) }
  own.map(link => ("{link.1}", is_borrowed))
}

test "a lookup matches the plain model" (plan: Plan, book: List<Digit>, extra_places: Digit) {
  var expected = Map<Text, Bool>()
  for (id, is_borrowed) in book.flat_map(subject => plan.expected(subject)) {
    if expected.has(id) or expected.size <= extra_places {
      expected[id] = is_borrowed and (expected.get(id) else true)
    }
  }

  db = plan.saved()
  settings = stores.Settings { label: label("JD"), cap: extra_places + 1 }
  store = Storefront { id: "jd", settings, specialists: [], may_map: false }
  filings = answer_for(db, store, book.map(id => BookSubject(db, "{id}"))).filings
  expect filings.map(it => it.category.id) == expected.keys()
  expect filings.map(it => it.is_borrowed) == expected.values()
}

test "a lookup drops repeated and deleted subjects, and refuses too many or a visitor"
    with scenarios {
  play(() => {
    chief = chief_with_sample()
    wuxia = subject_coded(chief, "A12")
    expect chief.send(Server.lookup.answer(["gone", wuxia, wuxia])).subjects.map(it => it.id)
      == [wuxia]
    expect chief.send(Server.lookup.answer(List.filled(20, wuxia))).stores.size == 4
    expect chief.send(Server.lookup.answer(List.filled(21, wuxia))) fails e and e.kind is :invalid
    expect anonymous().send(Server.lookup.answer([wuxia])) fails e and e.kind is :signed_out
  })
}

// ## Through the page

fn pick(tab: BrowserTab, typed: Str) {
  tab.type("Find a subject", typed)
  tab.press("enter")
}

// Returns the texts of some parts of one store's card.
fn card(tab: BrowserTab, store: Str, parts: Str = "strong, .fit") -> Text {
  tab.texts(css(".answer[aria-label='{store}'] :is({parts})")).join("; ")
}

test "a colleague picks three subjects, and sees what each store takes and why"
    with scenarios, test_tabs {
  play(() => {
    signed_in("chief").open_tab("/").click("Load a sample")
    tab = invited("lan").0.open_tab("/")
    for typed in ["赛博", "wuxia", "E31"] { pick(tab, typed) }

    expect card(tab, "Cloud Books")
      == "Science fiction; Borrowed; Novels; Borrowed; Martial arts; Exact"
    expect card(tab, "Cloud Books", "dt, dd") == "Over the cap; Arts; Retired; Web novels"
    expect card(tab, "Green Bamboo", ".trail")
      == "For Cyberpunk, from Science fiction; For Wuxia, from Fiction"
    expect card(tab, "Inkwell Reader", "strong, dt, dd")
      == "Sci-fi; Over the cap; Wuxia and xianxia; Unmapped; Kunqu"
    expect card(tab, "The Cape Bookshop", ".places, strong")
      == "3 of 5 allowed; Genre fiction; Chinese-language writing; Art and design"

    tab.click("Copy the categories for Green Bamboo")
    expect tab.copied() == "01.03.41\t科幻与奇幻\n01.03\t小说"
    tab.click(css("[aria-label='Green Bamboo'] dd a"))
    expect tab.texts(css(".subject .trail:first-child, .subject h2"))
      == ["Art › Chinese opera", "Kunqu"]
  })
}

test "the answer follows the order of the subjects, which is kept in the link"
    with scenarios, test_tabs {
  play(() => {
    tab = chief_with_sample().open_tab("/?subjects=gone")
    expect tab.has_text(css(".alert"), "has been deleted")
    for typed in ["A11", "A12"] { pick(tab, typed) }
    expect card(tab, "Inkwell Reader") == "Sci-fi; Exact" and tab.count(css(".alert")) == 0

    tab.focus("Move Wuxia")
    for key in ["space", "up", "space"] { tab.press(key) }
    wait(1s)
    tab.reload()
    expect card(tab, "Inkwell Reader") == "Wuxia and xianxia; Exact"
    tab.click("Remove Wuxia")
    expect card(tab, "Inkwell Reader") == "Sci-fi; Exact"
    tab.click("Clear")
    expect tab.count(css(".answer")) == 0
  })
}

test "an open lookup follows a category that's retired and restored" with scenarios, test_tabs {
  play(() => {
    house = new_house()
    map_to(house.wei, house.jd, house.fiction, [house.novels])
    map_to(house.wei, house.jd, house.wuxia, [house.legends])
    tab = house.chief.open_tab("/?subjects={house.wuxia}")
    expect card(tab, "JD") == "Legends; Exact"
    expect card(tab, "Dangdang", ".alert") == "This book has no category here."
    retire(house.wei, house.jd, house.legends)
    expect becomes_true(15s, () => card(tab, "JD") == "Novels; Borrowed")
    retire(house.wei, house.jd, house.legends, is_retired: false)
    expect becomes_true(15s, () => card(tab, "JD") == "Legends; Exact")
  })
}

test "an answer that's out of date can't be used until the new one comes"
    with scenarios, test_tabs {
  play(() => {
    tab = chief_with_sample().open_tab("/")
    for typed in ["A11", "A12"] { pick(tab, typed) }
    tab.set_network(:offline)
    tab.click("Remove Science fiction")
    expect tab.count(css(".answers:not([inert])")) == 0
    tab.set_network(:ok)
    expect becomes_true(1m, () => tab.count(css(".answers:not([inert])")) == 1)
    expect card(tab, "Inkwell Reader") == "Wuxia and xianxia; Exact"
  })
}

test "the page changes to Chinese and back, and keeps the book" with scenarios, test_tabs {
  play(() => {
    tab = chief_with_sample().open_tab("/")
    pick(tab, "A112")
    tab.click("中文")
    expect card(tab, "墨池阅读", "strong, .trail, .fit")
      == "科幻空间; 对应“赛博朋克”，借自“科幻小说”; 借用"
    tab.click("English")
    expect card(tab, "Inkwell Reader") == "Sci-fi; Borrowed"
  })
}
