// Every way of entering a code, a name or a title, with each of the characters that can't be seen.
import calls { Edit }
import server/backend { fake_user }
import server/scenarios
import ../share/labels { Label }
import ./books
import ./categories
import ./helpers/accounts { id_of, rename }
import ./helpers/breaking { broken_rule }
import ./helpers/houses { House, Press, chief_with_sample, new_house, new_press }
import ./helpers/isbns { chahua, jianghu }
import ./helpers/requests {
  add_book, add_subject, edit_book, heading_of, relabel, store_coded, subject_coded,
}
import ./helpers/rows { chief_tx, label, store_row, subject_row }
import ./main { play }
import ./pasting
import ./people
import ./state { Category, State }
import ./statuses
import ./stores { Settings }
import ./subjects { Details }

type Route =
  | add_subject
  | edit_subject
  | paste_subject
  | add_store
  | edit_store
  | add_category
  | edit_category
  | paste_category

fn enter(house: House, route: Route, label: Label) {
  House { chief, jd, wuxia, legends, .. } = house
  row: Text = "{label.code}\t{label.name}\t{label.english}"
  match route {
    :add_subject => _ = chief.send(Server.subjects.add(Details { label }))
    :edit_subject => {
      seen = heading_of(chief, wuxia).details
      _ = chief.send(Server.subjects.update(wuxia, Edit.of(seen, Details { ..seen, label })))
    }
    :paste_subject => _ = chief.send(Server.pasting.add_subjects(row))
    :add_store => _ = chief.send(Server.stores.add(Settings { label }))
    :edit_store => {
      seen = chief.send(Server.stores.one(jd)).settings
      _ = chief.send(Server.stores.update(jd, Edit.of(seen, Settings { ..seen, label })))
    }
    :add_category => _ = chief.send(Server.categories.add(jd, label))
    :edit_category => relabel(chief, jd, legends, label)
    :paste_category => _ = chief.send(Server.pasting.add_categories(jd, row))
  }
}

fn saved_labels(house: House) -> List<Label> {
  house.chief.send(Server.subjects.outline()).map(it => it.label)
    + house.chief.send(Server.stores.list()).map(it => it.settings.label)
    + house.chief.send(Server.categories.list(house.jd)).map(it => it.label)
}

// ## Codes

test "a code is trimmed, measured, compared and saved as if it had no invisible character"
    with scenarios {
  set_time_limit(2m)
  play(() => {
    (house, route) = (new_house(), each(Route.all))
    for at, mark in ["\u{ad}", "\u{200b}", "\u{200c}", "\u{200d}", "\u{2060}", "\u{feff}"] {
      (rest, name) = ("x".repeat(39), "科{mark}幻")
      for (typed, code) in [
        ("{mark} A{mark}{at}\u{3000}{mark}", "A{at}"),
        ("{at}{mark}{rest}", "{at}{rest}"),
      ] {
        enter(house, route, Label { code: typed, name, english: name })
        expect saved_labels(house).has(Label { code, name, english: name })
      }

      before = saved_labels(house)
      expect enter(house, route, Label { code: "{mark} \u{200b}", name }) fails e
        and e.message.contains("a code of up to 40 characters")
      taken = match route {
        :add_subject | :edit_subject | :paste_subject => "F"
        :add_store | :edit_store => "Dangdang"
        :add_category | :edit_category | :paste_category => "1"
      }

      twin = Label { code: "{taken}{mark}", name }
      if route is :paste_subject | :paste_category {
        enter(house, route, twin)
      } else {
        expect enter(house, route, twin) fails e and e.message.ends_with("has that code.")
      }

      expect saved_labels(house) == before
    }
  })
}

// ## Names and titles

const blank_texts: [Str] = [
  "\u{3164}",
  "\u{ad} \u{200b}",
  "\u{34f}\u{3000}\u{fe0f}",
  "\u{115f}\u{1160}",
  "\u{ffa0}\u{e0041}",
]

test "a name is refused, and an English name left empty, if none of it can be seen" with scenarios {
  set_time_limit(2m)
  play(() => {
    (house, route) = (new_house(), each(Route.all))
    for at, blank in blank_texts {
      (code, before) = ("N{at}", saved_labels(house))
      expect enter(house, route, Label { code, name: blank }) fails e
        and e.kind is :invalid
        and e.message.contains("a name of up to 200")
      expect saved_labels(house) == before

      name: Text = "{blank}科{blank}"
      enter(house, route, Label { code, name, english: blank })
      expect saved_labels(house).has(Label { code, name })
    }
  })
}

test "a title or a person's name is refused if none of it can be seen" with scenarios {
  play(() => {
    Press { ann, bo, .. } = new_press()
    for blank in blank_texts {
      expect add_book(bo, chahua, blank, "A12") fails e and e.field == "title"
      expect edit_book(bo, jianghu, blank, "A12") fails e and e.field == "title"
      for isbn in [chahua, jianghu] {
        expect bo.send(Server.pasting.add_books("{isbn}\t{blank}\tA12")) fails e
          and e.message.starts_with("Row 1 needs a title")
      }

      expect rename(ann, id_of(ann, "bo"), blank) fails e and e.field == "name"
      expect ann.send(Server.people.invite(blank, "xu@example.com", :colleague)) fails e
        and e.field == "name"
    }
  })
}

// ## A code and a name together

test "a label's code is refused before its name, each at its own field" with scenarios {
  play(() => {
    ann = chief_with_sample()
    cb = store_coded(ann, "CB")
    (route, prefix, taken_code, taken) = each(
      (Route.add_subject, "label.", "a12", "Another subject has that code."),
      (Route.add_store, "label.", "cb", "Another store has that code."),
      (Route.add_category, "", "1100", "Another of this store's categories has that code."),
    )

    for (code, field, message) in [
      (taken_code, "code", taken),
      ("\u{2060}", "code", "Enter a code of up to 40 characters."),
      ("Z", "name", "Enter a name of up to 200 characters."),
    ] {
      label = Label { code, name: "\u{200b}" }
      expect ann.send(match route {
        :add_subject => Server.subjects.add(Details { label })
        :add_store => Server.stores.add(Settings { label })
        else => Server.categories.add(cb, label)
      }) fails e
        and e.message == message
        and e.field == "{prefix}{field}"
    }
  })
}

test "U+034F stays in a code, though a name of nothing else is blank" with scenarios {
  play(() => {
    ann = chief_with_sample()
    expect add_subject(ann, "A1\u{200b}2", "甲") fails e
      and e.message == "Another subject has that code."
    twin = add_subject(ann, "A1\u{34f}2", "甲")
    expect twin == subject_coded(ann, "A1\u{34f}2") and twin != subject_coded(ann, "A12")
    expect add_subject(ann, "Y", "\u{34f}") fails e
      and e.message == "Enter a name of up to 200 characters."
  })
}

// ## Older rows

fn put_everywhere(edit db: State, id: Str, code: Str) {
  db.subjects.put(id, subject_row(code))
  db.stores.put(id, store_row(code))
  db.categories.put(("older", id), Category { label: label(code) })
}

test "an older code is found by what can be seen of it, unless it has a clean twin" {
  var db = State {}
  put_everywhere(edit db, "older", "A\u{200b}")
  expect not db.subjects.has_conflict("twin", subject_row("A"))
  id = each("older", "twin")
  if id == "twin" { put_everywhere(edit db, "twin", "A") }
  expect db.subject_with_code("a") == id and db.store_with_code("a") == id
  expect db.category_with_code("older", "a") == id
}

test "pasting an older list again adds no twins, and leaves its codes as they were saved" {
  var db = State {}, tx = chief_tx()
  db.subjects.put("art", subject_row("A\u{200b}"))
  db.subjects.put("ink", subject_row("A1", "art"))
  db.subjects.put("blank", subject_row("\u{2060}"))
  before = copy db
  rows = "A\u{200b}\tName of A\u{200b}\nA1\tName of A1\t\tA\u{200b}\nA2\t画\t\tA\nB\t文学"
  expect pasting.insert_subjects(edit db, edit tx, rows)
    == pasting.Tally { added: 2, skipped: 2, differences: [] }
  expect db.subjects.all_old_rows(before.subjects, _ => false)
  expect db.subjects.count_by(it => it.parent, "art") == 2
  expect db.subjects.count_by(it => it.parent, "blank") == 0
  expect broken_rule(before, db, edit tx) is none
}

test "an older blank title or name can be kept through an edit or a paste, or be replaced" {
  var db = State {}, tx = chief_tx()
  (blank, name) = ("\u{200b}", each("\u{200b}", "星海"))
  (older, label) = (Label { code: "A", name: blank }, Label { code: "B", name })
  db.subjects.put("art", state.Subject { label: older, parent_id: none })
  db.subjects.put("fiction", subject_row("F"))
  db.stores.put("jd", store_row("JD"))
  db.categories.put(("jd", "art"), Category { label: older })
  db.books.put(chahua, state.Book { id: "book", title: blank, subject_ids: ["art"] })
  before = copy db

  skipped = pasting.Tally { added: 0, skipped: 1, differences: [] }
  expect pasting.insert_subjects(edit db, edit tx, "A\t{blank}") == skipped
  expect pasting.insert_categories(edit db, edit tx, "jd", "A\t{blank}") == skipped
  expect pasting.add_books(edit db, edit tx, "{chahua}\t{blank}") == skipped

  seen = statuses.of_book(fake_user("ann"), db, chahua).book.details
  details = books.Details { title: name, subject_ids: ["fiction"] }
  expect books.update(edit db, edit tx, chahua, Edit.of(seen, details)) == details
  expect categories.update(edit db, edit tx, "jd", "art", Edit.of(older, label)) == label
  db.subjects.put("art", subjects.checked(db, "art", Details { label }))
  expect broken_rule(before, db, edit tx) is none
}
