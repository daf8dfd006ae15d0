import test_tabs { css }
import server/backend { fake_user }
import server/scenarios { anonymous, becomes_true, wait }
import ./helpers/accounts { invited, signed_in }
import ./helpers/houses { chief_with_sample, new_house }
import ./helpers/pages { card, pick, subject_search }
import ./helpers/requests { map_to, retire, subject_coded }
import ./main { play }
import ./model { Plan, each_once, store_ids }

// A generated book's subject 8 has been deleted.
type AskedFor = Int where 0 <= it <= 8
type Book = List<AskedFor> where it.size <= 20

test "every part of a lookup matches the plain model, in each store" (plan: Plan, asked: Book) {
  reply = answer(fake_user("lan"), plan.saved(), asked.map(subject => "{subject}"))
  book = each_once(asked).filter(subject => subject < 8)
  expect reply.subjects.map(it => it.label.code) == book.map(subject => plan.code(subject))
  expect reply.stores.map(it => it.store.id) == store_ids

  for at, given in reply.stores {
    offered = each_once(book.flat_map(subject => plan.expected(at, subject).codes))
    places = min(plan.stores[at].extra_places + 1, offered.size)
    expect given.filings.map(it => it.category.label.code) == offered[..places]
    expect given.over_cap.map(it => it.label.code) == offered[places..]
    expect given.retired.map(it => it.label.code)
      == each_once(book.flat_map(subject => plan.expected(at, subject).skipped))
    expect given.unmapped.map(it => it.id)
      == book.filter(subject => plan.expected(at, subject).source is none).map(it => "{it}")

    for filing in given.filings {
      var reasons = List<(labels.Code, labels.Code?)>()
      for subject in book {
        found = plan.expected(at, subject)
        if found.source is some(source) and found.codes.has(filing.category.label.code) {
          reasons.push(
            (plan.code(subject), if source == subject { none } else { plan.code(source) })
          )
        }
      }

      expect filing.reasons.map(it => (it.subject.code, it.lender?.code)) == reasons
      expect filing.is_borrowed == reasons.all(((_, lender)) => lender is not none)
    }
  }
}

test "a lookup drops repeated and deleted subjects, and refuses too many or a visitor"
    with scenarios {
  play(() => {
    chief = chief_with_sample()
    wuxia = subject_coded(chief, "A12")
    expect chief.send(Server.lookup.answer(["gone", wuxia, wuxia])).subjects.map(it => it.id)
      == [wuxia]
    expect chief.send(Server.lookup.answer(List.filled(20, wuxia))).stores.size == 4
    expect chief.send(Server.lookup.answer(List.filled(21, wuxia))) fails e and e.kind is :invalid
    expect anonymous().send(Server.lookup.answer([wuxia])) fails e and e.kind is :signed_out
  })
}

// ## Through the page

test "a colleague picks three subjects, and sees what each store takes and why"
    with scenarios, test_tabs {
  play(() => {
    signed_in("chief").open_tab("/").click("Load a sample")
    tab = invited("lan").0.open_tab("/")
    for typed in ["赛博", "wuxia", "E31"] { pick(tab, subject_search, typed) }

    expect card(tab, "Cloud Books")
      == ["Science fiction", "Borrowed", "Novels", "Borrowed", "Martial arts", "Exact"]
    expect card(tab, "Cloud Books", "dt, dd")
      == ["Over the cap", "Arts (5000)", "Retired", "Web novels (1140)"]
    expect card(tab, "Green Bamboo", ".trail")
      == ["For Cyberpunk, from Science fiction", "For Wuxia, from Fiction"]
    expect card(tab, "Inkwell Reader", "strong, dt, dd")
      == ["Sci-fi", "Over the cap", "Wuxia and xianxia (WUXIA)", "Unmapped", "Kunqu"]
    expect card(tab, "The Cape Bookshop", ".places, strong")
      == ["3 of 5 allowed", "Genre fiction", "Chinese-language writing", "Art and design"]

    tab.click("Copy the categories for Green Bamboo")
    expect tab.copied() == "01.03.41\t科幻与奇幻\n01.03\t小说"
    tab.click(css("[aria-label='Green Bamboo'] dd a"))
    expect tab.texts(css(".subject .trail:first-child, .subject h2"))
      == ["Art › Chinese opera", "Kunqu"]
  })
}

test "the answer follows the order of the subjects, which is kept in the link"
    with scenarios, test_tabs {
  play(() => {
    tab = chief_with_sample().open_tab("/?subjects=gone")
    expect tab.has_text(css(".alert"), "has been deleted")
    for typed in ["A11", "A12"] { pick(tab, subject_search, typed) }
    expect card(tab, "Inkwell Reader") == ["Sci-fi", "Exact"] and tab.count(css(".alert")) == 0

    tab.focus("Move Wuxia")
    for key in ["space", "up", "space"] { tab.press(key) }
    wait(1s)
    tab.reload()
    expect card(tab, "Inkwell Reader") == ["Wuxia and xianxia", "Exact"]
    tab.click("Remove Wuxia")
    expect card(tab, "Inkwell Reader") == ["Sci-fi", "Exact"]
    tab.click("Clear")
    expect tab.count(css(".answer")) == 0
  })
}

test "an open lookup follows a category that's retired and restored" with scenarios, test_tabs {
  play(() => {
    house = new_house()
    map_to(house.wei, house.jd, house.fiction, [house.novels])
    map_to(house.wei, house.jd, house.wuxia, [house.legends])
    tab = house.chief.open_tab("/?subjects={house.wuxia}")
    expect card(tab, "JD") == ["Legends", "Exact"]
    expect card(tab, "Dangdang", ".alert") == ["This book has no category here."]
    retire(house.wei, house.jd, house.legends)
    expect becomes_true(15s, () => card(tab, "JD") == ["Novels", "Borrowed"])
    retire(house.wei, house.jd, house.legends, is_retired: false)
    expect becomes_true(15s, () => card(tab, "JD") == ["Legends", "Exact"])
  })
}

test "an answer that's out of date can't be used until the new one comes"
    with scenarios, test_tabs {
  play(() => {
    tab = chief_with_sample().open_tab("/")
    for typed in ["A11", "A12"] { pick(tab, subject_search, typed) }
    tab.set_network(:offline)
    tab.click("Remove Science fiction")
    expect tab.count(css(".answers:not([inert])")) == 0
    tab.set_network(:ok)
    expect becomes_true(1m, () => tab.count(css(".answers:not([inert])")) == 1)
    expect card(tab, "Inkwell Reader") == ["Wuxia and xianxia", "Exact"]
  })
}

test "the page changes to Chinese and back, and keeps the book" with scenarios, test_tabs {
  play(() => {
    tab = chief_with_sample().open_tab("/")
    pick(tab, subject_search, "A112")
    tab.click("中文")
    expect card(tab, "墨池阅读", "strong, .trail, .fit")
      == ["科幻空间", "对应“赛博朋克”，借自“科幻小说”", "借用"]
    tab.click("English")
    expect card(tab, "Inkwell Reader") == ["Sci-fi", "Borrowed"]
  })
}
