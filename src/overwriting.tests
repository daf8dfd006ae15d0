// Every part of a form that's saved as ids, while someone else changes it.
import test_tabs { BrowserTab, css }
import server/scenarios { TestClient, wait }
import ./helpers/accounts { id_of, invited }
import ./helpers/houses { new_press }
import ./helpers/isbns { jianghu }
import ./helpers/requests {
  assign, category_coded, edit_book, map_to, moving, retire, store_coded, subject_coded,
}
import ./main { play }

with scenarios, test_tabs

type Part = broader_subject | specialists | book_subjects | mapping

// Opens the part's form, and makes a change in it.
fn begin_edit(ann: TestClient, part: Part, language: Str) -> BrowserTab {
  tab = ann.open_tab(match part {
    :broader_subject | :mapping => "/subjects?lang={language}&open={subject_coded(ann, "A12")}"
    :specialists => "/stores/{store_coded(ann, "CB")}?lang={language}"
    :book_subjects => "/books/{jianghu}?lang={language}"
  })

  tab.click(css(match part {
    :broader_subject => ".subject header .icon:nth-of-type(2)"
    :specialists | :book_subjects => "main > header > button:first-of-type"
    :mapping => ".listings li:first-child button"
  }))

  if part is :specialists {
    tab.click("lan (lan@example.com)")
  } else {
    tab.type(css("dialog [role=combobox]"), if part is :mapping { "2100" } else { "B21" })
    tab.click(css("dialog [role=option]"))
  }

  tab
}

// The values that the part is given in turn, each with how an English and a Chinese form tell of
// it. The last is what it began as.
fn changes_to(part: Part) -> List<(Text, Text, Text)> {
  match part {
    :broader_subject => [
      ("E3", "beneath Chinese opera (E3)", "“戏曲 (E3)”之下"),
      ("", "to the top", "顶级主题"),
      ("A1", "beneath Fiction (A1)", "“小说 (A1)”之下"),
    ]
    :specialists => [
      ("xu wei", "are now xu and wei", "xu和wei"),
      ("", "has no specialist", "没有专员"),
      ("wei", "is now wei", "wei"),
    ]
    :book_subjects => [
      ("E3 D1", "Chinese opera (E3) · Astronomy (D1)", "戏曲 (E3) · 天文学 (D1)"),
      ("A12", "Wuxia (A12)", "武侠小说 (A12)"),
    ]
    :mapping => [
      ("", "removed this mapping", "移除了此映射"),
      ("1120 1140", "Martial arts (1120) · Web novels (1140)", "武侠 (1120) · 网络小说 (1140)"),
    ]
  }
}

// Returns the ids that are saved.
fn save_elsewhere(chief: TestClient, part: Part, value: Str) -> List<Text> {
  (cb, wuxia, words) = (store_coded(chief, "CB"), subject_coded(chief, "A12"), value.words().list())
  ids = words.map(word => match part {
    :broader_subject | :book_subjects => subject_coded(chief, word)
    :specialists => id_of(chief, word)
    :mapping => category_coded(chief, cb, word)
  })

  match part {
    :broader_subject => _ = chief.send(moving(chief, wuxia, ids.first().map(id => copy id)))
    :specialists => assign(chief, cb, ids)
    :book_subjects => edit_book(chief, jianghu, "江湖", value)
    :mapping => map_to(chief, cb, wuxia, ids)
  }

  ids
}

test "a form that stops a save says in words what someone else has saved, and shows no id" {
  set_time_limit(5m)
  play(() => {
    (press, part, language) = (new_press(), each(Part.all), each("en", "zh"))
    for name in ["xu", "lan"] { _ = invited(name, :specialist) }
    retire(press.ann, press.cb, category_coded(press.ann, press.cb, "1140"), is_retired: false)
    tab = begin_edit(press.ann, part, language)
    for (value, english, chinese) in changes_to(part) {
      ids = save_elsewhere(press.ann, part, value)
      wait(15s)
      tab.click(css("dialog footer .primary"))
      news = if language == "en" { english } else { chinese }
      expect tab.count(css("dialog .warning"), showing: news) == 1
      expect not ids.any(id => tab.has_text(css("dialog"), id))
      if part is not :mapping {
        tab.click(if language == "en" { "Keep mine" } else { "保留我的" })
      }
    }
  })
}
