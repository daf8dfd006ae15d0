// The example in README.md, step by step. If this has to change, so does that.
import test_tabs { css }
import server/scenarios
import ./helpers/accounts { signed_in }
import ./helpers/isbns { xinghai }
import ./helpers/pages { card, category_search, pick, subject_search }
import ./main { play }

test "a newcomer looks up a book, maps a gap and sends a batch" with scenarios, test_tabs {
  set_time_limit(2m)
  play(() => {
    tab = signed_in("chief").open_tab("/")
    tab.click("Load a sample")
    for name in ["Hard science fiction", "Astronomy"] { pick(tab, subject_search, name) }
    expect card(tab, "Cloud Books", "strong, .code, .trail, .fit")
        .chunks(4)
        .map(it => it.join(", "))
      == [
        "Science fiction, 1110, For Hard science fiction, from Science fiction, Borrowed",
        "Novels, 1100, For Hard science fiction, from Science fiction, Borrowed",
        "The universe, 4100, For Astronomy, Exact",
      ]
    expect card(tab, "Cloud Books", ".places, dt, dd")
      == ["3 of 3 allowed", "Over the cap", "Popular science (4000)"]

    tab.click("Save as a book")
    tab.type("ISBN", xinghai)
    tab.type("Title", "星海")
    tab.click("Save")

    tab.click(css("nav a", text: "Unmapped"))
    expect card(tab, "Green Bamboo", ".gap strong")[..3] == ["Literature", "Art", "Chinese opera"]
    tab.click("Map Art in Green Bamboo")
    pick(tab, category_search, "Brush and ink")
    tab.click("Save")
    expect card(tab, "Green Bamboo", ".gap strong")[..2] == ["Literature", "Living"]

    tab.click("Stores")
    tab.click(css("[aria-label='Cloud Books'] .due", text: "1 book is due"))
    for button in ["Make a batch", "Download"] { tab.click(button) }
    expect tab.downloads()[0].text().lines()[1..] == [
      "9787000000018,星海,1,1110,科幻",
      "9787000000018,星海,2,1100,小说",
      "9787000000018,星海,3,4100,宇宙知识",
    ]

    for button in ["Confirm as sent", "It was sent"] { tab.click(button) }
    expect tab.texts(css("tbody td"))[..3] == ["星海", xinghai, "Up to date"]
  })
}
