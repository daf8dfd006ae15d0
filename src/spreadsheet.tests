import test_tabs
import server/scenarios
import ./main { play }
import ./mappings { map_to, new_house }
import ./subjects { add_subject }

test "a store's file has every subject, mapped or not" with scenarios, test_tabs {
  play(() => {
    house = new_house()
    map_to(house.wei, house.jd, house.fiction, [house.legends, house.novels])
    _ = add_subject(house.chief, "P", "诗歌")
    tab = house.wei.open_tab("/stores/{house.jd}")
    tab.click("Download")
    file = copy tab.downloads()[0]
    expect file.name == "JD.csv" and file.body.starts_with("\u{feff}Subject code")
    expect file.text().lines()[1..] == [
      "F,Fiction,exact,,2,Legends",
      "F,Fiction,exact,,1,Novels",
      // The apostrophe keeps a spreadsheet from taking a code for an amount or a date.
      `"'F1","Wuxia","borrowed","F","2","Legends"`,
      `"'F1","Wuxia","borrowed","F","1","Novels"`,
      "P,诗歌,unmapped,,,",
    ]
  })
}
