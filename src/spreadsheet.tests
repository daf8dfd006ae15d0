import test_tabs
import extra/data_table { Query }
import server/scenarios { wait }
import ./helpers/houses { chief_with_sample, new_house }
import ./helpers/requests { add_subject, deleting_store, map_to, store_coded }
import ./main { play }
import ./store_map

test "a store's file has every subject, mapped or not" with scenarios, test_tabs {
  play(() => {
    house = new_house()
    map_to(house.wei, house.jd, house.fiction, [house.legends, house.novels])
    _ = add_subject(house.chief, "P", "诗歌")
    tab = house.wei.open_tab("/stores/{house.jd}")
    tab.click("Download")
    file = copy tab.downloads()[0]
    expect file.name == "JD.csv" and file.body.starts_with("\u{feff}Subject code")
    expect file.text().lines()[1..] == [
      "F,Fiction,exact,,2,Legends",
      "F,Fiction,exact,,1,Novels",
      // The apostrophe keeps a spreadsheet from taking a code for an amount or a date.
      `"'F1","Wuxia","borrowed","F","2","Legends"`,
      `"'F1","Wuxia","borrowed","F","1","Novels"`,
      "P,诗歌,unmapped,,,",
    ]
  })
}

test "a store that has just been deleted has no file" with scenarios, test_tabs {
  play(() => {
    ann = chief_with_sample()
    ink = store_coded(ann, "INK")
    tab = ann.open_tab("/stores/{ink}")
    ann.send(deleting_store(ann, ink))
    expect ann.send(Server.spreadsheet.of_store(ink)) fails e
      and e.message == "That store has been deleted."
    expect ann.send(Server.store_map.page(ink, Query {})) fails e and e.kind is :not_found
    tab.click("Download")
    wait(15s)
    expect tab.downloads().is_empty() and tab.is_visible("That store has been deleted.")
  })
}
