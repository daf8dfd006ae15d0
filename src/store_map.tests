import test_tabs { BrowserTab, css, wait }
import server/scenarios
import ./helpers/houses { chief_with_sample, new_house }
import ./helpers/pages { category_search, pick }
import ./helpers/requests { store_coded }
import ./main { play }
import ./pasting

with scenarios, test_tabs

fn rows(tab: BrowserTab) -> Text {
  tab.texts(css("tbody :is(a, .fit, .tag, .trail)")).join("; ")
}

test "mapping a broad subject fills in the row beneath it" {
  play(() => {
    house = new_house()
    tab = house.wei.open_tab("/stores/{house.jd}")
    expect rows(tab) == "Fiction; Unmapped; Wuxia; Unmapped"
    tab.click("Map Fiction in JD")
    pick(tab, category_search, "Novels")
    tab.click("Save")
    expect rows(tab) == "Fiction; Exact; Novels; Wuxia; Borrowed; Novels; from Fiction"

    tab.click(css("[role=tab]", text: "Categories"))
    expect tab.texts(css("tbody td:nth-child(4)")) == ["1", "0"]
    expect tab.is_visible("Delete Legends") and not tab.is_visible("Delete Novels")

    tab.visit("/stores/{house.dangdang}")
    expect rows(tab) == "Fiction; Unmapped; Wuxia; Unmapped" and tab.count(css("tbody button")) == 0
  })
}

test "a store's map is searched in either language, and filtered" {
  play(() => {
    chief = chief_with_sample()
    address = "/stores/{store_coded(chief, "CB")}"
    tab = chief.open_tab("{address}?filter=fit:unmapped")
    expect rows(tab) == "Living; Unmapped; Travel; Unmapped"
    tab.type("Search", "旅")
    wait(1s)
    expect rows(tab) == "Travel; Unmapped"

    tab.visit("{address}?filter=fit:retired")
    expect tab.texts(css("tbody :is(a, del)")) == ["Cyberpunk", "Web novels", "Wuxia", "Web novels"]
  })
}

test "a long map goes on to a second page" {
  play(() => {
    house = new_house()
    _ = house.chief.send(
      Server.pasting.add_subjects(List.filled_by(49, i => "A{i}\tArt {i}").join("\n"))
    )
    tab = house.wei.open_tab("/stores/{house.jd}")
    expect tab.is_visible("1–50 of 51")
    tab.click("Next page")
    expect rows(tab) == "Wuxia; Unmapped"
  })
}
