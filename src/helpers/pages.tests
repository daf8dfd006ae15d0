// Steps on the page, and ways to read it, that several screens' tests share.
import test_tabs { BrowserTab, css }
import server/scenarios { TestClient }

pub const subject_search = "Find a subject"
pub const category_search = "Find a category"

// Types in a search, and takes its first suggestion.
pub fn pick(tab: BrowserTab, search: Str, typed: Str) {
  tab.type(search, typed)
  tab.press("enter")
}

// Returns the texts of some parts of one store's card. By default they're a lookup's categories,
// each followed by whether it's borrowed.
pub fn card(tab: BrowserTab, store: Str, parts: Str = "strong, .fit") -> List<Text> {
  tab.texts(css("article[aria-label='{store}'] :is({parts})"))
}

// Returns the lines on the history's first page, newest first.
pub fn history_lines(client: TestClient) -> List<Text> {
  client.open_tab("/history").texts(css(".history .named > *"))
}
