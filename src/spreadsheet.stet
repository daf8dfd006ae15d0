// A store's whole map as a file for a spreadsheet, with a row for each category of each subject.
import csv
import server/backend { User }
import ./access
import ./resolving { resolve }
import ./state { State }
import ./tree

export query of_store(_user: User, db: State, store_id: Text) -> Text {
  _ = access.store(db, store_id)
  var sheet = csv.Writer.for_people(',', [:codes, :words, :words, :codes, :codes, :words])
  sheet.write_row([
    "Subject code", "Subject", "Match", "Borrowed from", "Category code", "Category",
  ])
  for node in tree.outline(db) {
    found = resolve(db, store_id, node.id)
    start: List<Text> = [
      node.label.code,
      node.label.name,
      found.fit.name,
      found.lender?.code else "",
    ]
    if found.categories.is_empty() { sheet.write_row(start + ["", ""]) }
    for category in found.categories {
      sheet.write_row(copy start + [category.label.code, category.label.name])
    }
  }

  "\u{feff}{sheet.take_text()}"  // Without the byte-order mark, Excel garbles Chinese.
}
