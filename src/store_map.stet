// One store's whole map, with a row for each subject.
import fields
import extra/data_table { Query, ServerPage }
import server/backend { User }
import ../share/label_search { has_words }
import ../share/labels { visible_key }
import ./access
import ./resolving { Resolution, resolve }
import ./state { State }
import ./tree { Node }

pub data Row { subject: Node, resolution: Resolution }
pub Row is fields.Fields

// The rows are in the tree's order. The filter "fit" takes the names of fits, and also "retired",
// for a subject whose own mapping has a retired category.
export query page(_user: User, db: State, store_id: Text, query: Query) -> ServerPage<Row> {
  _ = access.store(db, store_id)
  (wanted, kinds) = (visible_key(query.search), query.filter_values("fit"))
  nodes = tree.outline(db)
  fits = resolving.fits(db, store_id, nodes)
  var matching = List<Node>()
  for at, node in nodes {
    is_wanted_kind = kinds.is_empty()
      or kinds.has(fits[at].name)
      or (kinds.has("retired") and resolving.has_retired(db, store_id, node.id))
    if is_wanted_kind and has_words(node.label, wanted) { matching.push(node) }
  }

  shown = query.page_of(matching)
  rows = shown.rows.map(node => Row { subject: node, resolution: resolve(db, store_id, node.id) })
  ServerPage { rows, total: shown.total, query: shown.query }
}
