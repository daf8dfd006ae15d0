// Gives many books their categories in one store. A lookup climbs the tree for each of its
// subjects, which is too slow for thousands of books, so this first works out what every subject
// gets.
import ../share/labels { Label }
import ./state { State }
import ./tree { Node }

// `by_subject` has the ids of the categories that each subject leads to, and `labels` has each of
// those categories' labels.
pub type Offers { cap: Int, by_subject: Map<Text, List<Text>>, labels: Map<Text, Label> }

pub fn Offers.new(db: State, store_id: Text, outline: [Node]) -> Offers {
  cap = db.stores.get(store_id)?.cap else panic("the caller found the store")
  var by_subject = Map<Text, List<Text>>(), labels = Map<Text, Label>()
  for (key, category) in db.categories.all().under(store_id).to_list() {
    if not category.is_retired { labels[key.1] = category.label }
  }

  for node in outline {
    own = db.mapped_ids(store_id, node.id).filter(id => labels.has(id))
    by_subject[node.id] = if own.is_empty() and node.parent_id is some(parent_id) {
      by_subject.get(parent_id) else panic("an outline has a parent before its children")
    } else {
      own
    }
  }

  Offers { cap, by_subject, labels }
}

// Returns the categories that a lookup of these subjects gives.
pub fn Offers.categories(self, subject_ids: [Text]) -> List<Label> {
  @chosen(subject_ids).map(id => @label(id))
}

pub fn Offers.codes(self, subject_ids: [Text]) -> List<Text> {
  @chosen(subject_ids).map(id => @label(id).code)
}

fn Offers.label(self, id: Str) -> read Label {
  @labels.get(id) else panic("it's an active category")
}

fn Offers.chosen(self, subject_ids: [Text]) -> List<Text> {
  var chosen = List<Text>()
  for subject_id in subject_ids {
    if chosen.size >= @cap { break }
    offer = @by_subject.get(subject_id) else panic("the outline has every subject")
    for id in offer {
      if chosen.size < @cap and not chosen.has(id) { chosen.push(id) }
    }
  }

  chosen
}
