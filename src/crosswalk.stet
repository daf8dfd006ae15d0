// The rule that turns a book's subjects into one store's categories. It works on plain values, and
// knows nothing of the server.

// One of the categories in a mapping.
pub data Link { category_id: Text, is_retired: Bool }

// A subject, with whatever it's mapped to in this store.
pub data Rung { subject_id: Text, links: List<Link> }

// A subject's own rung, then its parent's, and so on to the top of the tree.
pub type Ladder = List<Rung>

spec fn is_unmapped(rung: Rung) -> Bool {
  every link in rung.links { link.is_retired }
}

spec fn maps_to(rung: Rung, id: Str) -> Bool {
  any link in rung.links { link.category_id == id and not link.is_retired }
}

// The brief's rule for one subject: a rung maps to the category, and every nearer one is unmapped.
spec fn leads_to(ladder: Ladder, id: Str) -> Bool {
  any i in 0..ladder.size {
    maps_to(ladder[i], id) and every j in 0..i { is_unmapped(ladder[j]) }
  }
}

// Returns the position of the rung whose mapping the subject uses. Any but 0 is borrowed.
pub fn nearest_mapped(ladder: Ladder) -> Size? {
  claim if result is some(at) { at < ladder.size and not is_unmapped(ladder[at]) }
  claim every i in 0..(result else ladder.size) { is_unmapped(ladder[i]) }

  ladder.find_where(rung => rung.links.any(link => not link.is_retired))
}

// What a mapping offers: the categories that aren't retired, in the specialist's order.
pub spec fn offer_of(rung: Rung) -> [Text] {
  rung.links.filter(link => not link.is_retired).map(link => link.category_id)
}

fn active_ids(rung: Rung) -> List<Text> {
  claim every id: Text { result.has(id) == maps_to(rung, id) }
  claim result == offer_of(rung)

  rung.links.filter(link => not link.is_retired).map(link => link.category_id)
}

// Returns the categories that one subject leads to, in the specialist's order.
pub fn categories_of(ladder: Ladder) -> List<Text> {
  claim every id: Text { result.has(id) == leads_to(ladder, id) }
  claim if nearest_mapped(ladder) is some(at) { result == offer_of(ladder[at]) }

  at = nearest_mapped(ladder) else return []
  active_ids(ladder[at])
}

// A book gets the categories that are `chosen`. Those `over_cap` would have come next.
pub data Placement { chosen: List<Text>, over_cap: List<Text> }

// `book` has a ladder for each of its subjects, with the most important first.
pub fn place(book: [Ladder], cap: Int) -> Placement {
  require cap >= 0

  // The store would turn the book away for too many categories, or for the same one twice.
  claim result.chosen.size <= cap
  claim every i in 0..result.chosen.size {
    every j in 0..i { result.chosen[j] != result.chosen[i] }
  }

  // The book gets only what its subjects lead to, and misses none of that while there's room.
  claim every id in result.chosen {
    any ladder in book { leads_to(ladder, id) }
  }

  claim every id: Text {
    if any ladder in book { leads_to(ladder, id) } {
      result.chosen.has(id) or (result.chosen.size == cap and result.over_cap.has(id))
    }
  }

  // Nothing is said to be over the cap unless a subject leads to it, and the book is full.
  claim every id in result.over_cap {
    result.chosen.size == cap and any ladder in book { leads_to(ladder, id) }
  }

  // Categories keep the order in which they first came, and the cap cuts from the end.
  spec offered = book.flat_map(categories_of)
  claim every id: Text { (result.chosen + result.over_cap).has(id) == offered.has(id) }
  claim keeps_order(result.chosen + result.over_cap, offered)
  claim result.chosen.size == min(cap, result.chosen.size + result.over_cap.size)

  ids = without_duplicates(book.flat_map(categories_of))
  count = min(cap, ids.size)
  Placement { chosen: ids[..count], over_cap: ids[count..] }
}

spec fn first_place(ids: [Text], id: Text) -> Int { ids.find(id) else ids.size }

// Whether `ids` come in the order in which they first appear in `all`, and so none comes twice.
pub spec fn keeps_order(ids: [Text], all: [Text]) -> Bool {
  every i in 0..ids.size {
    every j in 0..i { first_place(all, ids[j]) < first_place(all, ids[i]) }
  }
}

pub fn without_duplicates(ids: [Text]) -> List<Text> {
  claim every id: Text { result.has(id) == ids.has(id) }
  claim keeps_order(result, ids)

  var kept = List<Text>(), seen = Set<Text>()
  for at, id in ids {
    invariant every it: Text {
      seen.has(it) == ids[..at].has(it) and kept.has(it) == seen.has(it)
    }

    invariant keeps_order(kept, ids)

    if seen.add(id) { kept.push(id) }
  }

  kept
}

// A category is borrowed unless one of the book's own subjects is mapped to it.
pub fn is_borrowed(book: [Ladder], id: Text) -> Bool {
  claim result == every ladder in book { ladder.is_empty() or not maps_to(ladder[0], id) }

  not book.any(ladder => ladder.first() is some(own) and active_ids(own).has(id))
}

// Goes through the ids in order, and takes each one that's new while there's room.
pub spec fn first_distinct(ids: [Text], cap: Int) -> [Text] {
  last = ids.last() else return []
  earlier = first_distinct(ids[..ids.size - 1], cap)
  if earlier.size < cap and not earlier.has(last) { earlier + [last] } else { earlier }
}

// Once the cap is reached, nothing that comes later matters.
pub proof fn stays_full(ids: [Text], later: [Text], cap: Int) {
  require first_distinct(ids, cap).size >= cap
  claim first_distinct(ids + later, cap) == first_distinct(ids, cap)

  if later.size > 0 { stays_full(ids, later[..later.size - 1], cap) }
}

// Whether `id` is left out only because the cap was filled with ones that came before it.
pub spec fn is_crowded_out(chosen: [Text], ids: [Text], cap: Int, id: Text) -> Bool {
  chosen.size == cap and every it in chosen { first_place(ids, it) < first_place(ids, id) }
}

// Only one list keeps the order of `ids` and is cut in that way.
pub proof fn is_first_distinct(chosen: [Text], ids: [Text], cap: Int) {
  require chosen.size <= cap and keeps_order(chosen, ids) and every id in chosen { ids.has(id) }
  require every id in ids { chosen.has(id) or is_crowded_out(chosen, ids, cap, id) }
  decreases ids.size
  claim chosen == first_distinct(ids, cap)

  if ids.size > 0 {
    (earlier, last) = (ids[..ids.size - 1], ids[ids.size - 1])
    prove every id in earlier { first_place(earlier, id) == first_place(ids, id) }
    if earlier.has(last) or not chosen.has(last) {
      prove every id in chosen { earlier.has(id) }
      is_first_distinct(chosen, earlier, cap)
    } else {
      prove first_place(ids, last) == ids.size - 1
      prove chosen[chosen.size - 1] == last
      prove every i in 0..chosen.size - 1 { chosen[i] != last and earlier.has(chosen[i]) }
      prove every id in earlier { chosen[..chosen.size - 1].has(id) }
      is_first_distinct(chosen[..chosen.size - 1], earlier, cap)
    }
  }
}
