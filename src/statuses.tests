import server/backend
import ./helpers/rows { book_row }
import ./model { Digit, Plan, each_once, store_ids }
import ./state { Sending }

// What a store was sent, compared with what it gets today.
type Past = never_sent | same | reversed | shorter | longer | other_case

data BookPlan { first: Digit, others: List<Digit>, pasts: [Past; 2] }

fn sent_codes(past: Past, today: [Text]) -> List<Text>? {
  match past {
    :never_sent => none
    :same => today.map(code => code)
    :reversed => today.reversed()
    :shorter => today.filter(code => code != today.last())
    :longer => today + ["X"]
    :other_case => today.map(code => code.lower_ascii())
  }
}

fn expected_status(past: Past, today: [Text]) -> Status {
  if today.is_empty() { return :no_category }
  match past {
    :never_sent => :not_sent
    :same => :up_to_date
    :reversed if today.size == 1 => :up_to_date
    else => :changed
  }
}

test "every screen gives each book the status that the model does" (
  plan: Plan,
  planned: [BookPlan; 4],
) {
  var db = plan.saved(), expected = List.filled(2, List<Standing>())
  for number, book in planned {
    subjects = each_once([Int(book.first)] + book.others.map(it => Int(it)))
    db.books.put("{number}", book_row(subjects.map(it => "{it}")))
    for at, store_id in store_ids {
      var today = each_once(subjects.flat_map(subject => plan.expected(at, subject).codes))
      today.truncate(min(today.size, plan.stores[at].extra_places + 1))
      sent = sent_codes(book.pasts[at], today)
      if sent is some(codes) { db.sendings.put((store_id, "{number}"), Sending { codes }) }
      status = expected_status(book.pasts[at], today)
      expected[at].push(Standing { status, sent: sent else [], today })
    }
  }

  user = backend.fake_user("ann")
  for at, store_id in store_ids {
    expect List.filled_by(4, number => of_book(user, db, "{number}").standings[at]) == expected[at]
    expect of_store(user, db, store_id, Query {}).page.rows.map(it => it.standing) == expected[at]
    for i, status in Status.all {
      found = of_store(user, db, store_id, Query { filter: "status:{status.name}" })
      wanted = expected[at].filter(it => it.status == status)
      expect found.page.rows.map(it => it.standing) == wanted
      expect found.counts[i] == (status, wanted.size) and found.counts.sum(it => it.1) == 4
    }

    count = expected[at].count(it => it.status is :not_sent | :changed)
    expect due_counts(user, db).has(DueCount { store_id, count })
  }
}
