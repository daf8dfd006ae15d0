import server/access_test { Customer }
import server/scenarios { anonymous }
import server/two_worlds
import ./batches
import ./helpers/accounts { invited, signed_in }
import ./helpers/requests {
  add_book, add_category, add_store, add_subject, assign, make_batch, map_to,
}
import ./main { play }
import ./pasting
import ./people
import ./sample

// This finds each export by itself, and fails if a visitor, someone who has left or a lower role
// can use what isn't theirs. The crosswalk itself is shared by everyone who is signed in.
test "each route refuses those whom it isn't for" with scenarios {
  set_time_limit(5m)
  access_test.run(play, set_up_users, [:shared("/*")])
}

// The test above lets a `:shared` route send anything. This one plays a scene twice, changing only
// a secret, and fails if any route then sends an outsider something different.
test "only the chief can tell what someone's email address is" with scenarios {
  set_time_limit(5m)
  two_worlds.run(play, worlds => {
    (chief, (bo, _)) = (signed_in("chief"), invited("bo"))
    _ = worlds.secretly_either(
      owner: chief,
      outsiders: [bo, anonymous()],
      () => chief.post_call(Server.people.invite("Ann", "ann@example.com", :colleague)),
      () => chief.post_call(Server.people.invite("Ann", "amy@example.com", :colleague)),
    )

    // The test can't find arguments for these calls by itself.
    (store_id, subject_id) = (add_store(chief, "T"), add_subject(chief, "F", "Fiction"))
    map_to(chief, store_id, subject_id, [add_category(chief, store_id, "1", "Novels")])
    add_book(bo, "9787000000018", "星海", "F")
    _ = bo.send(Server.pasting.add_books("9787000000025\t江湖\tF"))
    expect bo.send(Server.sample.load()) fails e and e.kind is :forbidden
    _ = bo.send(Server.batches.file(store_id, make_batch(chief, store_id)))

    for outsider in [bo, anonymous()] {
      expect outsider.send(Server.pasting.add_subjects("A\tArt")) fails e
        and e.kind is :forbidden | :signed_out
    }
  })
}

const only_for_chiefs = """
  /_calls/people/* /_calls/subjects/* /_calls/stores/* /_calls/pasting/add_subjects /_calls/sample/*
  /_calls/books/delete /_calls/book_moves/move
  except /_calls/subjects/outline /_calls/subjects/one /_calls/stores/list /_calls/stores/one
  """

const only_for_members = """
  /_calls/* except /_calls/account/join /_calls/account/sign_in /_calls/reset/* /_calls/session
  /_calls/sign_out
  """

// This is called for each of two users, on one server.
fn set_up_users(name: Str) -> Customer {
  (colleague, signed_out, chief) = (invited(name).0, invited("old-{name}").0, signed_in("chief"))
  expect signed_out.post("/_calls/sign_out", "").status() == 204
  (leaver, leaver_id) = invited("left-{name}", :specialist)
  (specialist, specialist_id) = invited("mapper-{name}", :specialist)
  store_id = add_store(chief, name, specialist_ids: [specialist_id])
  assign(chief, store_id, [specialist_id, leaver_id])
  (disabled, disabled_id) = invited("former-{name}", :chief)
  chief.send(Server.people.set_disabled(disabled_id, true))
  Customer {
    people: [specialist, colleague],
    staff: [copy chief],
    staff_only: [only_for_chiefs],
    refused: [(signed_out, only_for_members), (disabled, only_for_members)],
    leavers: [(leaver, chief.new_call(Server.people.set_disabled(leaver_id, true)))],
  }
}
