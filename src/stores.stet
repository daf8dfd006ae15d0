// The stores that the house sells through, and the specialists assigned to each.
import calls { Edit, Seen }
import codec
import json
import sha256
import server/backend { Staff, Tx, User }
import ../share/labels { Label }
import ./access
import ./account
import ./batches
import ./history { Event }
import ./label_checks
import ./roles
import ./state { Cap, InStore, State, Store }

pub data Settings { label: Label, cap: Cap = 3, specialist_ids: List<Text> = [] }

fn Settings.new(saved: Store) -> Settings {
  Settings { label: saved.label, cap: saved.cap, specialist_ids: saved.specialist_ids }
}

// `may_map` says whether the person who is asking may change its mappings and categories.
pub data Storefront { key id: Text, settings: Settings, specialists: List<Text>, may_map: Bool }

fn storefront(db: State, user: User, id: Str) -> Storefront {
  saved = access.store(db, id)
  Storefront {
    id,
    settings: Settings(saved),
    specialists: saved.specialist_ids.map(user_id => account.name_of(db, user_id)),
    may_map: access.may_map(user.id, user.role, saved),
  }
}

pub fn storefronts(db: State, user: User) -> List<Storefront> {
  // Every store is listed, with its saved cap.
  claim succeeds and every store in result { db.stores.row(store.id)?.cap == store.settings.cap }
  claim succeeds and every id: Text {
    if db.stores.row(id) is not none {
      any store in result { store.id == id }
    }
  }

  db.stores_by_code().map(((id, _)) => storefront(db, user, id))
}

export query list(user: User, db: State) -> List<Storefront> { storefronts(db, user) }

export query one(user: User, db: State, id: Text) -> Storefront { storefront(db, user, id) }

export mutation add(_chief: Staff, edit db: State, edit tx: Tx, settings: Settings) -> Text {
  id = tx.new_id()
  store = checked(db, tx, id, settings)
  record_assignments(edit db, edit tx, [], store)
  db.stores.insert(id, store)
  id
}

export mutation update(
  _chief: Staff,
  edit db: State,
  edit tx: Tx,
  id: Text,
  change: Edit<Settings>,
) -> Settings {
  // `over` only returns if the screen showed the saved settings.
  claim if succeeds {
    (old db).stores.row(id) is some(was)
      and change.over(Settings(was)) returns asked
      and db.stores.row(id) is some(row)
      and row.label == asked.label.cleaned()
      and row.cap == asked.cap
      and every user_id: Text {
        row.specialist_ids.has(user_id) == asked.specialist_ids.has(user_id)
      }
  }

  saved = access.store(db, id)
  store = checked(db, tx, id, change.over(Settings(saved)))
  if store.cap != saved.cap {
    history.record(edit db, edit tx, :changed_cap(store.label, saved.cap, store.cap))
  }

  record_assignments(edit db, edit tx, saved.specialist_ids, store)
  db.stores.put(id, store)
  Settings(store)
}

// Records who has lost a store and who has gained it. `was` has the specialists that it had.
fn record_assignments(edit db: State, edit tx: Tx, was: [Text], store: Store) {
  claim identical(db, State { ..old db, history: db.history })
  claim history.only_grew(old db, db, tx.user_id)
  claim every id in was {
    store.specialist_ids.has(id)
      or history.gained(old db, db, :unassigned(store.label, id, account.name_of(old db, id)))
  }

  claim every id in store.specialist_ids {
    was.has(id)
      or history.gained(old db, db, :assigned(store.label, id, account.name_of(old db, id)))
  }

  now = store.specialist_ids
  losses = was
    .filter(id => not now.has(id))
    .map(id => Event.unassigned(store.label, id, account.name_of(db, id)))
  gains = now
    .filter(id => not was.has(id))
    .map(id => Event.assigned(store.label, id, account.name_of(db, id)))
  history.record_each(edit db, edit tx, losses + gains)
}

// All that's lost if a store is deleted. Its categories, mappings and sendings could be too many to
// send back, so `digest` stands for them, and for its batch.
pub data Contents { settings: Settings, digest: Text }

fn Contents.new(db: State, id: Str, saved: Store) -> Contents {
  categories = db.categories.all().under(id).to_list().map(((key, row)) => {
    (key.1, row.label.code, row.label.name, row.label.english, row.is_retired)
  })

  mappings = db.mappings.all().under(id).to_list().map(((key, row)) => (key.1, row.category_ids))
  sendings = db.sendings.all().under(id).to_list().map(((key, row)) => (key.1, row.codes))
  batch_id = db.batches.get(id)?.id
  digest = codec.hex(sha256.sha256(json.encode((categories, mappings, sendings, batch_id))))
  Contents { settings: Settings(saved), digest }
}

export query contents(_chief: Staff, db: State, id: Text) -> Contents {
  Contents(db, id, access.store(db, id))
}

export mutation delete(_chief: Staff, edit db: State, edit tx: Tx, id: Text, seen: Seen<Contents>) {
  claim succeeds
    == if (old db).stores.row(id) is some(was) { seen.value == Contents(old db, id, was) }
  claim if succeeds { db.stores.row(id) is none }

  // No other store loses anything.
  claim db.stores.differs_only_at(old db.stores, id)
  claim every key: InStore {
    if key.0 != id {
      db.categories.row(key) == (old db).categories.row(key)
        and db.mappings.row(key) == (old db).mappings.row(key)
    }
  }

  saved = db.stores.get(id) else return
  seen.check_unchanged(Contents(db, id, saved))
  _ = db.mappings.remove_range(:under(id))
  _ = db.categories.remove_range(:under(id))
  _ = db.sendings.remove_range(:under(id))
  batches.remove(edit db, id)
  db.stores.remove(id)
  history.record(edit db, edit tx, :deleted_store(saved.label))
}

// Returns the row to save under `id`, or refuses the settings.
fn checked(db: State, tx: Tx, id: Str, settings: Settings) -> Store {
  claim if succeeds {
    result.label == settings.label.cleaned()
      and result.cap == settings.cap
      and every user_id: Text {
        result.specialist_ids.has(user_id) == settings.specialist_ids.has(user_id)
      }
  }

  label = label_checks.checked(db, :store(id), settings.label)
  var specialist_ids = List<Text>()
  for user_id in settings.specialist_ids {
    if not is_specialist(tx, user_id) {
      fail calls.invalid("Only a store specialist can be assigned to a store.")
    }

    if not specialist_ids.has(user_id) { specialist_ids.push(user_id) }
  }

  Store { label, cap: settings.cap, specialist_ids }
}

fn is_specialist(tx: Tx, user_id: Str) -> Bool {
  tx.members.get(user_id) is some(member)
    and roles.with_rank(member.role) is :specialist
    and not member.disabled
}

pub spec fn is_assigned(db: State, store_id: Text, user_id: Text) -> Bool {
  db.stores.row(store_id) is some(row) and row.specialist_ids.has(user_id)
}

// The stores are as they were, except that people may have lost some, each with its entry.
pub spec fn has_only_recorded_losses(before: State, after: State) -> Bool {
  every id: Text {
    was = before.stores.row(id)
    after.stores.row(id)?.label == was?.label
      and after.stores.row(id)?.cap == was?.cap
      and every person: Text {
        if was is some(row) and row.specialist_ids.has(person) {
          is_assigned(after, id, person)
            or history.gained(
              before,
              after,
              :unassigned(row.label, person, account.name_of(before, person)),
            )
        } else {
          not is_assigned(after, id, person)
        }
      }
  }
}

// Takes every store away from someone, and none from anyone else.
pub fn unassign(edit db: State, edit tx: Tx, user_id: Str) {
  claim history.only_grew(old db, db, tx.user_id)
  claim has_only_recorded_losses(old db, db)
  claim every id: Text {
    every person: Text {
      is_assigned(db, id, person) == (is_assigned(old db, id, person) and person != user_id)
    }
  }

  ids = db.stores.all().keys()
  for done, store_id in ids {
    invariant history.only_grew(old db, db, tx.user_id)
    invariant has_only_recorded_losses(old db, db)
    invariant every id: Text {
      every person: Text {
        is_assigned(db, id, person)
          == (is_assigned(old db, id, person) and (person != user_id or not ids[..done].has(id)))
      }
    }

    var store = db.stores.get(store_id) else continue
    if not store.specialist_ids.has(user_id) { continue }
    store.specialist_ids.retain(other => other != user_id)
    loss = Event.unassigned(store.label, user_id, account.name_of(db, user_id))
    history.record(edit db, edit tx, loss)
    db.stores.put(store_id, store)
  }
}
