// Who changed what, with the newest first.
import avatar { Avatar }
import messages { translate }
import widgets/relative_time { RelativeTime }
import ../../src/history { Entry, Event }
import ./layout { Shell }
import ./names { name_and_code, names_of, whole_label }
import ./words { say }

view HistoryScreen(before: Text? = none) at "/history" in Shell {
  live page = await Server.history.newest(before)

  <title>{translate("History")}</title>
  <header>
    <hgroup>
      <h1>{translate("History")}</h1>
      <p>
        {translate(
          "The changes to books' categories and stores' specialists, and what was sent, newest first."
        )}
      </p>
    </hgroup>
  </header>
  if @page.entries.is_empty() {
    <p class="empty">{translate("Nothing has changed yet.")}</p>
  } else {
    <div class="card">
      <ul class="list history">
        for entry in @page.entries { <EntryRow entry={entry}/> }
      </ul>
    </div>
  }
  <nav class="row">
    if before is not none { <a href="/history">{translate("Newest changes")}</a> }
    if @page.next is some(next) {
      <a href="/history?before={next}" class="end">{translate("Older changes")}</a>
    }
  </nav>
}

pub view EntryRow(entry: Entry, has_link: Bool = true) {
  <li>
    <Avatar name={entry.author}/>
    <div class="named">
      <span><strong>{entry.author}</strong> " {describe(entry.event)}"</span>
      if entry.event is :mapped(_, _, earlier, _)
            | :changed_book(_, _, earlier, _)
            | :deleted_book(_, _, earlier)
          and not earlier.is_empty() {
        <small class="trail">{say(:it_was(names_of(earlier)))}</small>
      }
      if entry.event is :deleted_mapped_subject(_, mappings) {
        for lost in mappings key lost.store.code {
          <small class="trail">
            {say(:lost_mapping(name_and_code(lost.store), names_of(lost.categories)))}
          </small>
        }
      }
      if has_link and entry.event is :moved_books(_, _, _) {
        <small><a href="/history/{entry.id}">{translate("Show the books")}</a></small>
      }
    </div>
    <RelativeTime class="trail" at={entry.at} is_past={true}/>
  </li>
}

fn describe(event: Event) -> Text {
  say(match event {
    :mapped(store, subject, _, []) => :unmapped(name_and_code(subject), name_and_code(store))
    :mapped(store, subject, _, after) =>
      :mapped(name_and_code(subject), name_and_code(store), names_of(after))
    :retired(store, category) => :retired(name_and_code(category), name_and_code(store))
    :restored(store, category) => :restored(name_and_code(category), name_and_code(store))
    :relabeled(store, before, after) =>
      :relabeled(whole_label(before), whole_label(after), name_and_code(store))
    :changed_cap(store, before, after) => :changed_cap(name_and_code(store), before, after)
    :assigned(store, _, name) => :assigned(name_and_code(store), name)
    :unassigned(store, _, name) => :unassigned(name_and_code(store), name)
    :moved(subject, some(parent)) => :moved(name_and_code(subject), name_and_code(parent))
    :moved(subject, none) => :moved_to_top(name_and_code(subject))
    :deleted_subject(subject) | :deleted_mapped_subject(subject, _) =>
      :deleted_subject(name_and_code(subject))
    :deleted_store(store) => :deleted_store(name_and_code(store))
    :changed_book(isbn, title, _, after) => :changed_book(title, isbn, names_of(after))
    :deleted_book(isbn, title, _) => :deleted_book(title, isbn)
    :moved_books(from, to, count) => :moved_books(count, name_and_code(from), name_and_code(to))
    :sent_batch(store, count) => :sent_batch(name_and_code(store), count)
    :renamed(_, before, after) => :renamed(before, after)
    :loaded_sample => :loaded_sample
  })
}
