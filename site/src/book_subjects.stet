// Picks a book's subjects, and puts them in order.
import calls
import icons { Icon }
import messages { translate }
import extra/sortable { Sortable }
import widgets/combobox { Combobox }
import ../../share/book_limits { max_subjects }
import ../../src/lookup { Answer, BookSubject }
import ./forms { is_unpicked }
import ./layout { IconButton }
import ./names { FullName, name_of, trail }
import ./words { say }

pub view BookSubjects(ids: List<Text>, answer: Answer, on.change: List<Text>) {
  var search = ""

  <div class="card stack side-pane">
    <header class="row">
      <h2>{translate("The book's subjects")}</h2>
      if not ids.is_empty() {
        <button class="link end" on.click={on.change([])}>{translate("Clear")}</button>
      }
    </header>
    <SubjectPicker ids={ids} answer={answer} search={edit @search} on.change={on.change(value)}/>
  </div>
}

// `ids` changes at once, and `answer` follows when the server has replied.
pub view SubjectPicker(ids: List<Text>, answer: Answer, edit search: Text, on.change: List<Text>) {
  live picked =
    ids.filter_map(id => answer.subjects.first_where(it => it.id == id).map(it => copy it))

  // Each change begins from this, which leaves out the subjects that are known to be deleted.
  live kept_ids = ids.filter(id => not answer.asked.has(id) or @picked.any(it => it.id == id))

  fn reorder(move: sortable.Move<Text>) {
    var moved = copy @kept_ids
    move.apply(edit moved, id => id)
    on.change(moved)
  }

  // If someone else's change fills the book, what was typed stays until it's cleared.
  if ids.size < max_subjects or is_unpicked(@search) {
    <SubjectSearch
      picked_ids={ids}
      typed={edit @search}
      on.pick={on.change(@kept_ids + [value.id])}
    />
  } else {
    <p class="muted">{translate("That's as many subjects as one book can have.")}</p>
  }
  if not @picked.is_empty() {
    <Sortable
      class="ranked"
      items={@picked}
      id={subject => subject.id}
      name={subject => name_of(subject.label)}
      label={translate("The book's subjects")}
      on.move={reorder(value)}
    >
      view row(subject) {
        <SubjectText subject={subject}/>
        <IconButton
          label={say(:remove_named(name_of(subject.label)))}
          on.click={on.change(@kept_ids.filter(id => id != subject.id))}
        >
          <Icon name={icons.x}/>
        </IconButton>
      }
    </Sortable>
  }
  <small class="muted">{translate("The most important comes first. Drag to reorder.")}</small>
}

// A form that this is in has to pass `typed` to `forms.check_picked`.
pub view SubjectSearch(picked_ids: List<Text> = [], edit typed: Text, on.pick: BookSubject) {
  live latest = Server.lookup.suggest(@typed)
  live found = calls.keep_previous(@latest)
  live options = (@found.value else []).filter(it => not picked_ids.has(it.id))

  // Options for earlier typing are disabled, so that a quick Enter can't pick the wrong one. Nor
  // does Enter send a form that this is in.
  <Combobox
    aria-label={translate("Find a subject")}
    placeholder={translate("Find a subject by name or code")}
    mode={:auto_highlight}
    text={@typed}
    options={@options}
    disabled={@options.filter(_ => @found.is_stale)}
    on.keydown.enter={event.prevent_default()}
    on.input={@typed = value}
    on.pick={
      @typed = ""
      on.pick(value)
    }
  >
    view row(subject) { <SubjectText subject={subject}/> }
  </Combobox>
}

pub view SubjectText(subject: BookSubject) {
  <div class="named">
    <FullName label={subject.label}/>
    if not subject.broader.is_empty() { <small class="trail">{trail(subject.broader)}</small> }
  </div>
}
