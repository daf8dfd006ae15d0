// The subject that's open beside the tree.
import calls
import icons { Icon }
import messages { translate }
import widgets/dialog
import ../../src/subjects { Listing, SubjectPage }
import ../../src/tree { Node }
import ./layout { IconButton }
import ./mapping_dialog { MappingDialog, Target }
import ./move_books_dialog { MoveBooksDialog }
import ./names { Aside, FitBadge, StoreMark, name_of, trail }
import ./resolution { ResolvedCategories }
import ./subject_form { NewSubject, SubjectEditor }
import ./words { say }

pub view SubjectPanel(subject: SubjectPage, nodes: List<Node>, is_chief: Bool, on.select: Text) {
  live label = subject.heading.details.label
  var target: Target? = none
  var is_moving = false

  <article class="card stack subject">
    <header class="row">
      <hgroup>
        if not subject.broader.is_empty() { <p class="trail">{trail(subject.broader)}</p> }
        <h2>{name_of(@label)}</h2>
        <Aside label={@label}/>
      </hgroup>
      if is_chief {
        <SubjectButtons subject={subject} nodes={nodes} on.select={on.select(value)}/>
      }
    </header>
    <div class="row">
      <span class="book-count">{say(:books_have_it(subject.book_count))}</span>
      if is_chief and subject.book_count > 0 {
        <button class="end" on.click={@is_moving = true}>{translate("Move its books")}</button>
      }
    </div>
    <ul class="list listings">
      for listing in subject.stores key listing.store.id {
        <ListingRow
          listing={listing}
          subject_name={name_of(@label)}
          on.map={@target = Target { store_id: listing.store.id, subject_id: subject.heading.id }}
        />
      }
    </ul>
    if subject.stores.is_empty() {
      <p class="empty">{translate("There are no stores yet.")}</p>
    }
  </article>
  <MappingDialog target={edit @target}/>
  if @is_moving {
    <MoveBooksDialog subject={subject} on.close={@is_moving = false}/>
  }
}

view ListingRow(listing: Listing, subject_name: Str, on.map) {
  live label = listing.store.settings.label

  <li>
    <StoreMark label={@label}/>
    <div class="named">
      <strong>{name_of(@label)}</strong>
      <ResolvedCategories resolution={listing.resolution}/>
    </div>
    if listing.store.may_map {
      <IconButton label={say(:map_in_store(subject_name, name_of(@label)))} on.click={on.map()}>
        <Icon name={icons.pencil}/>
      </IconButton>
    }
    <FitBadge fit={listing.resolution.fit}/>
  </li>
}

view SubjectButtons(subject: SubjectPage, nodes: List<Node>, on.select: Text) {
  live heading = subject.heading
  live decision = calls.deciding_on(@heading)
  var is_adding = false
  var is_editing = false

  fn delete() {
    question = say(:delete_question(name_of(@heading.details.label)))
    detail = say(:mappings_go_too(@heading.mappings.size))
    if await dialog.confirm(question, detail, accept: translate("Delete"), is_destructive: true) {
      await Server.subjects.delete(@decision.seen)
    }
  }

  <div class="row end">
    <button on.click={@is_adding = true}>
      <Icon name={icons.plus}/>{translate("Add narrower")}
    </button>
    <IconButton label={translate("Edit subject")} on.click={@is_editing = true}>
      <Icon name={icons.pencil}/>
    </IconButton>
    if not subject.has_children {
      <IconButton label={translate("Delete subject")} on.click={await delete()}>
        <Icon name={icons.trash_2}/>
      </IconButton>
    }
  </div>
  if @is_adding {
    <NewSubject
      nodes={nodes}
      parent_id={@heading.id}
      on.add={on.select(value)}
      on.close={@is_adding = false}
    />
  }
  if @is_editing {
    <SubjectEditor
      nodes={nodes}
      heading={@heading}
      parent={subject.broader.last().map(it => copy it)}
      on.close={@is_editing = false}
    />
  }
}
