// The dialog in which a specialist maps one subject to one store's categories.
import calls
import icons { Icon }
import messages { translate }
import extra/sortable { Sortable }
import widgets/combobox { Combobox }
import widgets/toasts
import ../../src/categories { Category }
import ../../src/mappings { Worksheet }
import ./forms { ChangedMeanwhile, FormDialog, SaveOrCancel, check_picked }
import ./layout { IconButton }
import ./names { FullName, StoreMark, category_names, name_of, trail }
import ./words { say }

pub data Target { store_id: Text, subject_id: Text }

// This is open while there's a target. A screen draws it once, and not in each row, since someone
// else's change may take the row away.
pub view MappingDialog(edit target: Target?) {
  if @target is some(target) {
    <FormDialog title={translate("Edit mapping")} on.close={@target = none}>
      <LoadedForm target={target} on.close={@target = none}/>
    </FormDialog>
  }
}

view LoadedForm(target: Target, on.close) {
  live sheet = Server.mappings.worksheet(target.store_id, target.subject_id)

  if @sheet.failure is some(error) {
    <p class="alert danger">{error.message}</p>
    <button type="button" on.click={on.close()}>{translate("Cancel")}</button>
  } else if @sheet is some(sheet) {
    <MappingForm target={target} sheet={sheet} on.close={on.close()}/>
  }
}

view MappingForm(target: Target, sheet: Worksheet, on.close) {
  // This is none until the person changes something, and till then the form follows what's saved.
  var edited: List<Category>? = none
  var search = ""
  live chosen = @edited else sheet.own
  live saved_ids = sheet.own.map(it => it.id)
  live decision = calls.deciding_on(@saved_ids)

  fn save() {
    check_picked(@search)
    await Server.mappings.set(
      target.store_id,
      target.subject_id,
      @decision.seen,
      @chosen.map(it => it.id),
    )
    toasts.show(translate("Mapping saved."), kind: :success)
    on.close()
  }

  <form on.submit={await save()}>
    <div class="store-title">
      <StoreMark label={sheet.store}/>
      <div class="named">
        <strong>{say(:subject_in_store(name_of(sheet.subject), name_of(sheet.store)))}</strong>
        <small class="trail">{trail(sheet.broader)}</small>
      </div>
    </div>
    <ChangedMeanwhile saved={@saved_ids}>
      {say(:changed_meanwhile(sheet.own.size, category_names(sheet.own)))}
    </ChangedMeanwhile>
    <CategorySearch
      store_id={target.store_id}
      chosen={@chosen}
      typed={edit @search}
      on.pick={@edited = @chosen + [value]}
    />
    <ChosenCategories chosen={@chosen} on.change={@edited = value}/>
    if @chosen.all(it => it.is_retired) {
      <p class="alert">{say(:fallback(sheet.fallback.size, category_names(sheet.fallback)))}</p>
    } else {
      <small class="muted">
        {translate("Put the best fit first, since the store's cap cuts from the end.")}
      </small>
    }
    <SaveOrCancel on.cancel={on.close()}/>
  </form>
}

view CategorySearch(store_id: Text, chosen: List<Category>, edit typed: Text, on.pick: Category) {
  live latest = Server.categories.suggest(store_id, @typed)
  live found = calls.keep_previous(@latest)
  live options = (@found.value else []).filter(option => not chosen.any(it => it.id == option.id))

  // Enter only ever picks. If it sent the form too, a search that found nothing would save.
  <Combobox
    aria-label={translate("Find a category")}
    placeholder={translate("Find a category by name or code")}
    autofocus
    mode={:auto_highlight}
    text={@typed}
    options={@options}
    disabled={@options.filter(_ => @found.is_stale)}
    on.keydown.enter={event.prevent_default()}
    on.input={@typed = value}
    on.pick={
      @typed = ""
      on.pick(value)
    }
  >
    view row(category) { <CategoryText category={category}/> }
  </Combobox>
  if @typed.is_empty() and @latest is some([]) {
    <p class="muted">{translate("This store has no active categories. Add some on its page.")}</p>
  }
}

view ChosenCategories(chosen: List<Category>, on.change: List<Category>) {
  fn reorder(move: sortable.Move<Text>) {
    var moved = copy chosen
    move.apply(edit moved, category => category.id)
    on.change(moved)
  }

  if chosen.is_empty() { return }
  <Sortable
    class="ranked"
    items={chosen}
    id={category => category.id}
    name={category => name_of(category.label)}
    label={translate("Categories")}
    on.move={reorder(value)}
  >
    view row(category) {
      <CategoryText category={category}/>
      if category.is_retired { <span class="badge">{translate("Retired")}</span> }
      <IconButton
        label={say(:remove_named(name_of(category.label)))}
        on.click={on.change(chosen.filter(it => it.id != category.id))}
      >
        <Icon name={icons.x}/>
      </IconButton>
    }
  </Sortable>
}

view CategoryText(category: Category) {
  <div class="named">
    <FullName label={category.label}/>
  </div>
}
