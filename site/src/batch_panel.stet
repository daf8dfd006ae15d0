// A store's open batch, or the button that makes one.
import browser
import calls
import icons { Icon }
import messages { translate }
import widgets/dialog
import widgets/relative_time { RelativeTime }
import ../../src/batches { Summary }
import ../../src/stores { Storefront }
import ./names { name_of }
import ./words { say }

pub view BatchPanel(store: Storefront, due: Int) {
  live loaded = Server.batches.open(store.id)

  if @loaded.failure is some(error) { <p class="alert danger">{error.message}</p> }
  if @loaded is some(batch) { <LoadedPanel store={store} due={due} batch={batch}/> }
}

view LoadedPanel(store: Storefront, due: Int, batch: Summary?) {
  // This outlasts each batch, so a press is stopped if another has taken the place of the one that
  // was downloaded.
  live decision = calls.deciding_on(Text(batch?.id else ""))

  fn discard() {
    detail = translate("Nothing is recorded as sent, and its file can't be downloaded again.")
    if await dialog.confirm(
      translate("Discard this batch?"),
      detail,
      accept: translate("Discard"),
      is_destructive: true,
    ) {
      await Server.batches.discard(store.id, @decision.seen)
    }
  }

  fn confirm() {
    question = say(:sent_question(name_of(store.settings.label)))
    detail = translate("Its codes are recorded as sent, and its file can't be downloaded again.")
    if await dialog.confirm(question, detail, accept: translate("It was sent")) {
      await Server.batches.confirm(store.id, @decision.seen)
    }
  }

  <article class="card row batch" aria-label={translate("Batch")}>
    if batch is some(open) {
      <BatchFacts store={store} batch={open}/>
      <DownloadButton store={store} batch={open}/>
      if store.may_map {
        <button on.click={await discard()}>{translate("Discard batch")}</button>
        <button class="primary" on.click={await confirm()}>{translate("Confirm as sent")}</button>
      }
    } else {
      <div class="named">
        <strong>{say(:due(due))}</strong>
        <small class="trail">
          {translate("A batch takes up to 2,000 that are Not sent or Changed, lowest ISBN first.")}
        </small>
      </div>
      if store.may_map {
        <button
          class="primary"
          disabled={due == 0}
          on.click={_ = await Server.batches.make(store.id)}
        >
          {translate("Make a batch")}
        </button>
      }
    }
  </article>
}

view BatchFacts(store: Storefront, batch: Summary) {
  <div class="named">
    <strong>{say(:open_batch(batch.size))}</strong>
    <span class.warning={batch.outdated > 0}>{say(:outdated(batch.outdated))}</span>
    if batch.deleted > 0 {
      <span class="warning">{say(:deleted_since(batch.deleted))}</span>
    }
    <small class="trail">
      "{file_name(store, batch)} · {batch.author} · "
      <RelativeTime at={batch.made_at} is_past={true}/>
    </small>
  </div>
}

// The end of its id tells a batch's file from an earlier one's.
fn file_name(store: Storefront, batch: Summary) -> Text {
  "{store.settings.label.code}-{batch.id[batch.id.size - 6..]}.csv"
}

view DownloadButton(store: Storefront, batch: Summary) {
  fn download() {
    name = file_name(store, batch)
    text = await Server.batches.file(store.id, batch.id)
    Files.download(File([text], name))
  }

  <button on.click={await download()}><Icon name={icons.download}/>{translate("Download")}</button>
}
