// How a book's status in a store is shown.
import messages { translate }
import ../../src/statuses { Status }

pub fn status_name(status: Status) -> Text {
  match status {
    :no_category => translate("No category")
    :not_sent => translate("Not sent")
    :up_to_date => translate("Up to date")
    :changed => translate("Changed")
  }
}

table status_tone(status: Status) -> Literal {
  :no_category => "danger"
  :not_sent    => "primary"
  :up_to_date  => "success"
  :changed     => "warning"
}

pub view StatusLabel(status: Status) {
  <span class="status {status_tone(status)}">{status_name(status)}</span>
}

// A code may have a comma in it, so these are set apart as names are.
pub fn code_list(codes: [Text]) -> Text {
  if codes.is_empty() { "—" } else { codes.join(" · ") }
}
