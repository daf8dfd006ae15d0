// How labels, stores and fits are shown.
import locale
import messages { translate }
import ../../share/labels { Label }
import ../../src/categories { Category }
import ../../src/resolving { Fit }

pub fn is_chinese() -> Bool { locale.language().starts_with("zh") }

// The English page uses a label's English name, if it has one.
pub fn name_of(label: Label) -> Text {
  if is_chinese() or label.english.is_empty() { label.name } else { label.english }
}

// As in "Other (1090)". Names repeat, so it takes the code to say which one is meant.
pub fn name_and_code(label: Label) -> Text { "{name_of(label)} ({label.code})" }

// As in "小说 / Novels (1100)", in either language.
pub fn whole_label(label: Label) -> Text {
  if label.english.is_empty() { return "{label.name} ({label.code})" }
  "{label.name} / {label.english} ({label.code})"
}

// As in "Literature › Fiction".
pub fn trail(path: [Label]) -> Text { path.map(name_of).join(" › ") }

pub fn names_of(listed: [Label]) -> Text { listed.map(name_and_code).join(" · ") }

pub fn category_names(listed: [Category]) -> Text { names_of(listed.map(it => it.label)) }

pub view FullName(label: Label) {
  <span><strong>{name_of(label)}</strong> " " <Aside label={label}/></span>
}

// What goes beside a name, in smaller type.
pub view Aside(label: Label) {
  <small class="aside">
    <span class="code">{label.code}</span> " " <OfficialName label={label}/>
  </small>
}

// Draws nothing if `name_of` already gives the official name.
pub view OfficialName(label: Label) {
  if name_of(label) != label.name { <span lang="zh">{label.name}</span> }
}

// A colored square with the start of a store's code, to tell stores apart at a glance.
pub view StoreMark(label: Label) {
  hue = label.code.bytes.sum(byte => Int(byte)) % 6 + 1

  <span class="badge store-mark hue-{hue}" aria-hidden="true">{label.code.first_bytes(3)}</span>
}

pub fn fit_name(fit: Fit) -> Text {
  match fit {
    :exact => translate("Exact")
    :borrowed => translate("Borrowed")
    :unmapped => translate("Unmapped")
  }
}

pub table fit_tone(fit: Fit) -> Literal {
  :exact    => "success"
  :borrowed => "warning"
  :unmapped => "danger"
}

pub view FitBadge(fit: Fit) {
  <span class="badge fit {fit_tone(fit)}">{fit_name(fit)}</span>
}
