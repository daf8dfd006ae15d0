// What the screens share.
import avatar { Avatar }
import icons { Icon }
import messages { translate }
import router
import widgets/dialog
import widgets/toasts
import widgets/tooltips
import ../../src/account
import ../../src/roles { Role }
import ./names { is_chinese }
import ./sign_in { SignInAgain }

// Goes around every screen.
pub view Layout(children: view()) {
  <title>{translate("Category Crosswalk")}</title>
  if Server.session_ended { <SignInAgain/> }

  // An invisible screen keeps its typing and its scroll position.
  <div class.signed-out={Server.session_ended}>children()</div>

  // The last title wins, and the screen's may be private.
  if Server.session_ended { <title>{translate("Sign in again")}</title> }
}

// Goes around the screens that a visitor can see.
pub view VisitorLayout(children: view()) in Layout { <Entrance>children()</Entrance> }

pub view Entrance(children: view()) {
  <main class="flow narrow entrance">
    <header><Brand/><LanguageLink/></header>
    <p class="muted">{translate("From the house's subjects to every store's categories.")}</p>
    children()
  </main>
}

// Goes around the screens that need an account.
pub view Shell(children: view()) in Layout {
  live me = await Server.account.me()

  task live { await Server.follow_changes() }

  <div class="shell">
    <header>
      <Brand/>
      <nav>
        <NavLink section="" href="/"><Icon name={icons.book_open}/>{translate("Look up")}</NavLink>
        <NavLink section="books" href="/books">
          <Icon name={icons.library_big}/>{translate("Books")}
        </NavLink>
        <NavLink section="subjects" href="/subjects">
          <Icon name={icons.list_tree}/>{translate("Subjects")}
        </NavLink>
        <NavLink section="stores" href="/stores">
          <Icon name={icons.store}/>{translate("Stores")}
        </NavLink>
        <NavLink section="gaps" href="/gaps">
          <Icon name={icons.unlink}/>{translate("Unmapped")}
        </NavLink>
        <NavLink section="history" href="/history">
          <Icon name={icons.history}/>{translate("History")}
        </NavLink>
        if @me.is_chief {
          <NavLink section="people" href="/people">
            <Icon name={icons.users}/>{translate("People")}
          </NavLink>
        }
      </nav>
      <div class="row">
        <LanguageLink/>
        <a class="person" href="/account" aria-label={translate("Your account")}>
          <Avatar name={@me.name}/>
          <span class="who">
            {@me.name}
            <small>{role_name(@me.role)}</small>
          </span>
        </a>
        <IconButton label={translate("Sign out")} on.click={Server.sign_out("/")}>
          <Icon name={icons.log_out}/>
        </IconButton>
      </div>
    </header>
    <main class="flow">children()</main>
  </div>
  <dialog.ConfirmDialog/>
  <toasts.ToastList/>
  <tooltips.Tooltips/>
}

view Brand() {
  <a class="brand" href="/">
    <span class="seal"><Icon name={icons.waypoints}/></span>
    {translate("Category Crosswalk")}
  </a>
}

// Each language is named in its own words, for someone who can't read the other.
view LanguageLink() {
  live language = if is_chinese() { "en" } else { "zh" }
  live name = if is_chinese() { "English" } else { "中文" }

  <a
    class="button ghost icon small end"
    href={router.with_current_query("?lang={@language}")}
    aria-label={@name}
    data-tip={@name}
  >
    <Icon name={icons.languages}/>
  </a>
}

view NavLink(section: Str, children: view(), ...a) {
  <a aria-current={if (router.segments().first() else "") == section { "page" }} ...>
    children()
  </a>
}

pub view IconButton(label: Str, children: view(), ...button) {
  <button type="button" class="ghost icon small" aria-label={label} data-tip={label} ...>
    children()
  </button>
}

// An input and its label. If what's typed is refused, Stet puts the reason after the label, inside
// the div.
pub view Field(label: Str, ...input) {<div><label>{label} <input .../></label></div>}

pub fn role_name(role: Role) -> Text {
  match role {
    :colleague => translate("Colleague")
    :specialist => translate("Store specialist")
    :chief => translate("Chief cataloger")
  }
}
