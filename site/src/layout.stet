// What the screens share.
import avatar { Avatar }
import icons { Icon }
import router
import widgets/dialog
import widgets/menus
import widgets/toasts
import ../../share/names
import ../../src/account
import ./sign_in { SignInAgain }

// Goes around every screen, including the sign-in form.
pub view Layout(children: view()) {
  <title>"Lookalike"</title>
  if Server.session_ended { <SignInAgain/> }

  // An invisible screen keeps its typing and its scroll position.
  <div class.signed-out={Server.session_ended}>children()</div>
  <dialog.ConfirmDialog/>
  <toasts.ToastList/>

  // The last title wins, and the screen's may be private.
  if Server.session_ended { <title>"Sign in again"</title> }
}

// Goes around the screens that need an account.
pub view Shell(children: view()) in Layout {
  live me = await Server.account.me()

  // Shows what other people do meanwhile, such as a new rating.
  task live { await Server.follow_changes() }

  <div class="shell">
    <header class="dark screen-only">
      <a class="brand" href="/"><Icon name={icons.aperture}/>"Lookalike"</a>
      <nav>
        <a href="/" aria-current={current("") else current("match")}>
          <Icon name={icons.blend}/>"Match"
        </a>
        <a href="/sets" aria-current={current("sets")}><Icon name={icons.briefcase}/>"My sets"</a>
        <a href="/lenses" aria-current={current("lenses")}><Icon name={icons.cylinder}/>"Lenses"</a>
        if @me.allowed.has(:test_lenses) {
          <a href="/bench" aria-current={current("bench")}>
            <Icon name={icons.flask_conical}/>"Bench"
          </a>
        }
        if @me.allowed.has(:see_holds) {
          <a href="/holds" aria-current={current("holds")}>
            <Icon name={icons.calendar_check}/>"Holds"
          </a>
        }
        if @me.allowed.has(:manage_people) {
          <a href="/people" aria-current={current("people")}><Icon name={icons.users}/>"People"</a>
        }
      </nav>
      <AccountMenu me={@me}/>
    </header>
    children()
  </div>
}

fn current(section: Str) -> Literal? {
  if (router.segments().first() else "") == section { "page" } else { none }
}

view AccountMenu(me: account.Me) {
  <div class="row">
    <menus.Menu class="ghost" aria-label="Account menu">
      view label() {
        <Initials name={me.name}/>
        <span class="wide-only">{me.name}</span>
        <small class="muted wide-only">{me.role.name}</small>
      }
      <menus.MenuLink href="/account">"Your account"</menus.MenuLink>
      <menus.MenuItem on.click={Server.sign_out("/")}>"Sign out"</menus.MenuItem>
    </menus.Menu>
  </div>
}

pub view Initials(name: Str) { <Avatar name={names.for_initials(name)}/> }

// An input and its label. If what's typed is refused, Stet puts the reason after the label, inside
// the div.
pub view Field(label: Str, ...input) {<div><label>{label} <input .../></label></div>}
