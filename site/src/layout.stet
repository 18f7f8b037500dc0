// The frames that go around the screens.
import avatar { Avatar }
import drafts
import icons { Icon }
import router
import widgets/dialog
import widgets/menus
import widgets/toasts
import ../../src/account { Profile }
import ./sign_in { SignInAgain }

// Goes around every screen.
pub view Layout(children: view()) {
  <title>"Hints at a Price"</title>
  if Server.session_ended { <SignInAgain/> }

  // An invisible screen keeps its typing and its scroll position.
  <div class.signed-out={Server.session_ended}>
    children()
    <dialog.ConfirmDialog/>
    <toasts.ToastList/>
  </div>

  // The last title wins, and the screen's may be private.
  if Server.session_ended { <title>"Sign in again"</title> }
}

// Goes around the screens that a visitor can use.
pub view Lobby(children: view()) in Layout {
  <main class="flow narrow">children()</main>
}

// Goes around the screens that need an account.
pub view Shell(children: view()) in Layout {
  live me = await Server.account.profile()

  task live { await Server.follow_changes() }

  <div class="shell">
    <header>
      <a class="brand" href="/"><Icon name={icons.lightbulb}/>"Hints at a Price"</a>
      if @me.role != :student { <TeacherNav/> }
      <div class="row end account"><AccountMenu me={@me}/></div>
    </header>
    <main class="flow">
      children()
      <drafts.UnsavedDrafts/>
    </main>
  </div>
}

view TeacherNav() {
  <nav>
    <NavLink section="teach"><Icon name={icons.list_ordered}/>"Problems"</NavLink>
    <NavLink section="scores"><Icon name={icons.clipboard_list}/>"Scores"</NavLink>
    <NavLink section="people"><Icon name={icons.users}/>"People"</NavLink>
    <NavLink section="problems"><Icon name={icons.eye}/>"Student view"</NavLink>
  </nav>
}

view NavLink(section: Str, children: view()) {
  <a href="/{section}" aria-current={if router.segments().first() == section { "page" }}>
    children()
  </a>
}

view AccountMenu(me: Profile) {
  <menus.Menu class="ghost" aria-label="Account menu">
    view label() {
      <Avatar name={me.name}/>
      <span class="wide-only own-name">{me.name}</span>
    }
    <menus.MenuLink href="/account">"Change password"</menus.MenuLink>
    <menus.MenuItem on.click={await sign_out()}>"Sign out"</menus.MenuItem>
  </menus.Menu>
}

fn sign_out() {
  is_sure = drafts.all.is_empty()
    or await dialog.confirm(
      "Sign out without saving your problem?",
      detail: "What you typed will be erased, so that nobody else can read it on this device.",
      accept: "Erase and sign out",
      decline: "Stay signed in",
      is_destructive: true,
    )

  if is_sure { Server.sign_out("/") }
}

// An input and its label. If what's typed is refused, Stet puts the reason after the label, inside
// the div.
pub view Field(label: Str, ...input) {<div><label>{label} <input .../></label></div>}

pub view BackLink(label: Str, ...a) {<a class="back" ...><Icon name={icons.arrow_left}/>{label}</a>}
