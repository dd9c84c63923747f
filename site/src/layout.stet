// What the screens share.
import avatar { Avatar }
import icons { Icon }
import router
import widgets/dialog
import widgets/toasts
import widgets/tooltips
import ../../src/account
import ../../src/residents
import ./sign_in { SignInAgain }

// Goes around every screen.
pub view Layout(children: view()) {
  <title>"Cradle Descents"</title>
  if Server.session_ended { <SignInAgain/> }

  // An invisible screen keeps its typing and its scroll position.
  <div class.signed-out={Server.session_ended}>children()</div>
  <dialog.ConfirmDialog/>
  <toasts.ToastList/>
  <tooltips.Tooltips/>

  // The last title wins, and the screen's may be private.
  if Server.session_ended { <title>"Sign in again"</title> }
}

// Goes around the screens that need no account.
pub view Doorway(children: view()) in Layout { <main class="flow narrow">children()</main> }

// Goes around the screens that do.
pub view Shell(children: view()) in Layout {
  live me = await Server.account.me()

  task live { await Server.follow_changes() }

  <div class="shell">
    <header>
      <a class="brand" href="/"><Icon name={icons.building_2}/>"Cradle Descents"</a>
      if @me.role is not :resident { <SupervisorNav/> }
      <div class="row">
        <a href="/account" aria-label="Your account" class="account"><Avatar name={@me.name}/></a>
        <button class="ghost" on.click={Server.sign_out("/")}>"Sign out"</button>
      </div>
    </header>
    <main class="flow">children()</main>
  </div>
}

view SupervisorNav() {
  live section = router.segments().first() else ""
  live waiting = Server.residents.waiting_count()

  <nav>
    <a href="/" aria-current={if @section is "" | "strips" { "page" }}>
      <Icon name={icons.columns_3}/>"Strips"
    </a>
    <a href="/schedule" aria-current={if @section == "schedule" { "page" }}>
      <Icon name={icons.calendar_clock}/>"Schedule"
    </a>
    <a href="/apartments" aria-current={if @section == "apartments" { "page" }}>
      <Icon name={icons.door_closed}/>"Apartments"
    </a>
    <a href="/people" aria-current={if @section == "people" { "page" }}>
      <Icon name={icons.users}/>
      "People"
      if @waiting is some(count) and count > 0 {
        <span class="badge warning waiting">"{count}" <span class="sr-only">" waiting"</span></span>
      }
    </a>
    <a href="/tower" aria-current={if @section == "tower" { "page" }}>
      <Icon name={icons.settings}/>"Tower"
    </a>
  </nav>
}

// Takes the place of a supervisor's screen on a new server.
pub view NeedsTower() {
  <div class="empty">
    <Icon name={icons.building_2}/>
    <h1>"Start with the tower"</h1>
    <p>"Say how many floors and strips it has, and how many minutes a floor takes."</p>
    <a class="button primary" href="/tower">"Set up the tower"</a>
  </div>
}

// An input and its label. If what's typed is refused, Stet puts the reason after the label, inside
// the div.
pub view Field(label: Str, ...input) {<div><label>{label} <input .../></label></div>}
