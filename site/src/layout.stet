// The frames that go around the screens.
import avatar { Avatar }
import icons { Icon }
import router
import widgets/dialog
import widgets/menus
import widgets/toasts
import ../../src/account
import ./keeper_forms
import ./sign_in { SignInAgain }

// Goes around every screen.
pub view Layout(children: view()) {
  <title>"Keys to Change"</title>
  if Server.session_ended { <SignInAgain/> }

  // An invisible screen keeps its typing and its scroll position.
  <div class.signed-out={Server.session_ended}>
    children()
    <dialog.ConfirmDialog/>
    <toasts.ToastList/>
  </div>

  // The last title wins, and the screen's may be private.
  if Server.session_ended { <title>"Sign in again"</title> }
}

// Goes around the screens that need an account.
pub view Shell(children: view()) in Layout {
  live me = await Server.account.me()
  live section = router.segments().first() else ""

  task live { await Server.follow_changes() }

  <div class="shell">
    <header>
      <a class="brand" href="/"><Icon name={icons.key_round}/>"Keys to Change"</a>
      <nav>
        <a href="/" aria-current={if @section == "" { "page" }}>
          <Icon name={icons.list_checks}/>"To do"
        </a>
        <a href="/credentials" aria-current={if @section == "credentials" { "page" }}>
          <Icon name={icons.key_square}/>"Credentials"
        </a>
        if @me.is_lead {
          <a href="/people" aria-current={if @section == "people" { "page" }}>
            <Icon name={icons.users}/>"People"
          </a>
        }
      </nav>
      <menus.Menu class="ghost" aria-label="Your account">
        view label() {
          <Avatar name={@me.name}/>
          <span class="wide-only">{@me.name}</span>
        }
        <menus.MenuLink href="/account">"Change your password"</menus.MenuLink>
        <menus.MenuItem on.click={Server.sign_out("/")}>"Sign out"</menus.MenuItem>
      </menus.Menu>
    </header>
    <main class="flow">children()</main>
  </div>
  <keeper_forms.OpenForm/>
}

// Goes around the screens that a visitor can open.
pub view Entrance(children: view()) in Layout { <Doorway>children()</Doorway> }

pub view Doorway(children: view()) {
  <main class="doorway stack">
    <hgroup>
      <p class="wordmark"><Icon name={icons.key_round}/>"Keys to Change"</p>
      <p>"Who has been told which shared passwords, and what to replace when somebody leaves."</p>
    </hgroup>
    children()
  </main>
}
