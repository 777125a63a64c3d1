// What the screens share.
import icons { Icon }
import router
import widgets/dialog
import widgets/toasts
import ../../src/account
import ../../src/room
import ./sign_in { SignInAgain }

// Goes around every screen.
pub view Layout(children: view()) {
  <title>"Lending a Child's Place"</title>
  if Server.session_ended { <SignInAgain/> }

  // An invisible screen keeps its typing and its scroll position.
  <div class.signed-out={Server.session_ended}>children()</div>
  <dialog.ConfirmDialog/>
  <toasts.ToastList/>

  // The last title wins, and the screen's may be private.
  if Server.session_ended { <title>"Sign in again"</title> }
}

// Goes around the screens that a visitor may use.
pub view Plain(children: view()) in Layout { <main class="flow narrow">children()</main> }

// Goes around the screens that need an account.
pub view Shell(children: view()) in Layout {
  live me = await Server.account.me()
  live settings = await Server.room.get()
  live section = router.segments().first() else ""

  // Shows what other families have done meanwhile.
  task live { await Server.follow_changes() }

  <div class="shell">
    <header>
      <a class="brand" href="/"><Icon name={icons.armchair}/>{@settings.name}</a>
      <nav>
        <NavLink href="/" is_current={@section == ""}><Icon name={icons.house}/>"Home"</NavLink>
        <NavLink href="/topics" is_current={@section is "topics" | "plan"}>
          <Icon name={icons.calendar_days}/>"Topics"
        </NavLink>
        if @me.is_leader {
          <NavLink href="/members" is_current={@section == "members"}>
            <Icon name={icons.users}/>"Members"
          </NavLink>
          <NavLink href="/waiting" is_current={@section == "waiting"}>
            <Icon name={icons.list_ordered}/>"Waiting"
          </NavLink>
          <NavLink href="/settings" is_current={@section is "settings" | "people"}>
            <Icon name={icons.settings}/>"Settings"
          </NavLink>
        }
      </nav>
      <div class="row">
        <a class="account-link" href="/account">{@me.name}</a>
        <button class="ghost small" on.click={Server.sign_out("/")}>"Sign out"</button>
      </div>
    </header>
    <main class="flow">children()</main>
  </div>
}

view NavLink(is_current: Bool, children: view(), ...a) {
  <a aria-current={if is_current { "page" }} ...>
    children()
  </a>
}

// An input and its label. If what's typed is refused, Stet puts the reason after the label, inside
// the div.
pub view Field(label: Str, ...input) {<div><label>{label} <input .../></label></div>}
