// What the screens share.
import avatar { Avatar }
import icons { Icon }
import router
import widgets/dialog
import widgets/toasts
import ../../src/account
import ./sign_in { SignInAgain }
import ./undo_tick { NewestUndoOffer }

// Goes around every screen.
pub view Layout(children: view()) {
  <title>"The Next Easier Move"</title>
  if Server.session_ended { <SignInAgain/> }

  // An invisible screen keeps its typing and its scroll position.
  <div class.signed-out={Server.session_ended}>children()</div>

  // The last title wins, and the screen's may be private.
  if Server.session_ended { <title>"Sign in again"</title> }
}

// Goes around the screens that a visitor may open.
pub view VisitorLayout(children: view()) in Layout {
  <main class="flow narrow">children()</main>
}

// Goes around the screens that need an account.
pub view Shell(children: view()) in Layout {
  live name = await Server.account.my_name()
  live is_coach = await Server.account.is_coach()

  // Shows what the rest of the crew has changed meanwhile.
  task live { await Server.follow_changes() }

  <div class="shell">
    <header>
      <a class="brand" href="/"><img src="/logo.svg" alt=""/>"The Next Easier Move"</a>
      <nav>
        <NavLink to="/" icon={icons.sun} label="Today"/>
        <NavLink to="/moves" icon={icons.waypoints} label="Moves"/>
        <NavLink to="/parks" icon={icons.trees} label="Parks"/>
        if @is_coach {
          <NavLink to="/people" icon={icons.users} label="People"/>
        }
      </nav>
      <a class="row account-link" href="/account" aria-label="Your account">
        <Avatar name={@name}/>
        <span class="wide-only">{@name}</span>
      </a>
    </header>
    children()
  </div>
  <dialog.ConfirmDialog/>
  <toasts.ToastList/>
  <NewestUndoOffer/>
}

view NavLink(to: Href, icon: icons.Drawing, label: Str) {
  live is_current = "/" + (router.segments().first() else "") == "{to}"

  <a href={to} aria-current={if @is_current { "page" }}>
    <Icon name={icon}/>{label}
  </a>
}

// An input and its label. If what's typed is refused, Stet puts the reason after the label, inside
// the div.
pub view Field(label: Str, ...input) {<div><label>{label} <input .../></label></div>}
