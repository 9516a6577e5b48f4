// What the screens share.
import icons { Icon }
import widgets/dialog
import widgets/toasts
import widgets/tooltips
import ./sign_in { SignInAgain }

// Goes around every screen.
pub view Layout(children: view()) {
  <title>"Rolling Sick Pay"</title>
  if Server.session_ended { <SignInAgain/> }

  // An invisible screen keeps its typing and its scroll position.
  <div class.signed-out={Server.session_ended}>
    children()
    <dialog.ConfirmDialog/>
    <toasts.ToastList/>
    <tooltips.Tooltips/>
  </div>

  // The last title wins, and the screen's may be private.
  if Server.session_ended { <title>"Sign in again"</title> }
}

// Goes around the screens that need no account.
pub view Entrance(children: view()) in Layout { <Doorway>children()</Doorway> }

// The error page draws this itself, since it only gets the layouts of the screen that it replaces.
pub view Doorway(children: view()) {
  <main class="flow narrow entrance">
    <div class="stack">
      <Brand/>
      <p class="muted">"Which sick days get full, half or no pay, and when they come back."</p>
    </div>
    children()
  </main>
}

pub view Brand() {
  <a class="brand" href="/"><Icon name={icons.calendar_sync}/>"Rolling Sick Pay"</a>
}

// An input and its label. If what's typed is refused, Stet puts the reason after the label, inside
// the div.
pub view Field(label: Str, ...input) {<div><label>{label} <input .../></label></div>}
