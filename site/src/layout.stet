// What the screens share.
import widgets/dialog
import widgets/toasts
import ./sign_in { SignInAgain }

// Goes around every screen.
pub view Layout(children: view()) {
  <title>"Yours, Mine or Ours"</title>
  if Server.session_ended { <SignInAgain/> }

  // An invisible screen keeps its typing and its scroll position.
  <div class.signed-out={Server.session_ended}>
    children()
    <dialog.ConfirmDialog/>
    <toasts.ToastList class="toasts"/>
  </div>

  // The last title wins, and the screen's may be private.
  if Server.session_ended { <title>"Sign in again"</title> }
}

// Goes around the screens that come before there's a household.
pub view Doorstep(children: view()) in Layout { <Porch>children()</Porch> }

// A narrow column under the app's name.
pub view Porch(children: view()) {
  <main class="flow doorstep">
    <Brand/>
    children()
  </main>
}

// The app's name, with two circles that overlap.
pub view Brand() {
  <a class="brand" href="/">
    <svg viewBox="0 0 30 20" aria-hidden="true">
      <circle cx="10" cy="10" r="10" fill="var(--mine)"/>
      <circle cx="20" cy="10" r="10" fill="var(--theirs)"/>
      <path d="M15 1.34a10 10 0 0 1 0 17.32a10 10 0 0 1 0-17.32" fill="var(--primary)"/>
    </svg>
    "Yours, Mine or Ours"
  </a>
}

// An input and its label. If what's typed is refused, Stet puts the reason after the label, inside
// the div.
pub view Field(label: Str, ...input) {<div><label>{label} <input .../></label></div>}
