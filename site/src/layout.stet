// What the screens share.
import avatar { Avatar }
import icons { Icon }
import widgets/dialog
import widgets/menus
import widgets/toasts
import ../../src/account
import ./sign_in { SignInAgain }

// Goes around every screen.
pub view Layout(children: view()) {
  live name = await Server.account.name_if_signed_in()

  <title>"Fair Rent"</title>
  if Server.session_ended { <SignInAgain/> }

  // An invisible screen keeps its typing and its scroll position.
  <div class="shell" class.signed-out={Server.session_ended}>
    <header>
      <a class="brand" href="/"><Icon name={icons.house}/>"Fair Rent"</a>
      if @name is some(name) { <AccountMenu name={name}/> }
    </header>
    <main class="flow">children()</main>
  </div>
  <dialog.ConfirmDialog/>
  <toasts.ToastList/>

  // The last title wins, and the screen's may be private.
  if Server.session_ended { <title>"Sign in again"</title> }
}

view AccountMenu(name: Str) {
  <div class="row end">
    <menus.Menu class="ghost" aria-label="Account menu">
      view label() {
        <Avatar name={name}/> <span class="wide-only">{name}</span>
      }
      <menus.MenuLink href="/">"Your houses"</menus.MenuLink>
      <menus.MenuLink href="/account">"Your account"</menus.MenuLink>
      <menus.MenuItem on.click={Server.sign_out("/")}>"Sign out"</menus.MenuItem>
    </menus.Menu>
  </div>
}

// An input and its label. If what's typed is refused, Stet puts the reason after the label, inside
// the div.
pub view Field(label: Str, ...input) {<div><label>{label} <input .../></label></div>}

// `what` names the text in the notice, as in "The link".
pub fn copy_text(text: Text, what: Text) {
  if await Clipboard.write(text) {
    toasts.show("{what} has been copied.", kind: :success)
  } else {
    toasts.show("{what} couldn't be copied. Select it and copy it by hand.", kind: :error)
  }
}
