// What the screens share.
import avatar { Avatar }
import icons { Icon }
import router
import widgets/dialog
import widgets/toasts
import widgets/tooltips
import ../../src/account
import ./sign_in { SignInAgain }

// Goes around every screen.
pub view Layout(children: view()) {
  <title>"Got It, Need It"</title>
  if Server.session_ended { <SignInAgain/> }

  // An invisible screen keeps its typing and its scroll position.
  <div class.signed-out={Server.session_ended}>children()</div>
  <dialog.ConfirmDialog/>
  <toasts.ToastList class.in-album={router.segments().first() == "albums"}/>
  <tooltips.Tooltips/>

  // The last title wins, and the screen's may be private.
  if Server.session_ended { <title>"Sign in again"</title> }
}

// For a form that a visitor may use.
pub view VisitorLayout(children: view()) in Layout {
  <div class="shell">
    <header><Brand/></header>
    <main class="flow narrow">children()</main>
  </div>
}

// For a screen that needs an account, and isn't in an album.
pub view MemberLayout(children: view()) in Layout {
  live name = await Server.account.my_name()

  task live { await Server.follow_changes() }

  <div class="shell">
    <header><Brand/><AccountButtons name={@name}/></header>
    <main class="flow">children()</main>
  </div>
}

pub view Brand() {
  <a class="brand" href="/" aria-label="Got It, Need It: your albums">
    <span class="got-it">"Got it"</span>
    <span class="need-it">"Need it"</span>
  </a>
}

pub view AccountButtons(name: Str) {
  <div class="row account-buttons">
    <a href="/account" aria-label="Your account">
      <Avatar name={name}/><span class="wide-only">{name}</span>
    </a>
    <button
      class="ghost icon"
      aria-label="Sign out"
      data-tip="Sign out"
      on.click={Server.sign_out("/")}
    >
      <Icon name={icons.log_out}/>
    </button>
  </div>
}

// An input and its label. If what's typed is refused, Stet puts the reason after the label, inside
// the div.
pub view Field(label: Str, ...input) {<div><label>{label} <input .../></label></div>}

pub fn copy_to_share(text: Str) {
  if await Clipboard.write(text) {
    toasts.show("Copied. Paste it into your group's chat.", kind: :success)
  } else {
    toasts.show("Your browser wouldn't copy it, so here it is: {text}", duration: 0s)
  }
}
