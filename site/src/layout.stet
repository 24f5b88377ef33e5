// What the screens share.
import avatar { Avatar }
import icons { Icon }
import widgets/dialog
import widgets/toasts
import widgets/tooltips
import ../../share/direction { isolated, without_hidden_direction }
import ../../src/account
import ./quoting_notices { QuotingNotices }
import ./sign_in { SignInAgain }

// Goes around every screen.
pub view Layout(children: view()) {
  <title>"Set List Without Silences"</title>
  if Server.session_ended { <SignInAgain/> }

  // An invisible screen keeps its typing and its scroll position.
  <div class.signed-out={Server.session_ended}>children()</div>
  <dialog.ConfirmDialog/>
  <QuotingNotices status/>
  <toasts.ToastList/>
  <tooltips.Tooltips/>

  // The last title wins, and the screen's may be private.
  if Server.session_ended { <title>"Sign in again"</title> }
}

// Goes around the screens that need no account.
pub view VisitorLayout(children: view()) in Layout { <VisitorFrame>children()</VisitorFrame> }

pub view VisitorFrame(children: view()) {
  <div class="shell">
    <header><Brand/></header>
    <main class="flow narrow">children()</main>
  </div>
}

// Goes around the screens of someone who is signed in, and keeps them up to date.
pub view Shell(children: view()) in Layout {
  live name = await Server.account.my_name()

  task live { await Server.follow_changes() }

  <div class="shell">
    <header>
      <Brand/>
      <div class="row end">
        <a class="button ghost" href="/account" aria-label="Your account">
          <Avatar name={without_hidden_direction(@name)}/>
          <span class="wide-only">{isolated(@name)}</span>
        </a>
        <button class="ghost" on.click={Server.sign_out("/")}>"Sign out"</button>
      </div>
    </header>
    <main class="flow">children()</main>
  </div>
}

view Brand() {
  <a class="brand" href="/">
    <Icon name={icons.audio_lines}/>
    <span>"Set List" <span class="wide-only">" Without Silences"</span></span>
  </a>
}

// An input and its label. If what's typed is refused, Stet puts the reason after the label, inside
// the div.
pub view Field(label: Str, ...input) {<div><label>{label} <input .../></label></div>}

// Asks before something that can't be undone.
pub fn confirm_loss(question: Str, detail: Str, accept: Str) -> Bool {
  await dialog.confirm(question, detail, accept, is_destructive: true)
}
