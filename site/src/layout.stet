// What the screens share.
import tab
import widgets/dialog
import widgets/toasts
import ../../src/account
import ./drawings { TopHat }
import ./how_to_play { HowToPlayButton }
import ./initials { Initials }
import ./sign_in { SignInAgain }

// Goes around every screen.
pub view Layout(children: view()) {
  <title>"Pass the Hat"</title>
  if Server.session_ended { <SignInAgain/> }

  // An invisible screen keeps its typing and its scroll position.
  <div class.signed-out={Server.session_ended}>children()</div>

  // The last title wins, and the screen's may be private.
  if Server.session_ended { <title>"Sign in again"</title> }
}

// Goes around the screens that need an account.
pub view Shell(children: view()) in Layout {
  live name = await Server.account.my_name()

  task live { await Server.follow_changes() }

  // That rests while the tab is hidden, but the tab's title still has to say when it's your turn.
  task watch_while_hidden {
    run while not tab.visible

    loop {
      await sleep(5s)
      Server.refresh()
    }
  }

  <div class="shell">
    <header>
      <a class="brand" href="/"><TopHat/>"Pass the Hat"</a>
      <div class="row end">
        <HowToPlayButton/>
        <a class="account-link" href="/account" aria-label="Your account">
          <Initials name={@name}/>
          <span class="wide-only">{@name}</span>
        </a>
        // This waits for unfinished saves itself, and holds even if the tab is closed meanwhile.
        <button class="ghost" on.click={Server.sign_out("/")}>"Sign out"</button>
      </div>
    </header>
    children()
  </div>
  <dialog.ConfirmDialog/>
  <toasts.ToastList/>
}

// Goes around the screens that are just a form or a short list.
pub view Narrow(children: view()) in Layout { <main class="flow narrow">children()</main> }

// An input and its label. If what's typed is refused, Stet puts the reason after the label, inside
// the div.
pub view Field(label: Str, ...input) {<div><label>{label} <input .../></label></div>}
