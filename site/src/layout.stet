// The frames that go around the screens.
import avatar { Avatar }
import icons { Icon }
import router
import widgets/dialog
import widgets/toasts
import ../../src/account
import ./sign_in { SignInAgain }

// Goes around every screen.
pub view Layout(children: view()) {
  <title>"Heard Both Sides"</title>
  if Server.session_ended { <SignInAgain/> }

  // An invisible screen keeps its typing and its scroll position.
  <div class.signed-out={Server.session_ended}>children()</div>
  <dialog.ConfirmDialog/>
  <toasts.ToastList/>

  // The last title wins, and the screen's may be private.
  if Server.session_ended { <title>"Sign in again"</title> }
}

// Goes around the screens that a visitor can see.
pub view PorchLayout(children: view()) in Layout { <Porch>children()</Porch> }

pub view Porch(children: view()) {
  <div class="porch">
    <aside>
      <p class="wordmark"><Logo/>"Heard Both Sides"</p>
      <p class="motto">"Hear every side before you decide."</p>
      <p>
        "Missed a talk at the assembly? See which viewpoints you've still to hear, and the shortest way to catch up."
      </p>
    </aside>
    <main class="stack">children()</main>
  </div>
}

// Goes around the screens that need an account.
pub view Shell(children: view()) in Layout {
  live me = await Server.account.me()

  task live { await Server.follow_changes() }

  <div class="shell">
    <header>
      <a class="brand" href="/"><Logo/>"Heard Both Sides"</a>
      <nav>
        if @me.role is :secretariat {
          <NavLink section="discussions"><Icon name={icons.scale}/>"Discussions"</NavLink>
        }
        if @me.role is :member {
          <NavLink section="record"><Icon name={icons.book_open_check}/>"My record"</NavLink>
        } else {
          <NavLink section="attendance"><Icon name={icons.clipboard_check}/>"Attendance"</NavLink>
        }
        <NavLink section="programme"><Icon name={icons.calendar_days}/>"Programme"</NavLink>
        if @me.role is :secretariat {
          <NavLink section="people"><Icon name={icons.users}/>"People"</NavLink>
        }
      </nav>
      <div class="row">
        <a class="row account-link" href="/account" aria-label="Your account">
          <Avatar name={@me.name}/>
          <span class="wide-only">{@me.name}</span>
        </a>
        <button class="ghost small" on.click={Server.sign_out("/")}>"Sign out"</button>
      </div>
    </header>
    <main class="flow">children()</main>
  </div>
}

view NavLink(section: Str, children: view()) {
  <a href="/{section}" aria-current={if router.segments().first() == section { "page" }}>
    children()
  </a>
}

pub view BackLink(children: view(), ...a) {
  <a class="back-link" ...><Icon name={icons.arrow_left}/>children()</a>
}

// Two sides, which overlap.
view Logo() {
  <svg class="logo" viewBox="0 0 32 20" aria-hidden="true">
    <circle cx="10" cy="10" r="9"/>
    <circle cx="22" cy="10" r="9"/>
  </svg>
}

// An input and its label. If what's typed is refused, Stet puts the reason after the label, inside
// the div.
pub view Field(label: Str, ...input) {<div><label>{label} <input .../></label></div>}
