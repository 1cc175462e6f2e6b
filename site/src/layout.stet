// What the screens share.
import icons { Icon }
import router
import widgets/dialog
import widgets/toasts
import ../../src/account
import ../../src/board
import ./sign_in { SignInAgain }
import ./tap_notice { TapNotice }

// Goes around every screen, including those for visitors. It's always light, since black on white
// is what can be read in a sunlit cab.
pub view Layout(children: view()) {
  // A result lasts while some view has its query, and the other views share it. So these keep the
  // board on hand on every screen, for when there's no signal.
  live _me = Server.account.me()
  live _board = Server.board.current()

  <title>"Face to Crusher Tally"</title>
  <div class="light">
    if Server.session_ended { <SignInAgain/> }

    // An invisible screen keeps its typing and its scroll position.
    <div class.signed-out={Server.session_ended}>children()</div>
  </div>

  // The last title wins, and the screen's may be private.
  if Server.session_ended { <title>"Sign in again"</title> }
}

// Goes around the screens that need an account.
pub view Shell(children: view()) in Layout {
  live me = await Server.account.me()

  task live { await Server.follow_changes() }

  <div class="shell">
    <header>
      <a class="brand" href="/"><Icon name={icons.mountain}/>"Face to Crusher"</a>
      <nav>
        <NavLink to="/"><Icon name={icons.gauge}/>"Board"</NavLink>
        <NavLink to="/reports"><Icon name={icons.clipboard_list}/>"Reports"</NavLink>
        if @me.role is :foreman {
          <NavLink to="/shift"><Icon name={icons.clock}/>"Shift"</NavLink>
          <NavLink to="/fleet"><Icon name={icons.truck}/>"Fleet"</NavLink>
          <NavLink to="/crew"><Icon name={icons.hard_hat}/>"Crew"</NavLink>
        }
      </nav>
      <div class="row">
        <a href="/account">{@me.name}</a>
        <button class="ghost" on.click={Server.sign_out("/")}>"Sign out"</button>
      </div>
    </header>
    children()
    <TapNotice/>
    <dialog.ConfirmDialog/>
    <toasts.ToastList/>
  </div>
}

view NavLink(to: Href, children: view()) {
  live is_current = "/{router.segments().first() else ""}" == "{to}"

  <a href={to} aria-current={if @is_current { "page" }}>
    children()
  </a>
}

// An input and its label. If what's typed is refused, Stet puts the reason after the label, inside
// the div.
pub view Field(label: Str, ...input) {<div><label>{label} <input .../></label></div>}
