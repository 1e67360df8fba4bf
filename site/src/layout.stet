// What the screens share.
import avatar { Avatar }
import icons { Icon }
import router
import widgets/dialog
import widgets/toasts
import widgets/tooltips
import ../../src/account
import ../../src/review
import ./sign_in { SignInAgain }

// Goes around every screen.
pub view Layout(children: view()) {
  <title>"Continuity"</title>
  if Server.session_ended { <SignInAgain/> }

  // An invisible screen keeps its typing and its scroll position.
  <div class.signed-out={Server.session_ended}>children()</div>
  <dialog.ConfirmDialog/>
  <toasts.ToastList/>
  <tooltips.Tooltips/>

  // The last title wins, and the screen's may be private.
  if Server.session_ended { <title>"Sign in again"</title> }
}

// Goes around the screens that need no account.
pub view Plain(children: view()) in Layout { <main class="flow narrow">children()</main> }

// Goes around the screens that need an account.
pub view Shell(children: view()) in Layout {
  live me = await Server.account.me()
  live to_review = await Server.review.count()

  // Shows what other people have done meanwhile.
  task live { await Server.follow_changes() }

  <div class="shell">
    <header class="dark">
      <a class="brand" href="/"><Icon name={icons.flame}/>"Continuity"</a>
      <nav>
        if @me.is_inspector {
          <NavLink to="/" icon={icons.factory}>"Workshop"</NavLink>
          <NavLink to="/review" icon={icons.clipboard_check}>
            "Review"
            if @to_review > 0 { <span class="badge warning">{@to_review}</span> }
          </NavLink>
          <NavLink to="/people" icon={icons.users}>"People"</NavLink>
          <NavLink to="/logbook" icon={icons.notebook_text}>"My logbook"</NavLink>
        } else {
          <NavLink to="/" also="/logbook" icon={icons.notebook_text}>"Logbook"</NavLink>
          <NavLink to="/log" icon={icons.plus}>"New job"</NavLink>
        }
      </nav>
      <div class="row">
        <a class="who" href="/account" aria-label="Your account">
          <Avatar name={@me.name}/>
          <span class="wide-only">{@me.name}</span>
        </a>
        <button class="ghost" on.click={Server.sign_out("/")}>"Sign out"</button>
      </div>
    </header>
    <main class="flow">children()</main>
  </div>
}

view NavLink(to: Href, also: Str = "", icon: icons.Drawing, children: view()) {
  live here = "/{router.segments().join("/")}"

  <a href={to} aria-current={if @here == to or @here == also { "page" }}>
    <Icon name={icon}/>children()
  </a>
}

// An input and its label. If what's typed is refused, Stet puts the reason after the label, inside
// the div.
pub view Field(label: Str, ...input) {<div><label>{label} <input .../></label></div>}
