// The frames that go around the screens.
import avatar { Avatar }
import icons { Icon }
import router
import widgets/dialog
import widgets/toasts
import widgets/tooltips
import ../../src/account
import ./sign_in { SignInAgain }

// Goes around every screen.
pub view Layout(children: view()) {
  <title>"Trees Still Standing"</title>
  if Server.session_ended { <SignInAgain/> }

  // An invisible screen keeps its typing and its scroll position.
  <div class.signed-out={Server.session_ended}>
    children()
    <dialog.ConfirmDialog/>
    <toasts.ToastList/>
    <tooltips.Tooltips/>
  </div>

  // The last title wins, and the screen's may be private.
  if Server.session_ended { <title>"Sign in again"</title> }
}

// Goes around the screens that a visitor can open.
pub view Porch(children: view()) in Layout { <Masthead>children()</Masthead> }

// The error page draws this itself, since it takes the place of a screen that isn't in Porch.
pub view Masthead(children: view()) {
  <main class="flow narrow porch">
    <a class="brand" href="/"><Icon name={icons.trees}/>"Trees Still Standing"</a>
    children()
  </main>
}

// Goes around the screens that need an account.
pub view Shell(children: view()) in Layout {
  live me = await Server.account.me()
  live to_review = @me.plantings_to_review + @me.counts_to_review

  task live { await Server.follow_changes() }

  <div class="shell side">
    <header>
      <a class="brand" href="/"><Icon name={icons.trees}/>"Trees Still Standing"</a>
      <nav>
        <NavLink section=""><Icon name={icons.sprout}/>"Overview"</NavLink>
        <NavLink section="plots"><Icon name={icons.land_plot}/>"Plots"</NavLink>
        <NavLink section="grants"><Icon name={icons.hand_coins}/>"Grants"</NavLink>
        if @me.is_officer {
          <NavLink section="review">
            <Icon name={icons.clipboard_check}/>
            "Review"
            if @to_review > 0 {
              <span class="badge primary">"{@to_review}"</span>
            }
          </NavLink>
          <NavLink section="partners"><Icon name={icons.handshake}/>"Partners"</NavLink>
          <NavLink section="people"><Icon name={icons.users}/>"People"</NavLink>
        }
      </nav>
      <div class="row account">
        <a href="/account" aria-label="Your account">
          <Avatar name={@me.name}/>
          <span class="wide-only">{@me.name}</span>
        </a>
        <button
          class="ghost icon"
          aria-label="Sign out"
          title="Sign out"
          on.click={Server.sign_out("/")}
        >
          <Icon name={icons.log_out}/>
        </button>
      </div>
    </header>
    <main class="flow">children()</main>
  </div>
}

view NavLink(section: Str, children: view()) {
  live is_current = (router.segments().first() else "") == section

  // A hole in an address can't be empty.
  <a
    href={if section.is_empty() { "/" } else { "/{section}" }}
    aria-current={if @is_current { "page" }}
  >
    children()
  </a>
}
