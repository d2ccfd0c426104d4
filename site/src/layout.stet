// The frame around the screens.
import avatar { Avatar }
import icons { Icon }
import router
import widgets/dialog
import widgets/toasts
import ../../src/newcomers
import ./sign_in { SignInAgain }

// Goes around every screen, including the sign-in form.
pub view Layout(children: view()) {
  <title>"Harvest Days Returned"</title>
  if Server.session_ended { <SignInAgain/> }

  // An invisible screen keeps its typing and its scroll position.
  <div class.signed-out={Server.session_ended}>children()</div>

  // The last title wins, and the screen's may be private.
  if Server.session_ended { <title>"Sign in again"</title> }
}

// Goes around the screens that need no account.
pub view Narrow(children: view()) in Layout { <main class="flow narrow">children()</main> }

// Goes around the screens that need an account.
pub view Shell(children: view()) in Layout {
  live standing = await Server.newcomers.standing()

  task live { await Server.follow_changes() }

  <div class="shell">
    <header>
      <a class="brand" href="/"><Icon name={icons.wheat}/>"Harvest Days Returned"</a>
      <nav>
        <NavLink href="/" section=""><Icon name={icons.sunrise}/>"Today"</NavLink>
        if @standing.is_in_village {
          <NavLink href="/harvests" section="harvests">
            <Icon name={icons.calendar_days}/>"Harvests"
          </NavLink>
        }
        if @standing.household is not none {
          <NavLink href="/book" section="book"><Icon name={icons.book_open}/>"Ayni book"</NavLink>
          <NavLink href="/household" section="household">
            <Icon name={icons.house}/>"Household"
          </NavLink>
        }
        if @standing.is_secretary {
          <NavLink href="/desk" section="desk"><Icon name={icons.scale}/>"Desk"</NavLink>
        }
      </nav>
      <div class="row">
        <a href="/account" aria-label="Your account"><Avatar name={@standing.name}/></a>
        <button
          class="ghost icon"
          aria-label="Sign out"
          title="Sign out"
          on.click={Server.sign_out("/")}
        >
          <Icon name={icons.log_out}/>
        </button>
      </div>
    </header>
    <main class="flow">children()</main>
  </div>
  <dialog.ConfirmDialog/>
  <toasts.ToastList/>
}

view NavLink(section: Str, children: view(), ...a) {
  live is_current = (router.segments().first() else "") == section

  <a aria-current={if @is_current { "page" }} ...>
    children()
  </a>
}

// An input and its label. If what's typed is refused, Stet puts the reason after the label, inside
// the div.
pub view Field(label: Str, ...input) {<div><label>{label} <input .../></label></div>}
