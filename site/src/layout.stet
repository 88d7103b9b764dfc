// What the screens share.
import avatar { Avatar }
import icons { Icon }
import messages
import router
import widgets/dialog
import widgets/toasts
import ../../src/account
import ./language_link { LanguageLink }
import ./sign_in { SignInAgain }

table Say       | text: Literal? {
  app_name      | `Neighbors Share the Tanker`
  short_name    | `Share the Tanker`
  sign_in_again | `Sign in again`
  sign_out      | `Sign out`
  your_account  | `Your account`
  loads         | `Loads`
  trips         | `Trips`
  truck         | `Truck`
  people        | `People`
}

Say is translated

// Goes around every screen.
pub view Layout(children: view()) {
  <title>{say(:app_name)}</title>
  if Server.session_ended { <SignInAgain/> }

  // An invisible screen keeps its typing and its scroll position.
  <div class.signed-out={Server.session_ended}>
    children()
    <dialog.ConfirmDialog/>
    <toasts.ToastList/>
  </div>

  // The last title wins, and the screen's may be private.
  if Server.session_ended { <title>{say(:sign_in_again)}</title> }
}

// Goes around the screens that need an account.
pub view Shell(children: view()) in Layout {
  live me = await Server.account.me()

  // Shares change whenever a neighbor joins or leaves.
  task live { await Server.follow_changes() }

  <div class="shell">
    <header>
      <a class="brand" href="/"><Icon name={icons.droplets}/>{say(:short_name)}</a>
      if @me.role is not :household {
        <nav>
          <a href="/loads" aria-current={current_in("loads")}>
            <Icon name={icons.layers}/>
            {say(:loads)}
          </a>
          <a href="/trips" aria-current={current_in("trips")}>
            <Icon name={icons.calendar_days}/>
            {say(:trips)}
          </a>
          <a href="/truck" aria-current={current_in("truck")}>
            <Icon name={icons.truck}/>
            {say(:truck)}
          </a>
          <a href="/people" aria-current={current_in("people")}>
            <Icon name={icons.users}/>
            {say(:people)}
          </a>
        </nav>
      }
      <div class="row end">
        <LanguageLink/>
        <a href="/account" aria-label={say(:your_account)}><Avatar name={@me.name}/></a>
        <button class="ghost icon" aria-label={say(:sign_out)} on.click={Server.sign_out("/")}>
          <Icon name={icons.log_out}/>
        </button>
      </div>
    </header>
    children()
  </div>
}

fn current_in(section: Str) -> Literal? {
  if router.segments().first() == section { "page" } else { none }
}

// An input with its label and its hint. If what's typed is refused, Stet puts the reason after the
// label, inside the div.
pub view Field(label: Str, hint: Str = "", ...input) {
  <div class="field">
    <label>{label} <input .../></label>
    if not hint.is_empty() { <small class="muted">{hint}</small> }
  </div>
}
