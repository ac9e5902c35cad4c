// What the screens share.
import avatar { Avatar }
import icons { Icon }
import locale
import messages
import router
import widgets/dialog
import widgets/toasts
import widgets/tooltips
import ../../src/account
import ./sign_in { SignInAgain }

table Say       | text: Literal? {
  app_name      | `Catch News`
  sign_in_again | `Sign in again`
  news          | `News`
  report        | `Report`
  logbook       | `Logbook`
  fleet         | `Fleet`
  office        | `Office`
  account       | `Your account`
}

Say is translated

// Goes around every screen, including the sign-in form.
pub view Layout(children: view()) {
  <title>{say(:app_name)}</title>
  if Server.session_ended { <SignInAgain/> }

  // An invisible screen keeps its typing and its scroll position.
  <div class.signed-out={Server.session_ended}>
    children()
    <dialog.ConfirmDialog/>
    <toasts.ToastList/>
    <tooltips.Tooltips/>
  </div>

  // The last title wins, and the screen's may be private.
  if Server.session_ended { <title>{say(:sign_in_again)}</title> }
}

// Goes around the screens that need an account.
pub view Shell(children: view()) in Layout {
  live name = await Server.account.my_name()
  live is_secretary = await Server.account.is_staff()

  task live { await Server.follow_changes() }

  <div class="shell">
    <header>
      <Brand/>
      <nav>
        <NavLink to="/" section="days"><Icon name={icons.map}/>{say(:news)}</NavLink>
        <NavLink to="/report" section="report">
          <Icon name={icons.circle_plus}/>{say(:report)}
        </NavLink>
        <NavLink to="/logbook" section="logbook">
          <Icon name={icons.notebook_pen}/>{say(:logbook)}
        </NavLink>
        <NavLink to="/fleet" section="fleet"><Icon name={icons.sailboat}/>{say(:fleet)}</NavLink>
        if @is_secretary {
          <NavLink to="/office" section="office"><Icon name={icons.stamp}/>{say(:office)}</NavLink>
        }
      </nav>
      <div class="row">
        <LanguageLink/>
        <a class="me" href="/account" aria-label={say(:account)}>
          <span class="wide-only">{@name}</span>
          <Avatar name={@name}/>
        </a>
      </div>
    </header>
    <main class="flow">children()</main>
  </div>
}

// Goes around a screen that needs no account.
pub view Doorstep(children: view()) in Layout {
  <main class="flow narrow"><Brand/>children()</main>
}

pub view Brand() {
  <a class="brand" href="/"><Icon name={icons.fish}/>{say(:app_name)}</a>
}

// Each language is offered in its own words, for someone who can't read the other.
pub view LanguageLink() {
  if locale.language().starts_with("fr") {
    <a class="language" href="?lang=en" lang="en">"English"</a>
  } else {
    <a class="language" href="?lang=fr" lang="fr">"Français"</a>
  }
}

// `section` is the first part of the addresses that this link is marked at. The latest news, at
// "/", counts as one of the days.
view NavLink(to: Href, section: Str, children: view()) {
  live is_current = (router.segments().first() else "days") == section

  <a href={to} aria-current={if @is_current { "page" }}>
    children()
  </a>
}

// An input and its label. If what's typed is refused, Stet puts the reason after the label, inside
// the div.
pub view Field(label: Str, ...input) {<div><label>{label} <input .../></label></div>}
