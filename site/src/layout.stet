// The frame around the screens.
import avatar { Avatar }
import icons { Icon }
import locale
import messages { translate }
import router
import widgets/dialog
import widgets/toasts
import ../../src/account
import ./sign_in { SignInAgain }

// Goes around every screen, including the sign-in form.
pub view Layout(children: view()) {
  <title>{translate("Three Short, Three Over")}</title>
  if Server.session_ended { <SignInAgain/> }

  // An invisible screen keeps its typing and its scroll position.
  <div class.signed-out={Server.session_ended}>children()</div>
  <dialog.ConfirmDialog/>
  <toasts.ToastList/>

  // The last title wins, and the screen's may be private.
  if Server.session_ended { <title>{translate("Sign in again")}</title> }
}

// Goes around the screens for someone who can't sign in yet.
pub view Doorway(children: view()) in Layout { <main class="flow narrow">children()</main> }

// Goes around the screens that need an account.
pub view Shell(children: view()) in Layout {
  live me = await Server.account.me()

  // Shows the counts and the confirmations as they come in.
  task live { await Server.follow_changes() }

  <div class="shell">
    <header>
      <a class="brand" href="/" aria-label={translate("Three Short, Three Over")}>
        <img src="/alpaca.svg" alt="" width="30" height="30"/>
        <span>{translate("Three Short, Three Over")}</span>
      </a>
      <nav>
        if @me.has_herd {
          <Tab section="" label={translate("My herd")}><Icon name={icons.house}/></Tab>
        }
        if @me.has_herd or @me.is_coordinator {
          // The board is the first screen of a coordinator who keeps no herd.
          <Tab section={if @me.has_herd { "board" } else { "" }} label={translate("Board")}>
            <Icon name={icons.moon_star}/>
          </Tab>
          <Tab section="history" label={translate("History")}>
            <Icon name={icons.calendar_days}/>
          </Tab>
        }
        if @me.is_coordinator {
          <Tab section="herds" label={translate("Herds")}><Icon name={icons.notebook_text}/></Tab>
          <Tab section="pastures" label={translate("Pastures")}><Icon name={icons.map}/></Tab>
          <Tab section="people" label={translate("People")}><Icon name={icons.users}/></Tab>
        }
      </nav>
      <a class="account-link" href="/account" aria-label={translate("Your account")}>
        <span class="my-name">{@me.name}</span>
        <Avatar name={@me.name}/>
      </a>
    </header>
    <main class="flow">children()</main>
  </div>
}

view Tab(section: Str, label: Str, children: view()) {
  live is_current = (router.segments().first() else "") == section
  live address: Href = if section.is_empty() { "/" } else { "/{section}" }

  <a href={@address} aria-current={if @is_current { "page" }}>
    children() {label}
  </a>
}

// An input and its label. If what's typed is refused, Stet puts the reason after the label, inside
// the div.
pub view Field(label: Str, ...input) {<div><label>{label} <input .../></label></div>}

// Each language is named in its own words, for someone who can't read the other.
pub view LanguageLink() {
  if locale.language().starts_with("es") {
    <a href="?lang=en" lang="en">"English"</a>
  } else {
    <a href="?lang=es" lang="es">"Español"</a>
  }
}
