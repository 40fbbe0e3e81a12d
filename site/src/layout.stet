// What the screens share.
import avatar { Avatar }
import icons { Icon }
import router
import widgets/dialog
import widgets/toasts
import ../../src/account
import ./sign_in { SignInAgain }

// Goes around every screen.
pub view Layout(children: view()) {
  <title>"Can I Screen It There"</title>
  if Server.session_ended { <SignInAgain/> }

  // An invisible screen keeps its typing and its scroll position.
  <div class.signed-out={Server.session_ended}>children()</div>

  // The last title wins, and the screen's may be private.
  if Server.session_ended { <title>"Sign in again"</title> }
}

// Goes around the screens that need no account.
pub view Lobby(children: view()) in Layout { <main class="flow narrow">children()</main> }

// Goes around the screens that need an account.
pub view Shell(children: view()) in Layout {
  live name = await Server.account.my_name()
  live is_adviser = await Server.account.is_adviser()

  task live { await Server.follow_changes() }

  <div class="shell">
    <header>
      <a class="brand" href="/"><Icon name={icons.clapperboard}/>"Can I Screen It There"</a>
      if @is_adviser {
        <nav>
          <NavLink to="/" section="" label="Desk"><Icon name={icons.inbox}/></NavLink>
          <NavLink to="/films" section="films" label="Films"><Icon name={icons.film}/></NavLink>
          <NavLink to="/agreements" section="agreements" label="Agreements">
            <Icon name={icons.handshake}/>
          </NavLink>
          <NavLink to="/people" section="people" label="People"><Icon name={icons.users}/></NavLink>
        </nav>
      }
      <div class="row end">
        <a class="account" href="/account" aria-label="Your account">
          <Avatar name={@name}/>
          <span class="wide-only">{@name}</span>
        </a>
        <button class="ghost small" on.click={Server.sign_out("/")}>"Sign out"</button>
      </div>
    </header>
    <main class="flow">children()</main>
  </div>
  <dialog.ConfirmDialog/>
  <toasts.ToastList/>
}

// `section` is the first segment of the addresses that the link stands for.
view NavLink(to: Href, section: Str, label: Str, children: view()) {
  <a href={to} aria-current={if (router.segments().first() else "") == section { "page" }}>
    children()
    {label}
  </a>
}

pub view BackLink(to: Href, label: Str) {
  <p class="eyebrow"><a href={to}><Icon name={icons.arrow_left}/>{label}</a></p>
}

// A table's cell, with a lesser fact under the main one.
pub view TwoLines(first: Str, second: Str) {
  <span class="two-lines">{first} <small class="muted">{second}</small></span>
}

// An input and its label. If what's typed is refused, Stet puts the reason after the label, inside
// the div.
pub view Field(label: Str, ...input) {<div><label>{label} <input .../></label></div>}

pub view LongField(label: Str, ...textarea) {
  <div><label>{label} <textarea ...></textarea></label></div>
}

// A dialog for one form. A click outside doesn't close it, since that would lose what was typed.
pub view FormDialog(title: Str, on.close, children: view()) {
  <dialog.AlertDialog class="form-dialog" aria-label={title} on.close={on.close()}>
    <h2>{title}</h2>
    children()
  </dialog.AlertDialog>
}

pub view FormButtons(label: Str, on.cancel) {
  <footer>
    <button type="button" on.click={on.cancel()}>"Cancel"</button>
    <button class="primary">{label}</button>
  </footer>
}
