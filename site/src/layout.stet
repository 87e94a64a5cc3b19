// The frames that go around the screens, and the small parts that their forms share.
import avatar { Avatar }
import drafts
import icons { Icon }
import router
import widgets/dialog
import widgets/toasts
import widgets/tooltips
import ../../share/legible { set_apart, without_hidden }
import ../../src/account
import ../../src/calendar
import ./sign_in { SignInAgain }

// Goes around every screen.
pub view Layout(children: view()) {
  <title>"Terms We Both Ratified"</title>
  if Server.session_ended { <SignInAgain/> }

  // An invisible screen keeps its typing and its scroll position.
  <div class.signed-out={Server.session_ended}>
    children()
    <dialog.ConfirmDialog/>
    <toasts.ToastList/>
    <tooltips.Tooltips/>
  </div>

  // The last title wins, and the screen's may be private.
  if Server.session_ended { <title>"Sign in again"</title> }
}

// Goes around the screens that a visitor may see.
pub view Plain(children: view()) in Layout { <main class="flow narrow">children()</main> }

// Goes around the screens that need an account.
pub view Shell(children: view()) in Layout {
  live me = await Server.account.me()
  live today = await Server.calendar.today()

  task live { await Server.follow_changes() }

  // A desk may leave a screen open overnight, and no save announces that the date has turned.
  task follow_the_date {
    restart on @today

    await sleep(@today.time_left + 1s)
    Server.refresh()
  }

  <div class="shell">
    <header>
      <a class="brand" href="/"><Icon name={icons.handshake}/>"Terms We Both Ratified"</a>
      <nav>
        <NavLink to="/" icon={icons.search} label="Look up"/>
        <NavLink to="/terms" icon={icons.scroll_text} label="Terms"/>
        <NavLink to="/coming-up" icon={icons.calendar_clock} label="Coming up"/>
        <NavLink to="/libraries" icon={icons.landmark} label="Libraries"/>
        if @me.position.role is :secretary {
          <NavLink to="/people" icon={icons.users} label="People"/>
          <NavLink to="/settings" icon={icons.settings} label="Settings"/>
        }
      </nav>
      <div class="row">
        <a class="me" href="/account" aria-label="Your account">
          <Avatar name={without_hidden(@me.name)}/>
          <span class="wide-only">{set_apart(@me.name)}</span>
        </a>
        <button
          class="ghost icon"
          aria-label="Sign out"
          data-tip="Sign out"
          on.click={Server.sign_out("/")}
        >
          <Icon name={icons.log_out}/>
        </button>
      </div>
    </header>
    <main class="flow">
      <drafts.UnsavedDrafts/>
      children()
    </main>
  </div>
}

view NavLink(to: Href, icon: icons.Drawing, label: Str) {
  live is_current = "/{router.segments().first() else ""}" == "{to}"

  <a href={to} aria-current={if @is_current { "page" }}>
    <Icon name={icon}/>{label}
  </a>
}

// An input and its label. If what's typed is refused, Stet puts the reason after the label, inside
// the div.
pub view Field(label: Str, hint: Str = "", ...input) {
  <div>
    <label>
      {label}
      <input .../>
    </label>
    if not hint.is_empty() { <small class="muted">{hint}</small> }
  </div>
}

// A dialog with a heading, for a form.
pub view FormDialog(title: Str, on.close, children: view()) {
  <dialog.AlertDialog aria-label={title} on.close={on.close()}>
    <div class="stack">
      <h2>{title}</h2>
      children()
    </div>
  </dialog.AlertDialog>
}

// Cancel erases the form's draft, if it keeps one. Escape only closes the dialog.
pub view FormButtons(submit: Str, on.cancel) {
  <footer>
    <button
      type="button"
      on.click={
        form.reset()
        on.cancel()
      }
    >
      "Cancel"
    </button>
    <button class="primary">{submit}</button>
  </footer>
}
