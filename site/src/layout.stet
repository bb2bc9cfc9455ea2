// What the screens share.
import avatar { Avatar }
import icons { Icon }
import router
import widgets/dialog
import widgets/toasts
import ../../src/account
import ./sign_in { SignInAgain }

// Goes around every screen.
pub view Layout(children: view()) {
  <title>"Spare Places"</title>
  if Server.session_ended { <SignInAgain/> }

  // An invisible screen keeps its typing and its scroll position.
  <div class.signed-out={Server.session_ended}>
    children()
    <dialog.ConfirmDialog/>
    <toasts.ToastList/>
  </div>

  // The last title wins, and the screen's may be private.
  if Server.session_ended { <title>"Sign in again"</title> }
}

// Goes around the small forms that need no account.
pub view Narrow(children: view()) in Layout { <main class="flow narrow">children()</main> }

// Goes around the screens that need an account.
pub view Shell(children: view()) in Layout {
  live me = await Server.account.me()
  live section = router.segments().first() else ""

  task live { await Server.follow_changes() }

  <div class="shell">
    <header>
      <a class="brand" href="/"><Icon name={icons.dumbbell}/>"Spare Places"</a>
      if @me.is_regional {
        <nav aria-label="Main">
          <a href="/" aria-current={if @section is "" | "closures" { "page" }}>
            <Icon name={icons.calendar_range}/>"Closures"
          </a>
          <a href="/branches" aria-current={if @section == "branches" { "page" }}>
            <Icon name={icons.map_pin}/>"Branches"
          </a>
          <a href="/people" aria-current={if @section == "people" { "page" }}>
            <Icon name={icons.users}/>"People"
          </a>
        </nav>
      }
      <div class="row end">
        <a class="button ghost" href="/account" aria-label="Your account">
          <Avatar name={@me.name}/>
          <span class="wide-only">{@me.name}</span>
        </a>
        <button class="ghost" on.click={Server.sign_out("/")}>"Sign out"</button>
      </div>
    </header>
    <main class="flow">children()</main>
  </div>
}

// An input and its label. If what's typed is refused, Stet puts the reason after the label, inside
// the div.
pub view Field(label: Str, hint: Str = "", ...input) {
  <div>
    <label>{label} <input .../></label>
    if not hint.is_empty() { <small class="muted">{hint}</small> }
  </div>
}

// For a form that adds someone, whether or not they have an account.
pub view PersonFields() {
  <Field label="Their name" name="name" required autocomplete="off" autofocus/>
  <Field
    label="Their email"
    hint="If they have no account yet, we'll email them an invitation."
    name="email"
    type="email"
    required
    autocomplete="off"
  />
}

pub view FormDialog(title: Str, on.close, children: view()) {
  <dialog.Dialog class="form-dialog" aria-label={title} on.close={on.close()}>
    <div class="stack">
      <h2>{title}</h2>
      children()
    </div>
  </dialog.Dialog>
}

pub view FormButtons(submit: Str, on.cancel) {
  <footer>
    <button type="button" on.click={on.cancel()}>"Cancel"</button>
    <button class="primary">{submit}</button>
  </footer>
}

// Stands in for a list that has no rows.
pub view Empty(title: Str, children: view()) {
  <div class="empty">
    <h3>{title}</h3>
    <p>children()</p>
  </div>
}
