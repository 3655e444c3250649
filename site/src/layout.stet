// What the screens share.
import avatar { Avatar }
import icons { Icon }
import router
import widgets/dialog
import widgets/menus
import widgets/toasts
import ../../src/account { Me }
import ./sign_in { SignInAgain }

// Goes around every screen.
pub view Layout(children: view()) {
  <title>"Made by Our Apprentices"</title>
  if Server.session_ended { <SignInAgain/> }

  // An invisible screen keeps its typing and its scroll position.
  <div class.signed-out={Server.session_ended}>
    children()
    <dialog.ConfirmDialog/>
    <toasts.ToastList/>
  </div>

  // The last title wins, and the screen's may be private.
  if Server.session_ended { <title>"Sign in again"</title> }
}

// Adds the header, with the links that suit whoever is signed in.
pub view Shell(children: view()) in Layout {
  live me = await Server.account.me()

  // Shows what other people have done meanwhile.
  task live { await Server.follow_changes() }

  <div class="shell">
    <header>
      <a class="brand" href="/"><Icon name={icons.hammer}/>"Made by Our Apprentices"</a>
      if @me is some(me) {
        <Navigation me={me}/>
        <AccountMenu me={me}/>
      } else {
        <a class="button end" href="/sign-in">"Sign in or join"</a>
      }
    </header>
    <main class="flow">children()</main>
  </div>
}

view Navigation(me: Me) {
  <nav>
    if me.role is :master {
      <NavLink to="/workshop"><Icon name={icons.clipboard_check}/>"Workshop"</NavLink>
      <NavLink to="/order-book"><Icon name={icons.book_open}/>"Orders"</NavLink>
      <NavLink to="/apprentices"><Icon name={icons.graduation_cap}/>"Apprentices"</NavLink>
      <NavLink to="/catalog"><Icon name={icons.ruler}/>"Catalog"</NavLink>
      <NavLink to="/"><Icon name={icons.store}/>"Shop"</NavLink>
    } else {
      if me.role is :apprentice {
        <NavLink to="/bench"><Icon name={icons.hammer}/>"My bench"</NavLink>
      }
      <NavLink to="/"><Icon name={icons.store}/>"Shop"</NavLink>
      <NavLink to="/orders"><Icon name={icons.package}/>"My orders"</NavLink>
    }
  </nav>
}

// A link is current on its own screen and on those below it.
view NavLink(to: Href, children: view()) {
  live is_current = "{to}" == "/{router.segments().first() else ""}"

  <a href={to} aria-current={if @is_current { "page" }}>
    children()
  </a>
}

view AccountMenu(me: Me) {
  <menus.Menu class="ghost account-button" aria-label="Account menu">
    view label() {
      <Avatar name={me.name}/>
      <span class="wide-only">{me.name}</span>
    }
    <menus.MenuLink href="/account">"Your account"</menus.MenuLink>
    if me.role is :master {
      <menus.MenuLink href="/people">"People"</menus.MenuLink>
      <menus.MenuLink href="/orders">"My orders"</menus.MenuLink>
    }
    <menus.MenuItem on.click={Server.sign_out("/")}>"Sign out"</menus.MenuItem>
  </menus.Menu>
}

// An input and its label. If what's typed is refused, Stet puts the reason after the label, inside
// the div.
pub view Field(label: Str, ...input) {<div><label>{label} <input .../></label></div>}

// This isn't type="email", in which Chromium rewrites the domain, and makes weiss.de of weiß.de.
pub view EmailField(label: Str, ...input) {
  <Field
    label={label}
    name="email"
    inputmode="email"
    autocapitalize="none"
    autocorrect="off"
    spellcheck="false"
    required
    ...
  />
}

// A screen's heading, and the browser's title for it. The children are its buttons.
pub view Heading(title: Str, note: Str = "", children: view()) {
  <title>"{title} · Made by Our Apprentices"</title>
  <header>
    <hgroup>
      <h1>{title}</h1>
      if not note.is_empty() { <p>{note}</p> }
    </hgroup>
    children()
  </header>
}
