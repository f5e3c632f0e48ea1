// What goes around the screens.
import avatar { Avatar }
import icons { Icon }
import router
import widgets/dialog
import widgets/toasts
import ../../src/account
import ./sign_in { SignInAgain }

// Goes around every screen.
pub view Layout(children: view()) {
  <title>"Nothing Found So Far"</title>
  if Server.session_ended { <SignInAgain/> }

  // An invisible screen keeps its typing and its scroll position.
  <div class.signed-out={Server.session_ended}>children()</div>

  // The last title wins, and the screen's may be private.
  if Server.session_ended { <title>"Sign in again"</title> }
}

// Goes around the screens that need no account.
pub view Porch(children: view()) in Layout {
  <main class="flow narrow">children()</main>
}

// Goes around the screens that need an account.
pub view Shell(children: view()) in Layout {
  live me = await Server.account.me()

  task live { await Server.follow_changes() }

  <div class="shell">
    <header>
      <a class="brand" href="/" aria-label="Nothing Found So Far">
        <Icon name={icons.book_search}/><span>"Nothing Found So Far"</span>
      </a>
      <nav>
        if @me.is_volunteer {
          <NavLink section="desk"><Icon name={icons.inbox}/>"Desk"</NavLink>
          <NavLink section="catalog"><Icon name={icons.library_big}/>"Catalog"</NavLink>
          // The label tells this from the source form's field, for those who go by names.
          <NavLink section="subjects" aria-label="Subjects index">
            <Icon name={icons.list_tree}/>"Subjects"
          </NavLink>
          <NavLink section="wanted"><Icon name={icons.megaphone}/>"Wanted"</NavLink>
        }
        <NavLink section="inquiries"><Icon name={icons.mail}/>"My inquiries"</NavLink>
        if @me.is_volunteer {
          <NavLink section="people"><Icon name={icons.users}/>"People"</NavLink>
        } else {
          <NavLink section="ask"><Icon name={icons.pen_line}/>"Ask"</NavLink>
        }
      </nav>
      <div class="row">
        <a class="button ghost" href="/account" aria-label="{@me.name}, your account">
          <Avatar name={@me.name}/>
          <span class="wide-only">{@me.name}</span>
        </a>
        <button class="ghost wide-only" on.click={Server.sign_out("/")}>"Sign out"</button>
      </div>
    </header>
    <main class="flow">children()</main>
  </div>
  <dialog.ConfirmDialog/>
  <toasts.ToastList/>
}

view NavLink(section: Str, children: view(), ...a) {
  <a href="/{section}" aria-current={if router.segments().first() == section { "page" }} ...>
    children()
  </a>
}

// A screen's title and heading. Its children are the screen's buttons.
pub view PageHeading(title: Str, subtitle: Str, children: view()) {
  <title>{title}</title>
  <header>
    <hgroup><h1>{title}</h1><p>{subtitle}</p></hgroup>
    children()
  </header>
}
