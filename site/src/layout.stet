// What the screens share.
import avatar { Avatar }
import icons { Icon }
import router
import widgets/dialog
import widgets/menus
import widgets/toasts
import widgets/tooltips
import ../../src/account
import ./sign_in { SignInAgain }

pub const app_name = "The Signing We Still Need"

// Goes around every screen, including those for visitors.
pub view Layout(children: view()) {
  <title>{app_name}</title>
  if Server.session_ended { <SignInAgain/> }

  // An invisible screen keeps its typing and its scroll position.
  <div class.signed-out={Server.session_ended}>children()</div>
  <dialog.ConfirmDialog/>
  <toasts.ToastList/>
  <tooltips.Tooltips/>

  // The last title wins, and the screen's may be private.
  if Server.session_ended { <title>"Sign in again"</title> }
}

// Goes around the screens that need an account.
pub view Shell(children: view()) in Layout {
  live me = await Server.account.me()

  task live { await Server.follow_changes() }

  <div class="shell">
    <header class="dark club-bar">
      <a class="brand" href="/" aria-label={app_name}>
        <span class="ball"></span><span class="brand-name">{app_name}</span>
      </a>
      <nav>
        <NavLink section="" href="/"><Icon name={icons.land_plot}/>"Field"</NavLink>
        <NavLink section="plan" href="/plan"><Icon name={icons.shuffle}/>"What if"</NavLink>
        <NavLink section="players" href="/players"><Icon name={icons.users}/>"Players"</NavLink>
        if @me.can_scout {
          <NavLink section="talks" href="/talks">
            <Icon name={icons.messages_square}/>"My talks"
          </NavLink>
        }
        if @me.can_manage {
          <NavLink section="offers" href="/offers"><Icon name={icons.signature}/>"Offers"</NavLink>
        }
      </nav>
      <div class="row">
        <menus.Menu class="ghost" aria-label="Account menu">
          view label() {
            <Avatar name={@me.name}/><span class="wide-only account-name">{@me.name}</span>
          }
          <menus.MenuLink href="/account">"Your account"</menus.MenuLink>
          if @me.can_manage { <menus.MenuLink href="/people">"People"</menus.MenuLink> }
          <menus.MenuItem on.click={Server.sign_out("/")}>"Sign out"</menus.MenuItem>
        </menus.Menu>
      </div>
    </header>
    children()
  </div>
}

// `section` is the first segment of the paths at which this link is the current one.
view NavLink(section: Str, children: view(), ...a) {
  <a aria-current={if (router.segments().first() else "") == section { "page" }} ...>
    children()
  </a>
}

// An input and its label. If what's typed is refused, Stet puts the reason after the label, inside
// the div.
pub view Field(label: Str, ...input) {<div><label>{label} <input .../></label></div>}
