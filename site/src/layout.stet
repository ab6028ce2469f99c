// What the screens share.
import avatar { Avatar }
import icons { Icon }
import router
import widgets/dialog
import widgets/menus
import widgets/toasts
import widgets/tooltips
import ../../src/account
import ../../src/checking
import ./sign_in { SignInAgain }

const app_name = "Where My Courses Count"

// Goes around every screen.
pub view Layout(children: view()) {
  <title>{app_name}</title>
  if Server.session_ended { <SignInAgain/> }

  // An invisible screen keeps its typing and its scroll position.
  <div class.signed-out={Server.session_ended}>children()</div>

  // The last title wins, and the screen's may be private.
  if Server.session_ended { <title>"Sign in again"</title> }
}

// Goes around the screens that need no account.
pub view Doorway(children: view()) in Layout { <Masthead>children()</Masthead> }

pub view Masthead(children: view()) {
  <main class="flow narrow doorway">
    <header>
      <Icon name={icons.graduation_cap}/>
      <strong>{app_name}</strong>
      <p class="muted">"Every hour of your training, placed where it helps most."</p>
    </header>
    children()
  </main>
}

// Goes around the screens that need one.
pub view Shell(children: view()) in Layout {
  live name = await Server.account.my_name()
  live is_officer = await Server.account.is_officer()

  task live { await Server.follow_changes() }

  <div class="shell">
    <header>
      <a class="brand" href="/"><Icon name={icons.graduation_cap}/>{app_name}</a>
      <nav>
        <a href="/" aria-current={if is_in("") { "page" }}>
          <Icon name={icons.book_open}/>
          "My record"
        </a>
        if @is_officer { <OfficerLinks/> }
      </nav>
      <div class="row"><AccountMenu name={@name}/></div>
    </header>
    <main class="flow">children()</main>
  </div>
  <dialog.ConfirmDialog/>
  <toasts.ToastList/>
  <tooltips.Tooltips/>
}

view OfficerLinks() {
  live waiting = Server.checking.queue_size()

  <a href="/check" aria-current={if is_in("check") { "page" }}>
    <Icon name={icons.inbox}/>
    if @waiting is some(count) and count > 0 { "To check ({count})" } else { "To check" }
  </a>
  <a href="/team" aria-current={if is_in("team") { "page" }}>
    <Icon name={icons.chart_bar}/>
    "Team"
  </a>
  <a href="/requirements" aria-current={if is_in("requirements") { "page" }}>
    <Icon name={icons.target}/>
    "Requirements"
  </a>
  <a href="/people" aria-current={if is_in("people") { "page" }}>
    <Icon name={icons.users}/>
    "People"
  </a>
}

fn is_in(section: Str) -> Bool { (router.segments().first() else "") == section }

view AccountMenu(name: Str) {
  <menus.Menu class="ghost" aria-label="Account menu">
    view label() {
      <Avatar name={name}/>
      <span class="wide-only">{name}</span>
    }
    <menus.MenuLink href="/account">"Your account"</menus.MenuLink>
    <menus.MenuItem on.click={Server.sign_out("/")}>"Sign out"</menus.MenuItem>
  </menus.Menu>
}

// An input and its label. If what's typed is refused, Stet puts the reason after the label, inside
// the div.
pub view Field(label: Str, ...input) {<div><label>{label} <input .../></label></div>}

// Links to the same screen for the years on either side.
pub view YearPicker(year: Int) {
  <nav class="year-picker" aria-label="Year">
    if year > 2000 {
      <a class="button ghost icon" href="?year={year - 1}" aria-label="Previous year">
        <Icon name={icons.chevron_left}/>
      </a>
    }
    <strong>"{year}"</strong>
    <a class="button ghost icon" href="?year={year + 1}" aria-label="Next year">
      <Icon name={icons.chevron_right}/>
    </a>
  </nav>
}
