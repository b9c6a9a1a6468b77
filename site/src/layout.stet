// The frame around every screen.
import avatar { Avatar }
import drafts
import icons { Icon }
import router
import widgets/dialog
import widgets/menus
import widgets/toasts
import widgets/tooltips
import ../../src/account { Viewer }
import ../../src/queue
import ./sign_in { SignInAgain }

pub view Layout(children: view()) {
  live viewer = await Server.account.viewer()

  task live { await Server.follow_changes() }

  <title>"The Living Nature Calendar"</title>
  if Server.session_ended { <SignInAgain/> }

  // An invisible screen keeps its typing and its scroll position.
  <div class="shell" class.signed-out={Server.session_ended}>
    <header>
      <a class="brand" href="/"><Icon name={icons.sprout}/>"Living Nature Calendar"</a>
      <nav>
        <a href="/" aria-current={current_if("")}><Icon name={icons.sun}/>"This week"</a>
        <a href="/guide" aria-current={current_if("guide")}>
          <Icon name={icons.book_open}/>"Field guide"
        </a>
        if @viewer is not none {
          <a href="/sightings" aria-current={current_if("sightings")}>
            <Icon name={icons.binoculars}/>"Sightings"
          </a>
        }
        if @viewer?.is_editor == true { <ReviewLink/> }
      </nav>
      <div class="row">
        if @viewer is some(viewer) {
          <a class="button" href="/log" aria-label="Log a sighting">
            <Icon name={icons.plus}/><span class="if-room">"Log a sighting"</span>
          </a>
          <AccountMenu viewer={viewer}/>
        } else {
          <a class="button" href="/sign-in">"Sign in or join"</a>
        }
      </div>
    </header>
    <main class="flow">
      children()
      <div class="form-screen"><drafts.UnsavedDrafts/></div>
    </main>
  </div>
  <dialog.ConfirmDialog/>
  <toasts.ToastList/>
  <tooltips.Tooltips/>

  // The last title wins, and the screen's may be private.
  if Server.session_ended { <title>"Sign in again"</title> }
}

// For a screen that's just a form.
pub view FormLayout(children: view()) in Layout { <div class="stack form-screen">children()</div> }

fn current_if(section: Str) -> Literal? {
  if (router.segments().first() else "") == section { "page" } else { none }
}

view ReviewLink() {
  live waiting = Server.queue.count()

  <a href="/review" aria-current={current_if("review")}>
    <Icon name={icons.calendar_check}/>
    <span>
      "Review "
      if @waiting is some(count) and count > 0 { <span class="badge">{count}</span> }
    </span>
  </a>
}

view AccountMenu(viewer: Viewer) {
  <menus.Menu aria-label="Your menu" class="ghost">
    view label() {
      <Avatar name={viewer.name}/>
      <span class="if-room viewer-name">{viewer.name}</span>
    }
    <menus.MenuLink href="/account">"Your account"</menus.MenuLink>
    if viewer.is_editor { <menus.MenuLink href="/people">"People"</menus.MenuLink> }
    <menus.MenuItem on.click={Server.sign_out("/")}>"Sign out"</menus.MenuItem>
  </menus.Menu>
}

// An input and its label. If what's typed is refused, Stet puts the reason after the label, inside
// the div.
pub view Field(label: Str, ...input) {<div><label>{label} <input .../></label></div>}
