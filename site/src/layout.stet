// What the screens share.
import avatar { Avatar }
import drafts
import icons { Icon }
import router
import widgets/dialog
import widgets/toasts
import ../../src/account
import ./sign_in { SignInAgain }

// Goes around every screen.
pub view Layout(children: view()) {
  <title>"Cabinet Quotes"</title>
  if Server.session_ended { <SignInAgain/> }

  // An invisible screen keeps its typing and its scroll position.
  <div class.signed-out={Server.session_ended}>children()</div>
  <dialog.ConfirmDialog/>
  <toasts.ToastList/>

  // The last title wins, and the screen's may be private.
  if Server.session_ended { <title>"Sign in again"</title> }
}

// Goes around the screens that need no account.
pub view Lobby(children: view()) in Layout { <main class="flow narrow">children()</main> }

// Goes around the screens that need an account.
pub view Shell(children: view()) in Layout {
  live me = await Server.account.me()

  // Shows what the rest of the shop has done meanwhile.
  task live { await Server.follow_changes() }

  <div class="shell side">
    <header class="screen-only">
      <a class="brand" href="/"><Icon name={icons.layout_dashboard}/>"Cabinet Quotes"</a>
      <nav>
        <NavLink href="/" icon={icons.hammer} label="Jobs"/>
        <NavLink href="/quotes" icon={icons.file_text} label="Quotes"/>
        <NavLink href="/templates" icon={icons.ruler} label="Templates"/>
        <NavLink href="/plywood" icon={icons.layers} label="Plywood"/>
        if @me.is_owner {
          <NavLink href="/people" icon={icons.users} label="People"/>
        }
      </nav>
      <div class="row account">
        <a href="/account" aria-label="Your account">
          <Avatar name={@me.name}/>
          <span class="wide-only">{@me.name}</span>
        </a>
        <button class="ghost icon" aria-label="Sign out" on.click={Server.sign_out("/")}>
          <Icon name={icons.log_out}/>
        </button>
      </div>
    </header>
    <main class="flow">
      <drafts.UnsavedDrafts/>
      children()
    </main>
  </div>
}

view NavLink(href: Href, icon: icons.Drawing, label: Str) {
  live section = router.segments().first() else ""
  live is_current = "{href}" == if @section == "jobs" { "/" } else { "/{@section}" }

  <a href={href} aria-current={if @is_current { "page" }}>
    <Icon name={icon}/>{label}
  </a>
}
