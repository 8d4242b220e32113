// What the screens share.
import avatar { Avatar }
import drafts
import icons { Icon }
import router
import widgets/dialog
import widgets/toasts
import ../../src/account
import ../../src/requests
import ./sign_in { SignInAgain }

// Goes around every screen.
pub view Layout(children: view()) {
  <title>"Discount Desk"</title>
  if Server.session_ended { <SignInAgain/> }

  // An invisible screen keeps its typing and its scroll position.
  <div class.signed-out={Server.session_ended}>children()</div>

  // The last title wins, and the screen's may be private.
  if Server.session_ended { <title>"Sign in again"</title> }
}

// Goes around the screens that a visitor can reach.
pub view Lobby(children: view()) in Layout {
  <main class="lobby"><Masthead/> children()</main>
}

pub view Masthead() {
  <div class="masthead">
    <Icon name={icons.badge_percent}/>
    <strong>"Discount Desk"</strong>
    <p class="muted">"One true discount, and room to bargain."</p>
  </div>
}

// Goes around the screens that need an account.
pub view Shell(children: view()) in Layout {
  live name = await Server.account.my_name()
  live is_manager = await Server.account.is_manager()
  live waiting = await Server.requests.count()
  live section = router.segments().first() else "quotes"

  task live { await Server.follow_changes() }

  <div class="shell">
    <header>
      <a class="brand" href="/"><Icon name={icons.badge_percent}/>"Discount Desk"</a>
      <nav>
        <a href="/" aria-current={if @section == "quotes" { "page" }}>
          <Icon name={icons.file_text}/>"Quotes"
        </a>
        if @is_manager {
          <a href="/requests" aria-current={if @section == "requests" { "page" }}>
            <Icon name={icons.signature}/>"Requests"
            if @waiting > 0 { <span class="badge">"{@waiting}"</span> }
          </a>
        }
        <a href="/prices" aria-current={if @section == "prices" { "page" }}>
          <Icon name={icons.tags}/>"Price list"
        </a>
        if @is_manager {
          <a href="/people" aria-current={if @section == "people" { "page" }}>
            <Icon name={icons.users}/>"People"
          </a>
        }
      </nav>
      <div class="row">
        <a class="row account" href="/account" aria-label="Your account">
          <Avatar name={@name}/><span class="wide-only">{@name}</span>
        </a>
        <button class="ghost small" on.click={Server.sign_out("/")}>"Sign out"</button>
      </div>
    </header>
    <main class="flow">children() <drafts.UnsavedDrafts/></main>
  </div>
  <dialog.ConfirmDialog/>
  <toasts.ToastList/>
}
