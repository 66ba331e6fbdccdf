// What the screens share.
import avatar { Avatar }
import icons { Icon }
import router
import widgets/dialog
import widgets/toasts
import widgets/tooltips
import ../../src/account { Me }
import ./confirming { watch_for_leavers }
import ./connection { KeepInTouch, OutOfDateWarning }
import ./news
import ./own_status
import ./sign_in { SignInAgain }
import ./stop_alarm { StopAlarm }

// Goes around every screen.
pub view Layout(children: view()) {
  <title>"Tool Passes"</title>
  if Server.session_ended { <SignInAgain/> }

  // An invisible screen keeps its typing and its scroll position.
  <div class.signed-out={Server.session_ended}>children()</div>

  // The last title wins, and the screen's may be private.
  if Server.session_ended { <title>"Sign in again"</title> }
}

// Goes around the screens that need no account.
pub view VisitorLayout(children: view()) in Layout { <Doorway>children()</Doorway> }

// The error page draws this itself, since it only gets the layouts of the screen that it replaces.
pub view Doorway(children: view()) {
  <main class="flow narrow doorway">
    <hgroup>
      <p class="wordmark"><Icon name={icons.hard_hat}/>"Tool Passes"</p>
      <p>"Ask for a tool, and see who's watching out for you."</p>
    </hgroup>
    children()
  </main>
}

// Goes around the screens of someone who is signed in.
pub view Shell(children: view()) in Layout {
  live sent_me = await Server.account.me()
  live my_news = news.follow_me(@sent_me)

  task live { await Server.follow_changes() }

  <KeepInTouch/>
  <Frame me={@my_news.newest}>children()</Frame>
}

view Frame(me: Me, children: view()) {
  live has_alarm = own_status.alarm(me).is_on()

  // When the viewer's own name leaves Tools down, the alarm goes first, and that moves the list.
  live own_stop: List<Int> = if me.must_stop and me.pass_number is some(it) { [it] } else { [] }
  live _leavers = watch_for_leavers(@own_stop)

  <div class="shell">
    <header>
      <a class="brand wordmark" href="/"><Icon name={icons.hard_hat}/>"Tool Passes"</a>
      if me.is_coordinator { <CoordinatorLinks/> }
      <div class="row end">
        <a class="account-link" href="/account" aria-label="Your account">
          <Avatar name={me.name}/>
          <span class="wide-only">{me.name}</span>
        </a>
        <button class="ghost small" on.click={Server.sign_out("/")}>"Sign out"</button>
      </div>
    </header>
    <main class="flow">
      if @has_alarm { <StopAlarm me={me}/> }
      <OutOfDateWarning/>
      children()

      // The last title wins, so this comes after the screen's.
      if @has_alarm { <title>"Put your tool down"</title> }
    </main>
  </div>
  <dialog.ConfirmDialog/>
  <toasts.ToastList/>
  <tooltips.Tooltips/>
}

view CoordinatorLinks() {
  live screen = router.segments().join("/")

  <nav>
    <a href="/" aria-current={if @screen == "" { "page" }}>
      <Icon name={icons.layout_grid}/>"Board"
    </a>
    <a href="/leaders" aria-current={if @screen == "leaders" { "page" }}>
      <Icon name={icons.hard_hat}/>"Leaders"
    </a>
    <a href="/tools" aria-current={if @screen == "tools" { "page" }}>
      <Icon name={icons.drill}/>"Tools"
    </a>
    <a href="/areas" aria-current={if @screen == "areas" { "page" }}>
      <Icon name={icons.map_pin}/>"Areas"
    </a>
    <a href="/people" aria-current={if @screen == "people" { "page" }}>
      <Icon name={icons.users}/>"People"
    </a>
    <a href="/log" aria-current={if @screen == "log" { "page" }}>
      <Icon name={icons.scroll_text}/>"Log"
    </a>
  </nav>
}

// An input and its label. If what's typed is refused, Stet puts the reason after the label, inside
// the div.
pub view Field(label: Str, ...input) {<div><label>{label} <input .../></label></div>}
