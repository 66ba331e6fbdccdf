// Tells someone to put their tool down, whichever screen they have open.
import browser
import icons { Icon }
import router

// The last title wins, so draw this after the screen.
pub view StopAlarm() {
  task buzz {
    loop {
      _ = browser.window.navigator.vibrate(600) catch _ { return }  // Not every device can.
      await sleep(3s)
    }
  }

  <title>"Put your tool down"</title>

  // On the board, their pass says it.
  if not router.segments().is_empty() {
    <p class="stop-alarm" role="alert">
      <Icon name={icons.octagon_alert}/>
      <strong>"Put your tool down"</strong>
      <a href="/">"See your pass"</a>
    </p>
  }
}
