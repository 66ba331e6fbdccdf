// Tells someone to put their tool down, whichever screen they have open.
import browser
import icons { Icon }
import ../../src/passes

// The last title wins, so draw this after the screen.
pub view StopAlarm(ended_pass: Int?) {
  task buzz {
    loop {
      _ = browser.window.navigator.vibrate(600) catch _ { return }  // Not every device can.
      await sleep(3s)
    }
  }

  <title>"Put your tool down"</title>
  <p class="stop-alarm" role="alert">
    <Icon name={icons.octagon_alert}/>
    <strong>"Put your tool down"</strong>
    if ended_pass is some(number) {
      <span>"Your pass was ended."</span>
      <button on.click={await Server.passes.dismiss_alarm(number)}>"Dismiss"</button>
    } else {
      <a href="/">"See your pass"</a>
    }
  </p>
}
