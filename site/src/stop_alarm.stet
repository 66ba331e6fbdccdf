// Tells someone to put their tool down, whichever screen they have open.
import browser
import icons { Icon }
import ../../src/account { Me }
import ../../src/passes
import ./own_status { why_ended }

// Draw this above the screen. It then stays in view however far that's scrolled.
pub view StopAlarm(me: Me) {
  task buzz {
    loop {
      _ = browser.window.navigator.vibrate(600) catch _ { return }  // Not every device can.
      await sleep(3s)
    }
  }

  <p class="stop-alarm" role="alert">
    <Icon name={icons.octagon_alert}/>
    <strong>"Put your tool down"</strong>
    if me.ended_pass is some(number) {
      <span>{why_ended(me)}</span>
      <button on.click={await Server.passes.dismiss_alarm(number)}>"Dismiss"</button>
    } else {
      <a href="/">"See your pass"</a>
    }
  </p>
}
