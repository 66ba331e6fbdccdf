// Signal is poor on a building site, and a board that has fallen behind mustn't tell anyone that
// it's safe to work.
import icons { Icon }
import notices
import ../../src/account

// Stet's own notice can be dismissed while the line is still dead, so this doesn't rest on it
// alone.
var is_cut_off = false

pub live is_behind =
  @is_cut_off or notices.all.any(notice => notice.kind is :out_of_date | :saved_but_out_of_date)

pub view ConnectionWarning() {
  // Following changes takes 40 seconds to notice a dead line, and rests while the tab is hidden.
  task keep_asking {
    loop {
      await sleep(5s)
      Server.refresh()
      @is_cut_off = not await race(
        () => await server_answers(),
        () => {
          await sleep(8s)
          false
        },
      )
    }
  }

  if @is_behind {
    <p class="alert danger connection-warning" role="alert">
      <Icon name={icons.wifi_off}/>
      "This page may be out of date. Ask a leader before you use a tool."
    </p>
  }
}

fn server_answers() -> Bool {
  _ = await Server.account.me() catch _ { return false }
  true
}
