// Signal is poor on a building site, and a board that has fallen behind mustn't tell anyone that
// it's safe to work.
import icons { Icon }
import notices
import ./news

// Stet's own notice can be dismissed while the line is still dead, so this doesn't rest on it
// alone. It starts true, since what the server draws stays as it is if the scripts never come.
var is_cut_off = true

var last_heard: Moment? = none

pub live is_loading = @last_heard is none

pub live is_behind =
  @is_cut_off or notices.all.any(notice => notice.kind is :out_of_date | :saved_but_out_of_date)

pub view ConnectionWarning() {
  // Following changes takes 40 seconds to notice a dead line, and rests while the tab is hidden.
  task keep_asking {
    restart on @is_cut_off

    if not @is_cut_off { await sleep(5s) }
    loop {
      Server.refresh()
      @is_cut_off = not await race(
        () => await server_answers(),
        () => {
          await sleep(8s)
          false
        },
      )
      await sleep(5s)
    }
  }

  // Timers stand still while a phone sleeps, so only the date shows how old an answer is.
  task watch_clock {
    loop {
      await sleep(500ms)
      if @last_heard is some(heard) and not is_recent(heard) { @is_cut_off = true }
    }
  }

  if @is_behind {
    <p class="alert danger connection-warning" class.loading={@is_loading} role="alert">
      <Icon name={icons.wifi_off}/>
      "This page may be out of date. Ask a leader before you use a tool."
    </p>
  }
}

// An answer is dated from when it was asked for, since the phone may have slept in between.
fn server_answers() -> Bool {
  asked = Clock.now()
  await news.ask_about_me() catch _ { return false }
  @last_heard = asked
  is_recent(asked)
}

// If the clock has been set back, there's no telling.
fn is_recent(moment: Moment) -> Bool { 0s <= Clock.now() - moment < 14s }
