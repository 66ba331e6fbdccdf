// Signal is poor on a building site, and a board that has fallen behind mustn't tell anyone that
// it's safe to work. So the page keeps asking the server, and no pass is green while it's behind.
import icons { Icon }
import notices
import ./news

// These keep rule 23 of NOTES.md, that a page stops trusting the server's word within 15 seconds.
// An answer only counts for 14 seconds from when it was asked for, and the page sees that they're
// up within half a second. That's enough by itself, even if the phone has slept.
const answer_lasts = 14s
const between_looks_at_clock = 500ms

// The page asks again 5 seconds after each try, and gives up on a try after 8. Their sum is under
// 14, so a quick answer lasts until the next try has succeeded or failed, and a dead line is
// usually noticed within 13 seconds.
const between_tries = 5s
const longest_try = 8s

// Stet's own notice can be dismissed while the line is still dead, so this doesn't rest on it
// alone. It starts true, since what the server draws stays as it is if the scripts never come.
var is_out_of_touch = true

var last_heard: Moment? = none

pub live is_loading = @last_heard is none

pub live is_behind = @is_out_of_touch
  or notices.all.any(notice => notice.kind is :out_of_date | :saved_but_out_of_date)

// This draws nothing. Every screen that shows a pass needs it, since it does all the asking.
pub view KeepInTouch() {
  // Following changes takes 40 seconds to notice a dead line, and rests while the tab is hidden.
  task keep_asking {
    restart on @is_out_of_touch

    if not @is_out_of_touch { await sleep(between_tries) }
    loop {
      Server.refresh()
      @is_out_of_touch = not await race(
        () => await server_answers(),
        () => {
          await sleep(longest_try)
          false
        },
      )
      await sleep(between_tries)
    }
  }

  // Timers stand still while a phone sleeps, so only the date shows how old an answer is.
  task watch_clock {
    loop {
      await sleep(between_looks_at_clock)
      if @last_heard is some(heard) and not is_recent(heard) { @is_out_of_touch = true }
    }
  }
}

// An answer is dated from when it was asked for, since the phone may have slept in between.
fn server_answers() -> Bool {
  asked = Clock.now()
  await news.ask_about_me() catch _ { return false }
  @last_heard = asked
  is_recent(asked)
}

// If the clock has been set back, there's no telling.
fn is_recent(moment: Moment) -> Bool { 0s <= Clock.now() - moment < answer_lasts }

pub view OutOfDateWarning() {
  if @is_behind {
    <p class="alert danger connection-warning" class.loading={@is_loading} role="alert">
      <Icon name={icons.wifi_off}/>
      "This page may be out of date. Ask a leader before you use a tool."
    </p>
  }
}
