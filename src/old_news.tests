// A slow reply can arrive after a live change that has overtaken it.
import calls
import test_tabs { BrowserTab, css }
import server/scenarios { becomes_true, kill, start, wait }
import ./closures
import ./day
import ./helpers { lena_and_ann }
import ./main { play }
import ./page_helpers { is_green, tools_down }
import ./passes
import ./state

with scenarios

const alarm = "Put your tool down"

// A page refreshes every 5 seconds. Only one reply can be held, and for less than the 2 seconds
// after which the page asks again.
fn begin_slow_refresh(tabs: [BrowserTab], query: Str) {
  wait(4s)
  for tab in tabs { tab.set_network(:late_reply(1900ms), only: query) }

  wait(1200ms)
}

// A stale screen may only last a moment, and `consistently` would miss that.
fn expect_throughout(time: Duration, is_right: fn() -> Bool) {
  for _ in 0..time.ms() / 100 {
    expect is_right()
    wait(100ms)
  }
}

test "a slow reply doesn't undo a stop, which a check-in ends even after a restart" with test_tabs {
  set_time_limit(3m)
  query = each("board/current", "account/me")
  play(() => {
    (site, lena, ann) = lena_and_ann()
    (tab, wall) = (ann.client.open_tab("/"), site.admin.open_tab("/wall"))
    begin_slow_refresh([tab, wall], query)
    lena.check_out()
    expect becomes_true(300ms, () => tab.title() == alarm and tools_down(wall) == ["Ann"])
    expect_throughout(20s, () => {
      not is_green(tab) and tab.title() == alarm and tools_down(wall) == ["Ann"]
    })

    kill()
    start([])
    lena.check_in()
    expect becomes_true(15s, () => is_green(tab) and tools_down(wall).is_empty())
    expect tab.title() == "Site board"
  })
}

test "a slow reply doesn't bring back a pass that was ended" with test_tabs {
  set_time_limit(3m)
  query = each("board/current", "account/me")
  play(() => {
    (site, lena, ann) = lena_and_ann()
    (tab, wall) = (ann.client.open_tab("/"), site.admin.open_tab("/wall"))
    begin_slow_refresh([tab, wall], query)
    lena.end_pass(1)
    expect becomes_true(300ms, () => tab.title() == alarm and not wall.has_text(css("main"), "#1"))
    expect_throughout(20s, () => {
      tab.title() == alarm and [tab, wall].all(it => not it.has_text(css("main"), "#1"))
    })
  })
}

// ## Any stop, and any reply

type Stop = check_out | closed_area | ended_pass | switched_pass | closed_day

// After the slow reply, the reader may also leave the screen, or lose the signal.
type Sequel = nothing_more | leave_and_return | no_signal

// Each way in which a screen can say that Ann mustn't go on with her saw.
fn signs_of_stop(tab: BrowserTab) -> Set<Text> {
  signs = [
    ("the title", tab.title() == alarm),
    ("the words", tab.has_text(css("main"), alarm)),
    ("no green", not is_green(tab)),
    ("listed", not tools_down(tab).is_empty()),
    ("out of the crew", tab.count(css(".crew li, .wall-row li"), showing: "#1") == 0),
  ]

  Set.of(signs.filter(sign => sign.1).map(sign => Text(sign.0)))
}

test "no screen takes back any sign of a stop while the site stays as it is" with test_tabs {
  set_time_limit(10m)
  (stop, query) = (each(Stop.all), each("board/current", "account/me"))
  sequel = each(Sequel.all)
  play(() => {
    (site, lena, ann) = lena_and_ann()
    tabs = [ann.client.open_tab("/"), site.admin.open_tab("/wall")]
    begin_slow_refresh(tabs, query)
    match stop {
      :check_out => lena.check_out()
      :closed_area => lena.client.send(Server.closures.close(state.first_area_id))
      :ended_pass => lena.end_pass(1)
      :switched_pass => site.admin.send(Server.passes.switch(1, site.scaffold, state.first_area_id))
      :closed_day => site.admin.send(Server.day.close(calls.Seen.of([1])))
    }

    var shown = [Set<Text>(), Set<Text>()]
    for tenths in 0..30 {
      if tenths == 17 and sequel is :no_signal {
        for tab in tabs { tab.set_network(:offline) }
      }

      if tenths == 17 and sequel is :leave_and_return {
        tabs[0].click("Your account")
        tabs[0].back()
      }

      for at, tab in tabs {
        signs = signs_of_stop(tab)
        for sign in shown[at] { expect signs.has(sign) }
        shown[at] = signs
      }

      wait(100ms)
    }

    expect shown[0].has("the title") and shown.all(signs => signs.has("out of the crew"))
  })
}
