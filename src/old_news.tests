// A slow reply can arrive after a live change that has overtaken it.
import test_tabs { BrowserTab, css }
import server/scenarios { becomes_true, kill, start, wait }
import ./helpers { lena_and_ann }
import ./main { play }
import ./passes

with scenarios

const alarm = "Put your tool down"

fn is_green(tab: BrowserTab) -> Bool { tab.count(css(".ticket.go")) > 0 }
fn tools_down(tab: BrowserTab) -> List<Text> { tab.texts(css(".tools-down strong")) }

// A page refreshes every 5 seconds. Only one reply can be held, and for less than the 2 seconds
// after which the page asks again.
fn begin_slow_refresh(tabs: [BrowserTab], query: Str) {
  wait(4s)
  for tab in tabs { tab.set_network(:late_reply(1900ms), only: query) }

  wait(1200ms)
}

// A stale screen may only last a moment, and `consistently` would miss that.
fn expect_throughout(time: Duration, is_right: fn() -> Bool) {
  for _ in 0..time.ms() / 100 {
    expect is_right()
    wait(100ms)
  }
}

test "a slow reply doesn't undo a stop, which a check-in ends even after a restart" with test_tabs {
  set_time_limit(3m)
  query = each("board/current", "account/me")
  play(() => {
    (site, lena, ann) = lena_and_ann()
    (tab, wall) = (ann.client.open_tab("/"), site.admin.open_tab("/wall"))
    begin_slow_refresh([tab, wall], query)
    lena.check_out()
    expect becomes_true(300ms, () => tab.title() == alarm and tools_down(wall) == ["Ann"])
    expect_throughout(20s, () => {
      not is_green(tab) and tab.title() == alarm and tools_down(wall) == ["Ann"]
    })

    kill()
    start([])
    lena.check_in()
    expect becomes_true(15s, () => is_green(tab) and tools_down(wall).is_empty())
    expect tab.title() == "Site board"
  })
}

test "a slow reply doesn't bring back a pass that was ended" with test_tabs {
  set_time_limit(3m)
  query = each("board/current", "account/me")
  play(() => {
    (site, lena, ann) = lena_and_ann()
    (tab, wall) = (ann.client.open_tab("/"), site.admin.open_tab("/wall"))
    begin_slow_refresh([tab, wall], query)
    lena.client.send(Server.passes.end(1))
    expect becomes_true(300ms, () => tab.title() == alarm and not wall.has_text(css("main"), "#1"))
    expect_throughout(20s, () => {
      tab.title() == alarm and [tab, wall].all(it => not it.has_text(css("main"), "#1"))
    })
  })
}
