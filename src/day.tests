import test_tabs { css }
import server/scenarios { kill, move_clock, start, wait }
import ./helpers { holder, new_site }
import ./main { play }

with scenarios

// Jumps ahead, and lets the server end whatever is then overdue.
fn skip(time: Duration) {
  move_clock(time)
  wait(3s)
}

test "closing the day names who is still working, and then clears the board" with test_tabs {
  play(() => {
    site = new_site()
    _ = (site.leader("Lena", [site.saw], 2), holder("Ann", site.saw), holder("Bo", site.scaffold))
    desk = site.admin.open_tab("/")
    desk.click("Close the day")
    expect desk.has_text(css("dialog"), "First see that tools are down for Ann.")

    _ = holder("Cy", site.saw)
    wait(2s)
    desk.click("Close it")
    expect desk.has_text(css("body"), "Someone has just started or stopped work.")
    wait(1s)
    desk.click("Close the day")
    expect desk.has_text(css("dialog"), "First see that tools are down for Ann and Cy.")
    desk.click("Close it")
    expect desk.texts(css(".totals dd")) == ["0", "0", "0", "0"]
  })
}

test "a forgotten check-in and a forgotten pass each end after 12 hours" {
  set_time_limit(2m)
  play(() => {
    site = new_site()
    _ = site.leader("Lena", [site.saw], 1)
    wait(1h)
    _ = holder("Ann", site.saw)
    wait(11h - 1m)
    expect site.line() == "Ann with Lena"
    wait(2m)
    expect site.line() == "Ann must stop"
    wait(1h)
    expect site.line() == ""
  })
}

test "someone who is still working after 12 hours stays on the board, and is told to stop" {
  play(() => {
    site = new_site()
    _ = holder("Ann", site.saw)
    skip(4h)
    (lena, _) = (site.leader("Lena", [site.saw], 1), holder("Bo", site.saw))
    skip(9h)
    expect site.line() == "Ann with Lena, Bo paused"
    lena.check_out()
    skip(59m)
    expect site.line() == "Ann must stop, Bo paused"
    skip(1m)
    expect site.line() == "Bo paused"
  })
}

test "yesterday's leaders cover nothing, even if the server was off overnight" {
  play(() => {
    site = new_site()
    _ = (site.leader("Lena", [site.saw], 2), holder("Ann", site.saw))
    kill()
    wait(24h)
    start([])
    _ = holder("Bo", site.saw)
    expect site.line() == "Bo paused"
  })
}
