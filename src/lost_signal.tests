// A page that has lost touch with the server mustn't say that it's safe to work.
import test_server
import test_tabs { BrowserTab, css }
import server/scenarios { becomes_true, consistently, move_clock, wait }
import ./helpers { holder, lena_and_ann, new_site, volunteer }
import ./main { play }
import ./page_helpers { instruction, is_green, is_warned }

with scenarios

test "on a good line a pass is green, with no warning, and stays so" with test_tabs {
  play(() => {
    (_, _, ann) = lena_and_ann()
    tab = ann.client.open_tab("/")
    expect consistently(1m, () => { is_green(tab) and not is_warned(tab) })
  })
}

test "a phone that has lost its signal stops saying that it's safe to work" with test_tabs {
  set_time_limit(2m)
  play(() => {
    site = new_site()
    (lena, tab) = (site.leader("Lena", [site.saw], 1), holder("Ann", site.saw).client.open_tab("/"))
    expect is_green(tab) and not is_warned(tab)
    tab.set_network(:offline)
    lena.check_out()
    wait(15s)
    expect instruction(tab)[0] == "Check with a leader"
    expect not is_green(tab) and is_warned(tab)
    tab.click("Dismiss")
    expect instruction(tab)[0] == "Check with a leader"

    tab.set_network(:ok)
    expect becomes_true(15s, () => not is_warned(tab))
    expect becomes_true(10s, () => instruction(tab)[0] == "Put your tool down")
  })
}

test "going back to the board with no signal doesn't say that it's safe to work" with test_tabs {
  play(() => {
    site = new_site()
    (lena, tab) = (site.leader("Lena", [site.saw], 1), holder("Ann", site.saw).client.open_tab("/"))
    tab.click("Your account")
    tab.set_network(:offline)
    lena.check_out()
    wait(1m)
    tab.click("Dismiss")
    tab.back()
    expect instruction(tab)[0] == "Check with a leader"
  })
}

// On a weak signal, a small reply may get through where the board's doesn't.
type Outage = no_signal | no_replies | no_board
type Whereabouts = on_board | on_account | hidden

fn set_outage(tab: BrowserTab, outage: Outage) {
  match outage {
    :no_signal => tab.set_network(:offline)
    :no_replies => tab.set_network(:lost_reply(test_server.every_time), only: "/_calls/")
    :no_board => tab.set_network(:lost_reply(test_server.every_time), only: "board/current")
  }
}

test "no outage leaves a pass green for 15 seconds, wherever its holder is" with test_tabs {
  set_time_limit(5m)
  (outage, whereabouts) = (each(Outage.all), each(Whereabouts.all))
  play(() => {
    site = new_site()
    (lena, tab) = (site.leader("Lena", [site.saw], 1), holder("Ann", site.saw).client.open_tab("/"))
    if whereabouts is :on_account { tab.click("Your account") }
    if whereabouts is :hidden { tab.hide() }
    tab.set_network(:offline)
    lena.check_out()
    set_outage(tab, outage)
    wait(15s)
    if whereabouts is :on_account { tab.back() }
    if whereabouts is :hidden { tab.show() }
    for _ in 0..20 {
      if tab.is_visible("Dismiss") { tab.click("Dismiss") }
      expect tab.count(css(".ticket")) == 1 and not is_green(tab)
      wait(1s)
    }
  })
}

// ## A phone that sleeps

// Its timers stand still, and only its date moves on.
fn sleep_for(time: Duration) { move_clock(time) }

test "a phone that wakes with no signal doesn't say that it's safe to work" with test_tabs {
  play(() => {
    site = new_site()
    (_, tab) = (site.leader("Lena", [site.saw], 1), holder("Ann", site.saw).client.open_tab("/"))
    expect instruction(tab)[0] == "Work with Lena"
    tab.set_network(:offline)
    sleep_for(10m)
    wait(1s)
    expect consistently(20s, () => instruction(tab)[0] == "Check with a leader")

    tab.set_network(:ok)
    expect becomes_true(10s, () => instruction(tab)[0] == "Work with Lena")
  })
}

test "time asleep counts toward the 15 seconds, whatever gets through afterward" with test_tabs {
  set_time_limit(5m)
  (asleep, outage) = (each(6s, 14s, 10m), each(Outage.all))
  play(() => {
    site = new_site()
    (lena, tab) = (site.leader("Lena", [site.saw], 1), holder("Ann", site.saw).client.open_tab("/"))
    tab.set_network(:offline)
    lena.check_out()
    lena.confirm_tool_down(1)  // So Ann isn't covered, but has no alarm either.
    sleep_for(asleep)
    set_outage(tab, outage)
    wait(max(15s - asleep, 1s))
    expect consistently(20s, () => {
      if tab.is_visible("Dismiss") { tab.click("Dismiss") }
      tab.count(css(".ticket")) == 1 and not is_green(tab)
    })
  })
}

test "an answer from before the sleep doesn't count" with test_tabs {
  set_time_limit(3m)
  play(() => {
    // Any other screen makes the same call for its header, and only one reply can be held.
    tab = volunteer("Ann").client.open_tab("/wall")
    tab.set_network(:late_reply(1900ms), only: "account/me")
    wait(5s + 200ms * each(0..10))  // In one of these, it comes before the page sees the date.
    tab.set_network(:lost_reply(test_server.every_time), only: "/_calls/")
    sleep_for(10m)
    wait(1s)
    expect consistently(10s, () => is_warned(tab))
  })
}

test "a pass is soon green again if the phone wakes with a signal, or its clock is set back"
    with test_tabs {
  play(() => {
    site = new_site()
    (_, tab) = (site.leader("Lena", [site.saw], 1), holder("Ann", site.saw).client.open_tab("/"))
    move_clock(each(10m, -10m))
    wait(2s)
    expect consistently(40s, () => instruction(tab)[0] == "Work with Lena")
  })
}
