// "End pass" and "Return my pass", when a poor signal holds them up until after a switch.
import test_tabs { BrowserTab, css }
import server/scenarios { kill, start, wait }
import ./helpers { lena_and_ann }
import ./main { play }
import ./passes
import ./state

with scenarios

const refusal = "pass was switched and hasn't been ended."

fn end_anns_pass(tab: BrowserTab) {
  tab.click("End Ann's pass")
  tab.click("End pass")
}

fn let_press_arrive(tab: BrowserTab) {
  tab.set_network(:ok)
  wait(20s)
}

test "a leader is told if switches got to a pass before she could end it" with test_tabs {
  set_time_limit(2m)
  play(() => {
    (site, lena, ann) = lena_and_ann()
    tab = lena.client.open_tab("/")
    tab.set_network(:offline)
    end_anns_pass(tab)
    ann.switch(1, site.scaffold, state.first_area_id)
    ann.switch(2, site.saw, state.first_area_id)
    log = site.log()
    let_press_arrive(tab)
    expect tab.has_text(css("[role=alert]"), refusal)
    expect site.line() == "Ann with Lena" and site.work() == ["Saw at Main site #3"]
    expect site.log() == log and ann.ended_pass() is none

    end_anns_pass(tab)
    expect site.line() == "" and ann.ended_pass() == 3
  })
}

test "a holder is told if a switch got to a pass before she could return it" with test_tabs {
  set_time_limit(2m)
  play(() => {
    (site, _, ann) = lena_and_ann()
    tab = ann.client.open_tab("/")
    tab.set_network(:offline)
    tab.click("Return my pass")
    site.admin.send(Server.passes.switch(1, site.scaffold, state.first_area_id))
    let_press_arrive(tab)
    expect tab.has_text(css("body"), refusal)
    expect site.work() == ["Scaffold at Main site #2"]
    expect ann.ended_pass() == 1 and tab.title() == "Put your tool down"
  })
}

test "a late end is quiet once the switched pass has been returned" with test_tabs {
  set_time_limit(2m)
  has_asked_again = each(false, true)
  play(() => {
    (site, lena, ann) = lena_and_ann()
    tab = lena.client.open_tab("/")
    tab.set_network(:offline)
    end_anns_pass(tab)
    ann.switch(1, site.scaffold, state.first_area_id)
    ann.end_pass(2)
    if has_asked_again { ann.request(site.saw) }
    (log, work) = (site.log(), site.work())
    let_press_arrive(tab)
    expect tab.count(css("[role=alert]")) == 0 and ann.ended_pass() is none
    expect site.log() == log and site.work() == work
  })
}

test "a switch is remembered through a stop and a restart" {
  play(() => {
    (site, lena, ann) = lena_and_ann()
    ann.switch(1, site.scaffold, state.first_area_id)
    lena.check_out()
    kill()
    start([])
    expect lena.end_pass(1) fails e
      and e.message == "Ann's pass was switched and hasn't been ended. Check the board."
    expect site.line() == "Ann must stop"
  })
}
