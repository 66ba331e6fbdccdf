// When an alarm is raised and ended. alarm_page.tests has how it's shown.
import server/scenarios { kill, start, wait }
import ./helpers { holder, new_site }
import ./main { play }
import ./passes
import ./state

with scenarios

test "an alarm outlasts a restart, and ends after an hour" {
  set_time_limit(2m)
  play(() => {
    site = new_site()
    (lena, ann) = (site.leader("Lena", [site.saw], 1), holder("Ann", site.saw))
    lena.end_pass(1)
    kill()
    wait(59m)
    start([])
    wait(55s)
    expect ann.ended_pass() == 1
    wait(10s)
    expect ann.ended_pass() is none
  })
}

test "nobody else can dismiss an alarm, and nor can a press that was meant for an earlier one" {
  play(() => {
    site = new_site()
    (lena, ann) = (site.leader("Lena", [site.saw], 1), holder("Ann", site.saw))
    lena.end_pass(1)
    ann.request(site.saw)
    expect ann.ended_pass() is none
    lena.end_pass(2)
    ann.client.send(Server.passes.dismiss_alarm(1))
    site.admin.send(Server.passes.dismiss_alarm(2))
    expect ann.ended_pass() == 2
    ann.client.send(Server.passes.dismiss_alarm(2))
    expect ann.ended_pass() is none
  })
}

test "a coordinator's switch raises an alarm, which their next one doesn't silence" {
  play(() => {
    (site, area_id) = (new_site(), state.first_area_id)
    _ = site.leader("Lena", [site.saw], 1)
    (ann, bo) = (holder("Ann", site.saw), holder("Bo", site.scaffold))
    site.admin.send(Server.passes.switch(1, site.scaffold, area_id))
    site.admin.send(Server.passes.switch(2, site.saw, area_id))
    expect ann.ended_pass() == 1 and bo.ended_pass() is none  // Bo was only waiting.
    site.admin.send(Server.passes.switch(3, site.saw, area_id))
    expect ann.ended_pass() == 1
    ann.switch(5, site.scaffold, area_id)
    expect ann.ended_pass() is none
  })
}
