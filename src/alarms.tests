import calls
import test_tabs { css }
import server/scenarios { becomes_true, kill, start, wait }
import ./account
import ./day
import ./helpers { Worker, holder, lena_and_ann, new_site }
import ./main { play }
import ./passes
import ./state

with scenarios

fn ended_pass(worker: Worker) -> Int? { worker.client.send(Server.account.me()).ended_pass }

test "an alarm outlasts a restart, and ends after an hour" {
  set_time_limit(2m)
  play(() => {
    site = new_site()
    (lena, ann) = (site.leader("Lena", [site.saw], 1), holder("Ann", site.saw))
    lena.client.send(Server.passes.end(1))
    kill()
    wait(59m)
    start([])
    wait(55s)
    expect ended_pass(ann) == 1
    wait(10s)
    expect ended_pass(ann) is none
  })
}

test "nobody else can dismiss an alarm, and nor can a press that was meant for an earlier one" {
  play(() => {
    site = new_site()
    (lena, ann) = (site.leader("Lena", [site.saw], 1), holder("Ann", site.saw))
    lena.client.send(Server.passes.end(1))
    ann.request(site.saw)
    expect ended_pass(ann) is none
    lena.client.send(Server.passes.end(2))
    ann.client.send(Server.passes.dismiss_alarm(1))
    site.admin.send(Server.passes.dismiss_alarm(2))
    expect ended_pass(ann) == 2
    ann.client.send(Server.passes.dismiss_alarm(2))
    expect ended_pass(ann) is none
  })
}

test "a coordinator's switch raises an alarm, which their next one doesn't silence" {
  play(() => {
    (site, area_id) = (new_site(), state.first_area_id)
    _ = site.leader("Lena", [site.saw], 1)
    (ann, bo) = (holder("Ann", site.saw), holder("Bo", site.scaffold))
    site.admin.send(Server.passes.switch(1, site.scaffold, area_id))
    site.admin.send(Server.passes.switch(2, site.saw, area_id))
    expect ended_pass(ann) == 1 and ended_pass(bo) is none  // Bo was only waiting.
    site.admin.send(Server.passes.switch(3, site.saw, area_id))
    expect ended_pass(ann) == 1
    ann.switch(5, site.scaffold, area_id)
    expect ended_pass(ann) is none
  })
}

test "someone whose pass is ended for them is told, until they dismiss it" with test_tabs {
  set_time_limit(2m)
  play(() => {
    site = new_site()
    (_, ann, bo) =
      (site.leader("Lena", [site.saw], 1), holder("Ann", site.saw), holder("Bo", site.saw))
    tab = ann.client.open_tab("/account")
    for number in [2, 1] { site.admin.send(Server.passes.end(number)) }

    expect becomes_true(2s, () => tab.title() == "Put your tool down")
    tab.reload()
    expect tab.is_visible("Put your tool down") and tab.is_visible("Your pass was ended.")
    expect ended_pass(bo) is none and site.line() == ""

    tab.click("Dismiss")
    expect tab.title() == "Your account"
    tab.reload()
    expect not tab.is_visible("Put your tool down")
    ann.request(site.saw)
    ann.client.send(Server.passes.end(3))
    expect ended_pass(ann) is none
  })
}

test "closing the day turns a pass red, even on a board that Back brings up" with test_tabs {
  set_time_limit(2m)
  play(() => {
    site = new_site()
    (_, tab) = (site.leader("Lena", [site.saw], 1), holder("Ann", site.saw).client.open_tab("/"))
    tab.click("Your account")
    site.admin.send(Server.day.close(calls.Seen.of([1])))
    expect becomes_true(2s, () => tab.title() == "Put your tool down")
    tab.set_network(:offline)
    tab.back()
    for _ in 0..5 {
      expect tab.is_visible("Put your tool down") and tab.count(css(".ticket.go")) == 0
      wait(1s)
    }

    expect tab.texts(css(".stop-alarm")) == ["Put your tool down"]
    expect tab.texts(css(".ticket h2, .ticket.stop p"))
      == ["Put your tool down", "Your pass was ended."]

    tab.set_network(:ok)
    wait(5s)
    tab.click(css(".ticket button", text: "Dismiss"))
    expect tab.count(css(".ticket")) == 0 and tab.title() == "Site board"
  })
}

// ## An alarm beside other news

test "dismissing a switch's alarm doesn't hide a stop that came after it" with test_tabs {
  set_time_limit(2m)
  play(() => {
    (site, lena, ann) = lena_and_ann()
    site.admin.send(Server.passes.switch(1, site.scaffold, state.first_area_id))
    lena.check_out()
    tab = ann.client.open_tab("/")
    expect tab.texts(css(".ticket :is(h2, p)"))
      == ["Put your tool down", "A coordinator switched your pass.", "It's now for Scaffold."]

    tab.click(css(".ticket button", text: "Dismiss"))
    expect tab.texts(css(".ticket :is(h2, p)"))
      == ["Put your tool down", "No leader can watch you now. You keep your place in line."]
    expect tab.title() == "Put your tool down"
    expect tab.texts(css(".tools-down strong")) == ["Ann (you)"]

    tab.click("My tool is down")
    expect tab.texts(css(".ticket h2")) == ["Please wait"] and tab.title() == "Site board"
  })
}

test "a leader whose own pass was ended can check in, and keeps the alarm" with test_tabs {
  set_time_limit(2m)
  play(() => {
    (site, lena, _) = lena_and_ann()
    mo = site.leader("Mo", [site.saw], 2)
    mo.check_out()
    mo.request(site.saw)
    tab = mo.client.open_tab("/")
    expect tab.count(css(".ticket.go")) == 1 and tab.count(css(".shift")) == 0

    lena.client.send(Server.passes.end(2))
    wait(2s)
    expect tab.has_text(css(".ticket.stop"), "Your pass was ended.")
    expect tab.is_visible("You're checked out") and tab.is_visible("Request a pass")

    tab.click(css(".shift > button"))
    expect tab.is_visible("Watching 0 of 2") and not tab.is_visible("Request a pass")
    expect tab.has_text(css(".ticket.stop"), "Your pass was ended.")
    expect tab.title() == "Put your tool down"

    tab.click(css(".ticket.stop button"))
    expect tab.count(css(".ticket.stop")) == 0 and tab.title() == "Site board"
  })
}
