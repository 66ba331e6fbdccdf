// How a page tells its reader to put their tool down. alarms.tests has when an alarm is raised.
import calls
import test_tabs { BrowserTab, css }
import server/scenarios { becomes_true, wait }
import ./day
import ./helpers { Site, as_worker, holder, lena_and_ann, new_site }
import ./leaders { Training }
import ./main { play }
import ./page_helpers { instruction, is_green, tools_down }
import ./passes
import ./people
import ./state

with scenarios

const alarm = "Put your tool down"

test "a hidden tab hears that its holder must stop" with test_tabs {
  set_time_limit(2m)
  play(() => {
    site = new_site()
    (lena, tab) = (site.leader("Lena", [site.saw], 1), holder("Ann", site.saw).client.open_tab("/"))
    tab.hide()
    wait(1m)
    lena.check_out()
    expect becomes_true(6s, () => tab.title() == "Put your tool down")
  })
}

test "someone who is on their account's screen hears that they must stop" with test_tabs {
  set_time_limit(2m)
  play(() => {
    site = new_site()
    lena = site.leader("Lena", [site.saw], 1)
    tab = holder("Ann", site.saw).client.open_tab("/account")
    lena.check_out()
    expect becomes_true(2s, () => tab.title() == "Put your tool down")
    tab.click("See your pass")
    tab.click("My tool is down")
    expect tab.title() == "Site board" and not tab.has_text(css("body"), "Put your tool down")
  })
}

// A coordinator has every link, so a screen that's added later is tried too.
test "every screen in the header tells its reader to stop" with test_tabs {
  set_time_limit(3m)
  play(() => {
    site = new_site()
    lena = site.leader("Lena", [site.saw], 1)
    as_worker(site.admin).request(site.saw)
    tab = site.admin.open_tab("/")
    for link in tab.texts(css("header nav a")) + ["Your account"] {
      tab.click(link)
      lena.check_out()
      expect becomes_true(2s, () => tab.title() == "Put your tool down")
      expect tab.has_text(css("main"), "Put your tool down")
      lena.check_in()
      expect becomes_true(2s, () => not tab.has_text(css("main"), "Put your tool down"))
      wait(1s)
    }
  })
}

test "someone whose pass is ended for them is told, until they dismiss it" with test_tabs {
  set_time_limit(2m)
  play(() => {
    site = new_site()
    (_, ann, bo) =
      (site.leader("Lena", [site.saw], 1), holder("Ann", site.saw), holder("Bo", site.saw))
    tab = ann.client.open_tab("/account")
    for number in [2, 1] { site.end_pass(number) }

    expect becomes_true(2s, () => tab.title() == "Put your tool down")
    tab.reload()
    expect tab.is_visible("Put your tool down") and tab.is_visible("Your pass was ended.")
    expect bo.ended_pass() is none and site.line() == ""

    tab.click("Dismiss")
    expect tab.title() == "Your account"
    tab.reload()
    expect not tab.is_visible("Put your tool down")
    ann.request(site.saw)
    ann.end_pass(3)
    expect ann.ended_pass() is none
  })
}

test "closing the day turns a pass red, even on a board that Back brings up" with test_tabs {
  set_time_limit(2m)
  play(() => {
    site = new_site()
    (_, tab) = (site.leader("Lena", [site.saw], 1), holder("Ann", site.saw).client.open_tab("/"))
    tab.click("Your account")
    site.admin.send(Server.day.close(calls.Seen.of([1])))
    expect becomes_true(2s, () => tab.title() == "Put your tool down")
    tab.set_network(:offline)
    tab.back()
    for _ in 0..5 {
      expect tab.is_visible("Put your tool down") and not is_green(tab)
      wait(1s)
    }

    expect tab.texts(css(".stop-alarm")) == ["Put your tool down"]
    expect tab.texts(css(".ticket h2, .ticket.stop p"))
      == ["Put your tool down", "Your pass was ended."]

    tab.set_network(:ok)
    wait(5s)
    tab.click(css(".ticket button", text: "Dismiss"))
    expect tab.count(css(".ticket")) == 0 and tab.title() == "Site board"
  })
}

// ## An alarm beside other news

test "dismissing a switch's alarm doesn't hide a stop that came after it" with test_tabs {
  set_time_limit(2m)
  play(() => {
    (site, lena, ann) = lena_and_ann()
    site.admin.send(Server.passes.switch(1, site.scaffold, state.first_area_id))
    lena.check_out()
    tab = ann.client.open_tab("/")
    expect instruction(tab)
      == ["Put your tool down", "A coordinator switched your pass.", "It's now for Scaffold."]

    tab.click(css(".ticket button", text: "Dismiss"))
    expect instruction(tab)
      == ["Put your tool down", "No leader can watch you now. You keep your place in line."]
    expect tab.title() == "Put your tool down"
    expect tools_down(tab) == ["Ann (you)"]

    tab.click("My tool is down")
    expect tab.texts(css(".ticket h2")) == ["Please wait"] and tab.title() == "Site board"
  })
}

test "a leader whose own pass was ended can check in, and keeps the alarm" with test_tabs {
  set_time_limit(2m)
  play(() => {
    (site, lena, _) = lena_and_ann()
    mo = site.leader("Mo", [site.saw], 2)
    mo.check_out()
    mo.request(site.saw)
    tab = mo.client.open_tab("/")
    expect is_green(tab) and tab.count(css(".shift")) == 0

    lena.end_pass(2)
    wait(2s)
    expect tab.has_text(css(".ticket.stop"), "Your pass was ended.")
    expect tab.is_visible("You're checked out") and tab.is_visible("Request a pass")

    tab.click(css(".shift > button"))
    expect tab.is_visible("Watching 0 of 2") and not tab.is_visible("Request a pass")
    expect tab.has_text(css(".ticket.stop"), "Your pass was ended.")
    expect tab.title() == "Put your tool down"

    tab.click(css(".ticket.stop button"))
    expect tab.count(css(".ticket.stop")) == 0 and tab.title() == "Site board"
  })
}

// ## Where someone is looking
// These scenes need a browser's layout.

// They make the board, and the coordinators' screens, longer than a phone's.
fn Site.add_leaders_who_are_away(self) {
  names: List<state.UserName> = ["Max", "Noor", "Omar", "Pat", "Quinn"]
  for name in names {
    id = @admin.send(Server.people.add_walk_in(name))
    @admin.send(Server.leaders.add(Training { tool_ids: [@saw] }, id))
  }
}

fn is_alarm_in_view(tab: BrowserTab, height: Int) -> Bool {
  tab.bounding_boxes(css("h2, strong", text: alarm))
    .any(box => box.y >= 0.0 and box.y + box.height <= F64(height))
}

fn scroll(tab: BrowserTab, pixels: F64) {
  tab.scroll_by(css("main"), 0.0, pixels)
  wait(1s)
}

test "someone at the foot of the board sees the alarm, until they answer it" with test_tabs {
  set_time_limit(2m)
  is_ended = each(false, true)
  play(() => {
    (site, lena, ann) = lena_and_ann()
    site.add_leaders_who_are_away()
    tab = ann.client.open_tab("/")
    tab.resize(390, 664)
    scroll(tab, 5000.0)
    expect tab.bounding_box(css(".ticket h2")).y < 0.0
    if is_ended { lena.end_pass(1) } else { lena.check_out() }
    wait(2s)
    expect is_alarm_in_view(tab, 664)

    tab.click(if is_ended { "Dismiss" } else { "My tool is down" })
    expect not tab.has_text(css("body"), alarm)
  })
}

// The places, in the page's order, of the controls that the alarm's bar now lies over.
fn controls_under_bar(tab: BrowserTab) -> List<Int> {
  if not tab.is_visible(css(".stop-alarm")) { return [] }
  bar = tab.bounding_box(css(".stop-alarm"))
  var covered = List<Int>()
  for place, box in tab.bounding_boxes(css(":is(a, button, input, select):not(.stop-alarm *)")) {
    if box.y < bar.y + bar.height and bar.y < box.y + box.height { covered.push(place) }
  }

  covered
}

// A coordinator has every screen, and on a phone their links are along the foot of it.
test "on any screen, scrolled anywhere, the alarm is in view and hides no control" with test_tabs {
  set_time_limit(10m)
  (width, height) = each((390, 664), (664, 390), (1280, 600))
  is_ended = each(false, true)
  play(() => {
    site = new_site()
    site.add_leaders_who_are_away()
    lena = site.leader("Lena", [site.saw], 1)
    as_worker(site.admin).request(site.saw)
    tab = site.admin.open_tab("/")
    tab.resize(width, height)
    if is_ended { lena.end_pass(1) } else { lena.check_out() }
    wait(2s)
    for link in tab.texts(css("header nav a")) + ["Your account"] {
      tab.click(link)
      var out_of_reach = controls_under_bar(tab)
      for pixels in [150.0, 250.0, 5000.0, -5000.0] {
        scroll(tab, pixels)
        expect is_alarm_in_view(tab, height)
        covered = controls_under_bar(tab)
        out_of_reach.retain(place => covered.has(place))
      }

      expect out_of_reach == []
    }
  })
}
