// "Put your tool down" has to be where someone is looking. These scenes need a browser's layout.
import test_tabs { BrowserTab, css }
import server/scenarios { wait }
import ./account
import ./helpers { Site, Worker, lena_and_ann, new_site }
import ./leaders { Training }
import ./main { play }
import ./passes
import ./people
import ./state

with scenarios

const alarm = "Put your tool down"

// They make the board, and the coordinators' screens, longer than a phone's.
fn Site.add_leaders_who_are_away(self) {
  names: List<state.UserName> = ["Max", "Noor", "Omar", "Pat", "Quinn"]
  for name in names {
    id = @admin.send(Server.people.add_walk_in(name))
    @admin.send(Server.leaders.add(Training { tool_ids: [@saw] }, id))
  }
}

fn is_alarm_in_view(tab: BrowserTab, height: Int) -> Bool {
  tab.bounding_boxes(css("h2, strong", text: alarm))
    .any(box => box.y >= 0.0 and box.y + box.height <= F64(height))
}

fn scroll(tab: BrowserTab, pixels: F64) {
  tab.scroll_by(css("main"), 0.0, pixels)
  wait(1s)
}

test "someone at the foot of the board sees the alarm, until they answer it" with test_tabs {
  set_time_limit(2m)
  is_ended = each(false, true)
  play(() => {
    (site, lena, ann) = lena_and_ann()
    site.add_leaders_who_are_away()
    tab = ann.client.open_tab("/")
    tab.resize(390, 664)
    scroll(tab, 5000.0)
    expect tab.bounding_box(css(".ticket h2")).y < 0.0
    if is_ended { lena.client.send(Server.passes.end(1)) } else { lena.check_out() }
    wait(2s)
    expect is_alarm_in_view(tab, 664)

    tab.click(if is_ended { "Dismiss" } else { "My tool is down" })
    expect not tab.has_text(css("body"), alarm)
  })
}

// The places, in the page's order, of the controls that the alarm's bar now lies over.
fn controls_under_bar(tab: BrowserTab) -> List<Int> {
  if not tab.is_visible(css(".stop-alarm")) { return [] }
  bar = tab.bounding_box(css(".stop-alarm"))
  var covered = List<Int>()
  for place, box in tab.bounding_boxes(css(":is(a, button, input, select):not(.stop-alarm *)")) {
    if box.y < bar.y + bar.height and bar.y < box.y + box.height { covered.push(place) }
  }

  covered
}

// A coordinator has every screen, and on a phone their links are along the foot of it.
test "on any screen, scrolled anywhere, the alarm is in view and hides no control" with test_tabs {
  set_time_limit(10m)
  (width, height) = each((390, 664), (664, 390), (1280, 600))
  is_ended = each(false, true)
  play(() => {
    site = new_site()
    site.add_leaders_who_are_away()
    lena = site.leader("Lena", [site.saw], 1)
    Worker { client: site.admin, id: site.admin.send(Server.account.me()).id }.request(site.saw)
    tab = site.admin.open_tab("/")
    tab.resize(width, height)
    if is_ended { lena.client.send(Server.passes.end(1)) } else { lena.check_out() }
    wait(2s)
    for link in tab.texts(css("header nav a")) + ["Your account"] {
      tab.click(link)
      var out_of_reach = controls_under_bar(tab)
      for pixels in [150.0, 250.0, 5000.0, -5000.0] {
        scroll(tab, pixels)
        expect is_alarm_in_view(tab, height)
        covered = controls_under_bar(tab)
        out_of_reach.retain(place => covered.has(place))
      }

      expect out_of_reach == []
    }
  })
}
