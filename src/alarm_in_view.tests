// "Put your tool down" has to be where someone is looking. These scenes need a browser's layout.
import test_tabs { BrowserTab, css }
import server/scenarios { wait }
import ./helpers { Site, lena_and_ann }
import ./leaders { Training }
import ./main { play }
import ./passes
import ./people
import ./state

with scenarios

const alarm = "Put your tool down"

// They make the board, and the coordinators' screens, longer than a phone's.
fn Site.add_leaders_who_are_away(self) {
  names: List<state.UserName> = ["Max", "Noor", "Omar", "Pat", "Quinn"]
  for name in names {
    id = @admin.send(Server.people.add_walk_in(name))
    @admin.send(Server.leaders.add(Training { tool_ids: [@saw] }, id))
  }
}

fn is_alarm_in_view(tab: BrowserTab, height: Int) -> Bool {
  tab.bounding_boxes(css("h2, strong", text: alarm))
    .any(box => box.y >= 0.0 and box.y + box.height <= F64(height))
}

fn scroll(tab: BrowserTab, pixels: F64) {
  tab.scroll_by(css("main"), 0.0, pixels)
  wait(1s)
}

test "someone at the foot of the board sees the alarm, until they answer it" with test_tabs {
  set_time_limit(2m)
  is_ended = each(false, true)
  play(() => {
    (site, lena, ann) = lena_and_ann()
    site.add_leaders_who_are_away()
    tab = ann.client.open_tab("/")
    tab.resize(390, 664)
    scroll(tab, 5000.0)
    expect tab.bounding_box(css(".ticket h2")).y < 0.0
    if is_ended { lena.client.send(Server.passes.end(1)) } else { lena.check_out() }
    wait(2s)
    expect is_alarm_in_view(tab, 664)

    tab.click(if is_ended { "Dismiss" } else { "My tool is down" })
    expect not tab.has_text(css("body"), alarm)
  })
}
