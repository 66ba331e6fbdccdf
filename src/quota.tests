import test_tabs { css }
import server/scenarios
import ./helpers { Site, new_site, volunteer }
import ./main { play }
import ./passes
import ./site_log

with scenarios

fn log_size(site: Site) -> Int {
  site.admin.send(Server.site_log.for_day(Clock.now() - 1h, Clock.now() + 1h)).size
}

test "a volunteer can't request and return passes without end" with test_tabs {
  set_time_limit(2m)
  play(() => {
    (site, eve) = (new_site(), volunteer("Eve"))
    for number in 1..=200 {
      eve.request(site.saw)
      eve.client.send(Server.passes.end(number))
    }

    tab = eve.client.open_tab("/")
    tab.click(css(".tool-picker strong", text: "Saw"))
    expect log_size(site) == 400
    expect tab.has_text(css("body"), "You've made too many changes today. Ask a coordinator.")

    _ = site.admin.send(Server.passes.request(eve.id, site.saw))
    expect site.line() == "Eve paused"
  })
}
