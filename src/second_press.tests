// When a name leaves Tools down, another's button may take its place under the finger.
import test_tabs { BrowserTab, css }
import server/scenarios { wait }
import ./helpers { Site, Worker, as_worker, holder, lena_and_ann, new_site }
import ./main { play }
import ./page_helpers { tools_down }

with scenarios

const not_counted = "That press didn't count"

// Wherever the pointer was left.
fn press(tab: BrowserTab) {
  tab.pointer_down()
  tab.pointer_up()
}

test "a second press in the same spot doesn't confirm the next person" with test_tabs {
  set_time_limit(2m)
  play(() => {
    (site, lena, _) = lena_and_ann()
    bo = holder("Bo", site.saw)
    lena.check_out()
    tab = lena.client.open_tab("/")
    tab.resize(390, 664)
    tab.hover("Ann's tool is down")
    press(tab)
    wait(600ms)
    press(tab)
    expect site.line() == "Ann paused, Bo must stop"
    expect tools_down(tab) == ["Bo"]
    expect tab.has_text(css(".tools-down li"), not_counted)
    expect bo.me().must_stop
    expect not site.log().any(line => line.starts_with("Bo / Tool down"))

    wait(3s)
    tab.click("Bo's tool is down")
    expect site.line() == "Ann paused, Bo paused"
  })
}

// ## Any name, however it leaves

type Leaving = by_own_press | by_holders_word | by_ending

const names: List<Text> = ["Ann", "Bo", "Cy", "Di"]

fn button_of(name: Str) -> Text { "{name}'s tool is down" }

// Returns Lena's tab, and the four people whom her check-out has stopped.
fn four_under_tools_down(site: Site, width: Int) -> (BrowserTab, List<Worker>) {
  lena = site.leader("Lena", [site.saw], 4)
  workers = names.map(name => holder(name, site.saw))
  lena.check_out()
  tab = lena.client.open_tab("/")
  tab.resize(width, 900)
  (tab, workers)
}

test "for two seconds, a press where a name's button was confirms nobody, and says so"
    with test_tabs {
  set_time_limit(10m)
  (width, place) = each((390, 0), (390, 2), (1280, 1))
  (leaving, delay) = (each(Leaving.all), each(100ms, 1900ms))
  play(() => {
    site = new_site()
    (tab, workers) = four_under_tools_down(site, width)
    tab.hover(button_of(names[place]))
    match leaving {
      :by_own_press => press(tab)
      :by_holders_word => workers[place].confirm_tool_down(place + 1)
      :by_ending => site.end_pass(place + 1)
    }

    for _ in 0..100 {
      if tab.count(css(".tools-down li")) == 4 { wait(10ms) }
    }

    line = site.line()
    wait(delay)
    press(tab)
    expect site.line() == line and tab.count(css(".tools-down li")) == 3

    // Just after a live change, Stet drops the press itself, and has its own words for that.
    is_dropped = leaving is not :by_own_press and delay < 700ms
    message = if is_dropped { "so nothing was done" } else { not_counted }
    expect tab.has_text(css("body"), message)

    wait(2100ms - delay)
    press(tab)
    expect tab.count(css(".tools-down li")) == 2 and not tab.has_text(css("body"), message)
  })
}

test "the spot is where it was seen, though the viewer's own alarm goes too" with test_tabs {
  set_time_limit(2m)
  (width, is_own_press) = (each(390, 1000), each(true, false))
  play(() => {
    site = new_site()
    lena = site.leader("Lena", [site.saw], 4)
    as_worker(site.admin).request(site.saw)
    for name in names[..2] { _ = holder(name, site.saw) }
    lena.check_out()
    tab = site.admin.open_tab("/")
    tab.resize(width, 900)
    tab.hover(button_of("Admin"))
    if is_own_press { press(tab) } else { lena.confirm_tool_down(1) }
    wait(1500ms)
    press(tab)
    expect site.line() == "Admin paused, Ann must stop, Bo must stop"
    expect tab.has_text(css(".tools-down"), not_counted)
  })
}

test "meanwhile a press anywhere else confirms at once" with test_tabs {
  set_time_limit(2m)
  play(() => {
    site = new_site()
    (tab, _) = four_under_tools_down(site, 390)
    for name in ["Bo", "Di", "Ann"] {
      tab.click(button_of(name))
      wait(600ms)
    }

    expect site.line() == "Ann paused, Bo paused, Cy must stop, Di paused"
  })
}
