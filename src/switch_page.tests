// These scenes switch a pass from the page, and read back what it shows.
import calls { Seen }
import test_server
import test_tabs { BrowserTab, css }
import server/scenarios { becomes_true, consistently, wait }
import ./areas
import ./helpers { holder, new_site, volunteer }
import ./main { play }
import ./page_helpers { instruction, is_green, tools_down }
import ./passes
import ./people
import ./state
import ./switching { house_with_lena }

with scenarios

const area_field = "Where will you work?"

fn offers(tab: BrowserTab) -> List<Text> { tab.texts(css("dialog :is(strong, small, .badge)")) }
fn pick(tab: BrowserTab, tool: Str) { tab.click(css("dialog strong", text: tool)) }
fn is_open(tab: BrowserTab) -> Bool { tab.count(css("dialog")) > 0 }
fn ticket(tab: BrowserTab) -> List<Text> { tab.texts(css(".ticket :is(strong, h2)")) }

test "a volunteer switches tool and area, starting from their own area" with test_tabs {
  play(() => {
    (site, house, _) = house_with_lena()
    tab = holder("Ann", site.saw, at: house.yard).client.open_tab("/")
    tab.click("Switch")
    expect tab.value(area_field) == house.yard
    expect offers(tab) == ["Saw", "Ready now", "Current pass", "Scaffold", "Ready now"]
    tab.type(area_field, "Roof")
    expect offers(tab) == ["Saw", "Ready now", "Scaffold", "Ready now"]
    pick(tab, "Scaffold")
    expect ticket(tab) == ["Scaffold at Roof", "Work with Lena"] and not is_open(tab)
    expect is_green(tab) and tab.title() == "Site board"
    expect site.work() == ["Scaffold at Roof #2"]
    tab.click("Switch")
    expect tab.value(area_field) == house.roof
  })
}

test "cancelling, or picking what they have, changes nothing" with test_tabs {
  play(() => {
    (site, house, _) = house_with_lena(limit: 1)
    tab = holder("Ann", site.saw, at: house.yard).client.open_tab("/")
    bo = volunteer("Bo").client.open_tab("/")
    bo.type(area_field, "Yard")
    expect bo.texts(css(".tool-picker small")) == ["Leaders full", "Leaders full"]

    (log, screen) = (site.log(), tab.screen())
    tab.click("Switch")
    expect offers(tab) == ["Saw", "Ready now", "Current pass", "Scaffold", "Ready now"]
    tab.type(area_field, "Roof")
    tab.click("Cancel")
    tab.click("Switch")
    expect tab.value(area_field) == house.yard
    pick(tab, "Saw")
    expect tab.screen() == screen and site.log() == log

    tab.click("Switch")
    pick(tab, "Scaffold")
    expect ticket(tab) == ["Scaffold at Yard", "Work with Lena"]
  })
}

test "someone who is waiting in the wrong area switches to the right one" with test_tabs {
  play(() => {
    (site, house, lena) = house_with_lena()
    lena.move(house.yard)
    tab = holder("Cy", site.saw, at: house.roof).client.open_tab("/")
    tab.click("Switch")
    expect offers(tab)[..3] == ["Saw", "No leader in sight", "Current pass"]
    tab.type(area_field, "Yard")
    pick(tab, "Saw")
    expect ticket(tab) == ["Saw at Yard", "Work with Lena"]
  })
}

test "the outlooks follow the site, and a stop closes the choice until the tool is down"
    with test_tabs {
  set_time_limit(2m)
  play(() => {
    (site, house, lena) = house_with_lena(limit: 1)
    tab = holder("Ann", site.saw, at: house.yard).client.open_tab("/")
    tab.click("Switch")
    _ = holder("Bo", site.saw, at: house.roof)
    expect becomes_true(2s, () => offers(tab)[3..] == ["Scaffold", "Leaders full"])

    lena.check_out()
    expect becomes_true(2s, () => ticket(tab) == ["Saw at Yard", "Put your tool down"])
    expect not is_open(tab) and not tab.is_visible("Switch")
    wait(1s)  // The page drops a press on a button that has only just moved.
    tab.click("My tool is down")
    expect not is_open(tab)
    tab.click("Switch")
    pick(tab, "Scaffold")
    expect ticket(tab) == ["Scaffold at Yard", "Please wait"]
  })
}

test "the choice doesn't come back by itself on a return to the board" with test_tabs {
  play(() => {
    tab = holder("Ann", new_site().saw).client.open_tab("/account")
    tab.click(css("a.brand"))
    tab.click("Switch")
    tab.back()
    tab.click(css("a.brand"))
    expect not is_open(tab) and tab.is_visible("Switch")
  })
}

test "a switch that's held up is refused if the area or the pass has gone" with test_tabs {
  set_time_limit(2m)
  play(() => {
    (site, house, _) = house_with_lena()
    ann = holder("Ann", site.saw, at: house.yard)
    tab = ann.client.open_tab("/")
    tab.click("Switch")
    tab.type(area_field, "Roof")
    tab.set_network(:offline)
    pick(tab, "Saw")
    site.admin.send(Server.areas.remove(Seen.of(areas.Area { id: house.roof, name: "Roof" })))
    tab.set_network(:ok)
    wait(20s)
    expect tab.has_text(css("body"), "That area has been removed.")
    expect ticket(tab) == ["Saw at Yard", "Work with Lena"]

    tab.type(area_field, "Yard")
    tab.set_network(:offline)
    pick(tab, "Scaffold")
    ann.end_pass(1)
    ann.request(site.saw, at: house.porch)
    tab.set_network(:ok)
    wait(20s)
    expect tab.has_text(css("body"), "That pass has ended or been switched since.")
    expect ticket(tab) == ["Saw at Porch", "Work with Lena"] and not is_open(tab)
  })
}

test "a switch is made once, whatever the network does" with test_tabs {
  play(() => {
    site = new_site()
    tab = holder("Ann", site.saw).client.open_tab("/")
    tab.click("Switch")
    tab.set_network(each(:lost_request(1), :lost_reply(1), :repeat(5s)), only: "passes/switch")
    pick(tab, "Scaffold")
    wait(45s)
    expect site.work() == ["Scaffold at Main site #2"] and ticket(tab)[0] == "Scaffold"
    expect not tab.has_text(css("body"), "switched since")
  })
}

test "the old pass doesn't stay green if only small replies get through" with test_tabs {
  play(() => {
    (site, house, _) = house_with_lena()
    ann = holder("Ann", site.saw, at: house.yard)
    tab = ann.client.open_tab("/")
    tab.hide()
    wait(1m)
    tab.set_network(:offline)
    ann.switch(1, site.scaffold, house.roof)  // Lena is still her leader.
    tab.set_network(:lost_reply(test_server.every_time), only: "board/current")
    wait(15s)
    tab.show()
    expect consistently(10s, () => {
      if tab.is_visible("Dismiss") { tab.click("Dismiss") }
      ticket(tab) == ["Saw at Yard", "Check with a leader"] and not is_green(tab)
    })
  })
}

test "with one area only the tool is asked for, up to the daily limit" with test_tabs {
  set_time_limit(2m)
  play(() => {
    site = new_site()
    _ = site.leader("Lena", [site.saw, site.scaffold], 2)
    ann = holder("Ann", site.saw)
    for number in 1..199 {
      ann.switch(
        number,
        if number % 2 == 1 { site.scaffold } else { site.saw },
        state.first_area_id,
      )
    }

    tab = ann.client.open_tab("/")
    tab.click("Switch")
    expect tab.count(css("dialog select")) == 0
    pick(tab, "Scaffold")
    tab.click("Switch")
    expect offers(tab)[..2] == ["Saw", "Too many changes today. Ask a coordinator."]
    pick(tab, "Saw")
    expect tab.has_text(css("body"), "You've made too many changes today. Ask a coordinator.")
    tab.click("Cancel")
    expect ticket(tab) == ["Scaffold", "Work with Lena"]
    tab.click("Return my pass")
    expect site.line() == ""
  })
}

// ## Someone else's pass

test "a coordinator switches a walk-in from the board, and nobody else is offered that"
    with test_tabs {
  play(() => {
    (site, house, lena) = house_with_lena(limit: 1)
    di = site.admin.send(Server.people.add_walk_in("Di"))
    _ = site.admin.send(Server.passes.request(di, site.saw, house.yard))
    for other in [lena, volunteer("Bo")] {
      expect not other.client.open_tab("/").has_text(css("main"), "Switch")
    }

    desk = site.admin.open_tab("/")
    desk.click("Switch Di's pass")
    expect desk.texts(css("dialog :is(h2, p)")) == [
      "Switch Di from Saw at Yard",
      "The new pass goes to the back of the line. Make sure that they've put the tool down.",
    ]
    expect desk.value("Where will Di work?") == house.yard
    expect offers(desk) == ["Saw", "Ready now", "Current pass", "Scaffold", "Ready now"]
    pick(desk, "Scaffold")
    expect site.line() == "Di with Lena" and not is_open(desk)
    expect desk.texts(css(".crew li small")) == ["Scaffold at Yard · #2"]

    lena.check_out()
    expect becomes_true(2s, () => tools_down(desk) == ["Di"])
    expect not desk.has_text(css("main"), "Switch")
  })
}

test "a coordinator's choice stays open when a reshuffle moves that pass" with test_tabs {
  play(() => {
    site = new_site()
    _ = holder("Ann", site.saw)
    desk = site.admin.open_tab("/")
    desk.click("Switch Ann's pass")
    _ = site.leader("Lena", [site.saw, site.scaffold], 1)
    expect becomes_true(2s, () => offers(desk)[3..] == ["Scaffold", "Ready now"])
    wait(1s)
    pick(desk, "Scaffold")
    expect site.work() == ["Scaffold at Main site #2"]
  })
}

test "a coordinator's choice closes at each new reason for them to stop" with test_tabs {
  set_time_limit(2m)
  play(() => {
    site = new_site()
    (lena, _) = (site.leader("Lena", [site.saw], 1), holder("Ann", site.scaffold))
    (cora, cora_id) = people.invited("Cora", :coordinator)
    _ = cora.send(Server.passes.request(cora_id, site.saw))
    desk = cora.open_tab("/")
    desk.click("Switch Ann's pass")
    site.end_pass(2)
    expect becomes_true(2s, () => not is_open(desk))

    // Now she has a switch's alarm already when she loses her cover.
    _ = cora.send(Server.passes.request(cora_id, site.saw))
    for (number, tool_id) in [(3, site.scaffold), (4, site.saw)] {
      site.admin.send(Server.passes.switch(number, tool_id, state.first_area_id))
    }

    wait(2s)
    desk.click("Switch Ann's pass")
    expect is_open(desk) and desk.title() == "Put your tool down"
    lena.check_out()
    expect becomes_true(2s, () => not is_open(desk))
  })
}

test "someone whose pass is switched for them is told to put the old tool down" with test_tabs {
  set_time_limit(2m)
  play(() => {
    (site, house, _) = house_with_lena()
    ann = holder("Ann", site.saw, at: house.yard)
    (tab, elsewhere) = (ann.client.open_tab("/"), ann.client.open_tab("/account"))
    site.admin.send(Server.passes.switch(1, site.scaffold, house.roof))
    expect becomes_true(
      2s,
      () => instruction(tab) == [
        "Put your tool down",
        "A coordinator switched your pass.",
        "It's now for Scaffold at Roof.",
      ],
    )
    expect tab.title() == "Put your tool down" and tab.count(css(".tool-picker")) == 0
    expect becomes_true(6s, () => elsewhere.is_visible("A coordinator switched your pass."))

    wait(1s)
    tab.click(css(".ticket button", text: "Dismiss"))
    expect ticket(tab) == ["Scaffold at Roof", "Work with Lena"]
  })
}
