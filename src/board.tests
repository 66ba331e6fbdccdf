// These scenes read the board back from the page.
import test_server
import test_tabs { BrowserTab, css, role }
import server/scenarios { becomes_true, consistently, move_clock, wait }
import ./account { signed_in }
import ./helpers { Site, Worker, holder, lena_and_ann, new_site, volunteer }
import ./main { play }

with scenarios

// Lena watches Bo and Cy, and Max has taken Ann from her to make room. Di waits for the scaffold,
// and Noor is away.
pub fn busy_site() -> Site {
  site = new_site()
  site.leader("Noor", [site.scaffold], 4).check_out()
  _ = site.leader("Lena", [site.saw, site.scaffold], 2)
  _ = (holder("Ann", site.saw), holder("Bo", site.scaffold), site.leader("Max", [site.saw], 5))
  _ = (holder("Cy", site.scaffold), holder("Di", site.scaffold))
  site
}

pub fn crew(tab: BrowserTab, leader: Str) -> List<Text> {
  tab.texts(css("[aria-label=\"{leader}'s crew\"] li strong"))
}

test "an empty board says so" with test_tabs {
  play(() => {
    tab = new_site().admin.open_tab("/")
    expect tab.texts(css(".totals dd")) == ["0", "0", "0", "0"]
    expect tab.is_visible("No leader is checked in, so no pass can be used.")
    expect tab.is_visible("record your leaders")
    expect tab.is_visible("Nobody is waiting.") and tab.count(css(".tools-down")) == 0
  })
}

test "the board shows each crew, the line and the totals" with test_tabs {
  play(() => {
    tab = busy_site().admin.open_tab("/")
    expect tab.texts(css(".totals dt")) == ["Working", "Paused", "Leaders in", "Free places"]
    expect tab.texts(css(".totals dd")) == ["3", "1", "2", "4"]
    expect crew(tab, "Lena") == ["Bo", "Cy"] and crew(tab, "Max") == ["Ann"]
    expect tab.texts(css(".crew-tools")) == ["Saw, Scaffold", "Saw"]
    expect tab.texts(css(".crew li small")) == ["Scaffold · #2", "Scaffold · #3", "Saw · #1"]
    expect tab.texts(css(".crew .badge")) == ["Moved from Lena"]
    expect tab.texts(css(".load p")) == ["2 of 2", "1 of 5"]
    expect (tab.count(css(".places .taken")), tab.count(css(".places span"))) == (3, 7)
    expect tab.texts(css(".waiting strong, .reason span")) == ["Di", "Its leaders are full"]
    expect tab.texts(css(".away strong, .away .badge")) == ["Noor", "Needed"]
    expect tab.count(css(".tools-down")) == 0
  })
}

test "a check-out shows everyone who must stop, until each tool is confirmed down" with test_tabs {
  play(() => {
    (desk, ann) = (busy_site().admin.open_tab("/"), signed_in("Ann").open_tab("/"))
    desk.click("Check out Lena")
    desk.click("Check out now")
    expect becomes_true(2s, () => ann.texts(css(".tools-down strong")) == ["Bo", "Cy"])
    expect ann.texts(css(".totals dd")) == ["1", "1", "1", "4"]
    expect ann.texts(css(".waiting strong")) == ["Di"]
    expect ann.texts(css(".reason span")).all(text => text == "No leader here for this tool")
    expect ann.count(css(".tools-down button, .crew button, .waiting button, .away button")) == 0

    desk.click("Bo's tool is down")
    expect desk.texts(css(".tools-down strong")) == ["Cy"]
    expect desk.texts(css(".waiting strong")) == ["Bo", "Di"]
    expect desk.texts(css(".totals dd")) == ["1", "2", "1", "4"]

    desk.click("End Cy's pass")
    desk.click("End pass")
    desk.click("Check in Noor")
    expect crew(desk, "Noor") == ["Bo", "Di"]
    expect desk.texts(css(".away strong, .away .badge")) == ["Lena"]
  })
}

test "with several areas, every pass, crew and Tools down entry names its own" with test_tabs {
  play(() => {
    site = new_site()
    house = site.lay_out_house()
    lena = site.leader("Lena", [site.saw], 2, at: house.yard)
    (ann, _) = (holder("Ann", site.saw, at: house.porch), holder("Bo", site.saw, at: house.yard))
    _ = (site.leader("Mo", [site.saw], 1, at: house.roof), volunteer("Cy"))
    desk = site.admin.open_tab("/")
    desk.click("Give a pass")
    desk.type("Volunteer", "cy")
    desk.click(role(:option, "Cy"))
    desk.type("Tool", "Scaffold")
    desk.type("Area", "Roof")
    desk.click("Add to the line")
    expect desk.texts(css(".crew-area p")) == ["Yard", "Roof"]
    expect desk.texts(css(".crew li small")) == ["Saw at Porch · #1", "Saw at Yard · #2"]
    expect desk.texts(css(".waiting .pass-summary small")) == ["Scaffold at Roof · #3"]

    tab = lena.client.open_tab("/")
    expect tab.texts(css(".shift header strong, .shift p"))
      == ["You're checked in at Yard", "Ann: Saw at Porch", "Bo: Saw at Yard"]
    tab.click("Check out Lena")
    expect tab.texts(css(".handovers small")) == ["Saw at Yard", "Saw at Porch"]
    tab.click("Check out now")
    expect tab.texts(css(".tools-down small")) == ["Saw at Yard · #2"]
    expect ann.client.open_tab("/").texts(css(".ticket header strong, .ticket p")) == [
      "Saw at Porch",
      "You've been moved from Lena. Stay at Porch, and check that Mo can see you before you carry on.",
    ]
  })
}

test "word that a tool is down doesn't count for a stop that came after it" with test_tabs {
  play(() => {
    site = new_site()
    (lena, _) = (site.leader("Lena", [site.saw], 1), holder("Ann", site.saw))
    lena.check_out()
    desk = site.admin.open_tab("/")
    desk.set_network(:offline)
    desk.click("Ann's tool is down")

    lena.check_in()
    wait(10s)
    lena.check_out()
    desk.set_network(:ok)
    wait(20s)
    expect site.line() == "Ann must stop"
    expect desk.has_text(css("body"), "Ann has been told to stop again.")

    desk.click("Ann's tool is down")
    expect site.line() == "Ann paused"
  })
}

test "the wall display follows the site, and has no buttons" with test_tabs {
  play(() => {
    site = new_site()
    (lena, _) = (site.leader("Lena", [site.saw], 1), holder("Ann", site.saw))
    wall = site.admin.open_tab("/wall")
    expect crew(wall, "Lena") == ["Ann"] and wall.count(css("main button")) == 0
    lena.check_out()
    expect becomes_true(2s, () => wall.texts(css(".tools-down strong")) == ["Ann"])
    expect wall.count(css("main button")) == 0
  })
}

// ## A volunteer's own pass

fn request(tab: BrowserTab, tool: Str) { tab.click(css(".tool-picker strong", text: tool)) }
fn instruction(tab: BrowserTab) -> List<Text> { tab.texts(css(".ticket h2, .ticket p")) }

test "a volunteer sees what's ready, and their place in that tool's line" with test_tabs {
  play(() => {
    site = busy_site()
    _ = holder("Ed", site.admin.send(Server.tools.add(tools.ToolDetails { name: "Drill" })))
    tab = volunteer("Flo").client.open_tab("/")
    expect tab.texts(css(".tool-picker strong")) == ["Drill", "Saw", "Scaffold"]
    expect tab.texts(css(".tool-picker small"))
      == ["No leader here, 1 waiting", "Ready now", "Leaders full, 1 waiting"]

    request(tab, "Scaffold")
    expect instruction(tab)
      == ["Please wait", "Its leaders are full. You're number 2 in line for it."]
    expect tab.has_text(css(".ticket header"), "Scaffold")
      and tab.has_text(css(".ticket header"), "#6")
    tab.click("Return my pass")
    tab.click("Give it up")
    request(tab, "Saw")
    expect instruction(tab) == ["Work with Max", "Stay where they can see you."]
    expect crew(tab, "Max") == ["Ann", "Flo (you)"]
    tab.click("Return my pass")
    expect crew(tab, "Max") == ["Ann"]
  })
}

test "a place in line counts only those waiting in the same area, and names it" with test_tabs {
  play(() => {
    site = new_site()
    house = site.lay_out_house()
    ann = holder("Ann", site.saw, at: house.roof)
    (bo, cy) = (holder("Bo", site.saw, at: house.yard), holder("Cy", site.saw, at: house.yard))
    expect [ann, bo, cy].map(worker => copy instruction(worker.client.open_tab("/"))[1]) == [
      "No leader for this tool is in sight. You're first in line for it at Roof.",
      "No leader for this tool is in sight. You're first in line for it at Yard.",
      "No leader for this tool is in sight. You're number 2 in line for it at Yard.",
    ]
  })
}

test "a volunteer is told when they're moved, stopped and covered again" with test_tabs {
  set_time_limit(2m)
  play(() => {
    site = new_site()
    lena = site.leader("Lena", [site.saw], 1)
    tab = holder("Ann", site.saw).client.open_tab("/")
    max = site.leader("Max", [site.saw], 1)
    lena.check_out()
    moved: List<Text> = [
      "Work with Max",
      "You've been moved from Lena. Find Max before you carry on.",
    ]
    expect becomes_true(2s, () => instruction(tab) == moved)

    max.check_out()
    wait(2s)
    expect instruction(tab)[0] == "Put your tool down" and tab.title() == "Put your tool down"
    expect (tab.count(css(".ticket.stop")), tab.count(css(".ticket.go"))) == (1, 0)
    tab.click("My tool is down")
    expect instruction(tab)
      == ["Please wait", "No leader here for this tool. You're first in line for it."]
    expect tab.count(css(".ticket.stop, .ticket.go")) == 0

    lena.check_in()
    expect becomes_true(
      2s,
      () => instruction(tab) == ["Work with Lena", "Stay where they can see you."],
    )
  })
}

test "a request is made once, whatever the network does" with test_tabs {
  play(() => {
    (site, tab) = (new_site(), volunteer("Ann").client.open_tab("/"))
    tab.set_network(each(:lost_request(1), :lost_reply(1), :repeat(5s)))
    request(tab, "Saw")
    wait(45s)
    expect site.line() == "Ann paused" and instruction(tab)[0] == "Please wait"
    expect not tab.has_text(css("body"), "already has")
  })
}

test "on a good line a pass is green, with no warning, and stays so" with test_tabs {
  play(() => {
    (_, _, ann) = lena_and_ann()
    tab = ann.client.open_tab("/")
    expect consistently(1m, () => {
      tab.count(css(".ticket.go")) == 1 and tab.count(css(".connection-warning")) == 0
    })
  })
}

test "a phone that has lost its signal stops saying that it's safe to work" with test_tabs {
  set_time_limit(2m)
  play(() => {
    site = new_site()
    (lena, tab) = (site.leader("Lena", [site.saw], 1), holder("Ann", site.saw).client.open_tab("/"))
    expect tab.count(css(".ticket.go")) == 1 and tab.count(css(".connection-warning")) == 0
    tab.set_network(:offline)
    lena.check_out()
    wait(15s)
    expect instruction(tab)[0] == "Check with a leader"
    expect tab.count(css(".ticket.go")) == 0 and tab.count(css(".connection-warning")) == 1
    tab.click("Dismiss")
    expect instruction(tab)[0] == "Check with a leader"

    tab.set_network(:ok)
    expect becomes_true(15s, () => tab.count(css(".connection-warning")) == 0)
    expect becomes_true(10s, () => instruction(tab)[0] == "Put your tool down")
  })
}

test "going back to the board with no signal doesn't say that it's safe to work" with test_tabs {
  play(() => {
    site = new_site()
    (lena, tab) = (site.leader("Lena", [site.saw], 1), holder("Ann", site.saw).client.open_tab("/"))
    tab.click("Your account")
    tab.set_network(:offline)
    lena.check_out()
    wait(1m)
    tab.click("Dismiss")
    tab.back()
    expect instruction(tab)[0] == "Check with a leader"
  })
}

// On a weak signal, a small reply may get through where the board's doesn't.
type Outage = no_signal | no_replies | no_board
type Whereabouts = on_board | on_account | hidden

fn set_outage(tab: BrowserTab, outage: Outage) {
  match outage {
    :no_signal => tab.set_network(:offline)
    :no_replies => tab.set_network(:lost_reply(test_server.every_time), only: "/_calls/")
    :no_board => tab.set_network(:lost_reply(test_server.every_time), only: "board/current")
  }
}

test "no outage leaves a pass green for 15 seconds, wherever its holder is" with test_tabs {
  set_time_limit(5m)
  (outage, whereabouts) = (each(Outage.all), each(Whereabouts.all))
  play(() => {
    site = new_site()
    (lena, tab) = (site.leader("Lena", [site.saw], 1), holder("Ann", site.saw).client.open_tab("/"))
    if whereabouts is :on_account { tab.click("Your account") }
    if whereabouts is :hidden { tab.hide() }
    tab.set_network(:offline)
    lena.check_out()
    set_outage(tab, outage)
    wait(15s)
    if whereabouts is :on_account { tab.back() }
    if whereabouts is :hidden { tab.show() }
    for _ in 0..20 {
      if tab.is_visible("Dismiss") { tab.click("Dismiss") }
      expect tab.count(css(".ticket")) == 1 and tab.count(css(".ticket.go")) == 0
      wait(1s)
    }
  })
}

test "a hidden tab hears that its holder must stop" with test_tabs {
  set_time_limit(2m)
  play(() => {
    site = new_site()
    (lena, tab) = (site.leader("Lena", [site.saw], 1), holder("Ann", site.saw).client.open_tab("/"))
    tab.hide()
    wait(1m)
    lena.check_out()
    expect becomes_true(6s, () => tab.title() == "Put your tool down")
  })
}

test "someone who is on their account's screen hears that they must stop" with test_tabs {
  set_time_limit(2m)
  play(() => {
    site = new_site()
    lena = site.leader("Lena", [site.saw], 1)
    tab = holder("Ann", site.saw).client.open_tab("/account")
    lena.check_out()
    expect becomes_true(2s, () => tab.title() == "Put your tool down")
    tab.click("See your pass")
    tab.click("My tool is down")
    expect tab.title() == "Site board" and not tab.has_text(css("body"), "Put your tool down")
  })
}

// A coordinator has every link, so a screen that's added later is tried too.
test "every screen in the header tells its reader to stop" with test_tabs {
  set_time_limit(3m)
  play(() => {
    site = new_site()
    lena = site.leader("Lena", [site.saw], 1)
    Worker { client: site.admin, id: site.admin.send(Server.account.me()).id }.request(site.saw)
    tab = site.admin.open_tab("/")
    for link in tab.texts(css("header nav a")) + ["Your account"] {
      tab.click(link)
      lena.check_out()
      expect becomes_true(2s, () => tab.title() == "Put your tool down")
      expect tab.has_text(css("main"), "Put your tool down")
      lena.check_in()
      expect becomes_true(2s, () => not tab.has_text(css("main"), "Put your tool down"))
      wait(1s)
    }
  })
}

// ## A phone that sleeps

// Its timers stand still, and only its date moves on.
fn sleep_for(time: Duration) { move_clock(time) }

test "a phone that wakes with no signal doesn't say that it's safe to work" with test_tabs {
  play(() => {
    site = new_site()
    (_, tab) = (site.leader("Lena", [site.saw], 1), holder("Ann", site.saw).client.open_tab("/"))
    expect instruction(tab)[0] == "Work with Lena"
    tab.set_network(:offline)
    sleep_for(10m)
    wait(1s)
    expect consistently(20s, () => instruction(tab)[0] == "Check with a leader")

    tab.set_network(:ok)
    expect becomes_true(10s, () => instruction(tab)[0] == "Work with Lena")
  })
}

test "time asleep counts toward the 15 seconds, whatever gets through afterward" with test_tabs {
  set_time_limit(5m)
  (asleep, outage) = (each(6s, 14s, 10m), each(Outage.all))
  play(() => {
    site = new_site()
    (lena, tab) = (site.leader("Lena", [site.saw], 1), holder("Ann", site.saw).client.open_tab("/"))
    tab.set_network(:offline)
    lena.check_out()
    lena.confirm_tool_down(1)  // So Ann isn't covered, but has no alarm either.
    sleep_for(asleep)
    set_outage(tab, outage)
    wait(max(15s - asleep, 1s))
    expect consistently(20s, () => {
      if tab.is_visible("Dismiss") { tab.click("Dismiss") }
      tab.count(css(".ticket")) == 1 and tab.count(css(".ticket.go")) == 0
    })
  })
}

test "an answer from before the sleep doesn't count" with test_tabs {
  set_time_limit(3m)
  play(() => {
    // Any other screen makes the same call for its header, and only one reply can be held.
    tab = volunteer("Ann").client.open_tab("/wall")
    tab.set_network(:late_reply(1900ms), only: "account/me")
    wait(5s + 200ms * each(0..10))  // In one of these, it comes before the page sees the date.
    tab.set_network(:lost_reply(test_server.every_time), only: "/_calls/")
    sleep_for(10m)
    wait(1s)
    expect consistently(10s, () => tab.count(css(".connection-warning")) == 1)
  })
}

test "a pass is soon green again if the phone wakes with a signal, or its clock is set back"
    with test_tabs {
  play(() => {
    site = new_site()
    (_, tab) = (site.leader("Lena", [site.saw], 1), holder("Ann", site.saw).client.open_tab("/"))
    move_clock(each(10m, -10m))
    wait(2s)
    expect consistently(40s, () => instruction(tab)[0] == "Work with Lena")
  })
}
