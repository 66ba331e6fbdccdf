// What the board shows everyone: the crews, the line and Tools down.
import test_tabs { css, role }
import server/scenarios { becomes_true, wait }
import ./account { signed_in }
import ./helpers { busy_site, holder, new_site, volunteer }
import ./main { play }
import ./page_helpers { crew, tools_down }

with scenarios

test "an empty board says so" with test_tabs {
  play(() => {
    tab = new_site().admin.open_tab("/")
    expect tab.texts(css(".totals dd")) == ["0", "0", "0", "0"]
    expect tab.is_visible("No leader is checked in, so no pass can be used.")
    expect tab.is_visible("record your leaders")
    expect tab.is_visible("Nobody is waiting.") and tab.count(css(".tools-down")) == 0
  })
}

test "the board shows each crew, the line and the totals" with test_tabs {
  play(() => {
    tab = busy_site().admin.open_tab("/")
    expect tab.texts(css(".totals dt")) == ["Working", "Paused", "Leaders in", "Free places"]
    expect tab.texts(css(".totals dd")) == ["3", "1", "2", "4"]
    expect crew(tab, "Lena") == ["Bo", "Cy"] and crew(tab, "Max") == ["Ann"]
    expect tab.texts(css(".crew-tools")) == ["Saw, Scaffold", "Saw"]
    expect tab.texts(css(".crew li small")) == ["Scaffold · #2", "Scaffold · #3", "Saw · #1"]
    expect tab.texts(css(".crew .badge")) == ["Moved from Lena"]
    expect tab.texts(css(".load p")) == ["2 of 2", "1 of 5"]
    expect (tab.count(css(".places .taken")), tab.count(css(".places span"))) == (3, 7)
    expect tab.texts(css(".waiting strong, .reason span")) == ["Di", "Its leaders are full"]
    expect tab.texts(css(".away strong, .away .badge")) == ["Noor", "Needed"]
    expect tab.count(css(".tools-down")) == 0
  })
}

test "a check-out shows everyone who must stop, until each tool is confirmed down" with test_tabs {
  play(() => {
    (desk, ann) = (busy_site().admin.open_tab("/"), signed_in("Ann").open_tab("/"))
    desk.click("Check out Lena")
    desk.click("Check out now")
    expect becomes_true(2s, () => tools_down(ann) == ["Bo", "Cy"])
    expect ann.texts(css(".totals dd")) == ["1", "1", "1", "4"]
    expect ann.texts(css(".waiting strong")) == ["Di"]
    expect ann.texts(css(".reason span")).all(text => text == "No leader here for this tool")
    expect ann.count(css(".tools-down button, .crew button, .waiting button, .away button")) == 0

    desk.click("Bo's tool is down")
    expect tools_down(desk) == ["Cy"]
    expect desk.texts(css(".waiting strong")) == ["Bo", "Di"]
    expect desk.texts(css(".totals dd")) == ["1", "2", "1", "4"]

    desk.click("End Cy's pass")
    desk.click("End pass")
    desk.click("Check in Noor")
    expect crew(desk, "Noor") == ["Bo", "Di"]
    expect desk.texts(css(".away strong, .away .badge")) == ["Lena"]
  })
}

test "with several areas, every pass, crew and Tools down entry names its own" with test_tabs {
  play(() => {
    site = new_site()
    house = site.lay_out_house()
    lena = site.leader("Lena", [site.saw], 2, at: house.yard)
    (ann, _) = (holder("Ann", site.saw, at: house.porch), holder("Bo", site.saw, at: house.yard))
    _ = (site.leader("Mo", [site.saw], 1, at: house.roof), volunteer("Cy"))
    desk = site.admin.open_tab("/")
    desk.click("Give a pass")
    desk.type("Volunteer", "cy")
    desk.click(role(:option, "Cy"))
    desk.type("Tool", "Scaffold")
    desk.type("Area", "Roof")
    desk.click("Add to the line")
    expect desk.texts(css(".crew-area p")) == ["Yard", "Roof"]
    expect desk.texts(css(".crew li small")) == ["Saw at Porch · #1", "Saw at Yard · #2"]
    expect desk.texts(css(".waiting .pass-summary small")) == ["Scaffold at Roof · #3"]

    tab = lena.client.open_tab("/")
    expect tab.texts(css(".shift header strong, .shift p"))
      == ["You're checked in at Yard", "Ann: Saw at Porch", "Bo: Saw at Yard"]
    tab.click("Check out Lena")
    expect tab.texts(css(".handovers small")) == ["Saw at Yard", "Saw at Porch"]
    tab.click("Check out now")
    expect tab.texts(css(".tools-down small")) == ["Saw at Yard · #2"]
    expect ann.client.open_tab("/").texts(css(".ticket header strong, .ticket p")) == [
      "Saw at Porch",
      "You've been moved from Lena. Stay at Porch, and check that Mo can see you before you carry on.",
    ]
  })
}

test "word that a tool is down doesn't count for a stop that came after it" with test_tabs {
  play(() => {
    site = new_site()
    (lena, _) = (site.leader("Lena", [site.saw], 1), holder("Ann", site.saw))
    lena.check_out()
    desk = site.admin.open_tab("/")
    desk.set_network(:offline)
    desk.click("Ann's tool is down")

    lena.check_in()
    wait(10s)
    lena.check_out()
    desk.set_network(:ok)
    wait(20s)
    expect site.line() == "Ann must stop"
    expect desk.has_text(css("body"), "Ann has been told to stop again.")

    desk.click("Ann's tool is down")
    expect site.line() == "Ann paused"
  })
}
