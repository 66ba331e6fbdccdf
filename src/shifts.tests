import tasks
import test_tabs { css }
import server/scenarios { becomes_true, move_clock, wait }
import ./helpers { holder, new_site }
import ./main { play }
import ./page_helpers { choose_area, handovers }

with scenarios

test "a leader sees whom leaving would stop or move, and that's what happens" with test_tabs {
  play(() => {
    site = new_site()
    lena = site.leader("Lena", [site.saw], 1)
    _ = (holder("Ann", site.saw), site.leader("Max", [site.saw, site.scaffold], 2))
    (bo, tab) = (holder("Bo", site.scaffold), lena.client.open_tab("/"))
    expect tab.texts(css(".shift h2, .shift p")) == ["Watching 1 of 1", "Ann: Saw"]
    expect not tab.is_visible("Request a pass") and not tab.is_visible("Check out Max")
    expect bo.client.send(Server.shifts.preview_check_out(lena.id)) fails e and e.kind is :forbidden

    tab.click(css(".shift > button"))
    expect handovers(tab) == ["Ann", "Moves to Max"]

    // Max's last place is taken while she's deciding, and Di joins the line.
    _ = (holder("Cy", site.scaffold), holder("Di", site.saw))
    expect becomes_true(2s, () => handovers(tab) == ["Cy", "Has to stop", "Ann", "Moves to Max"])
    wait(1s)
    tab.click("Check out now")
    expect site.line() == "Ann with Max, Bo with Max, Cy must stop, Di paused"

    tab.click("Cy's tool is down")
    tab.click(css(".shift > button"))
    expect tab.texts(css(".shift p")) == ["Ann: Saw, from Max"]
  })
}

test "each screen shows who is in, how full they are, and who is needed" with test_tabs {
  play(() => {
    site = new_site()
    site.leader("Max", [site.saw], 1).check_out()
    site.leader("Noor", [site.scaffold], 1).check_out()
    lena = site.leader("Lena", [site.saw], 3)
    _ = (holder("Ann", site.saw), holder("Bo", site.scaffold))
    lena.check_in()  // A second check-in changes nothing.

    tab = lena.client.open_tab("/")
    expect tab.texts(css(".shift h2")) == ["Watching 1 of 3"]
    expect tab.texts(css(".away strong, .away .badge")) == ["Max", "Noor", "Needed"]
    expect site.admin.open_tab("/leaders").texts(css("tbody .status"))
      == ["Checked in", "Away", "Away"]
  })
}

test "a check-in that was held up doesn't bring back a leader who has since left" with test_tabs {
  play(() => {
    site = new_site()
    lena = site.leader("Lena", [site.saw], 1)
    lena.check_out()
    (_, desk) = (holder("Ann", site.saw), site.admin.open_tab("/"))
    desk.set_network(:offline)
    desk.click("Check in Lena")

    lena.check_in()
    wait(10s)
    lena.check_out()
    desk.set_network(:ok)
    wait(20s)
    expect site.line() == "Ann must stop"
    expect desk.has_text(css("body"), "Lena has checked out since.")

    desk.click("Check in Lena")
    expect site.line() == "Ann with Lena"
  })
}

// ## Moving

test "a move is refused if the leader has moved or checked out since, and restarts no clock" {
  play(() => {
    site = new_site()
    house = site.lay_out_house()
    lena = site.leader("Lena", [site.saw], 1, at: house.porch)
    before_leaving = Server.shifts.move(lena.id, lena.post(), house.roof)
    wait(1m)
    lena.check_out()
    expect lena.client.send(before_leaving) fails e and e.message == "Lena has checked out since."
    lena.check_in(at: house.porch)
    expect lena.client.send(before_leaving) fails e and e.kind is :invalid

    before_moving = Server.shifts.move(lena.id, lena.post(), house.roof)
    move_clock(6h)
    lena.move(house.yard)
    lena.move(house.porch)
    expect lena.client.send(before_moving) fails e and e.kind is :invalid

    _ = holder("Ann", site.saw, at: house.porch)
    move_clock(6h - 1m)
    wait(3s)
    expect site.line() == "Ann with Lena"
    wait(1m)
    expect site.line() == "Ann must stop"
  })
}

test "a move that was held up is refused, though the leader is back where she was" with test_tabs {
  play(() => {
    site = new_site()
    house = site.lay_out_house()
    lena = site.leader("Lena", [site.saw], 1, at: house.porch)
    tab = lena.client.open_tab("/")
    tab.click("Move Lena")
    choose_area(tab, "Roof")
    tab.set_network(:offline)
    tab.click("Move to Roof")
    lena.move(house.yard)
    lena.move(house.porch)
    tab.set_network(:ok)
    wait(20s)
    expect tab.has_text(css("dialog"), "Lena has moved or checked out since.")
    expect lena.post().area_id == house.porch

    tab.click("Move to Roof")
    expect lena.post().area_id == house.roof
  })
}

test "a choice of area for a check-in never turns into one for a move, or back" with test_tabs {
  play(() => {
    site = new_site()
    house = site.lay_out_house()
    lena = site.away_leader("Lena", [site.saw], 1)
    tab = lena.client.open_tab("/")
    tab.click(css(".shift > button", text: "Check in"))
    choose_area(tab, "Roof")
    lena.check_in(at: house.yard)
    expect becomes_true(2s, () => tab.count(css("dialog")) == 0)

    wait(1s)
    tab.click(css(".shift > button", text: "Move"))
    choose_area(tab, "Roof")
    lena.check_out()
    expect becomes_true(2s, () => tab.count(css("dialog")) == 0)
  })
}

test "of two moves at once from the same place, just one is made" {
  play(() => {
    site = new_site()
    house = site.lay_out_house()
    lena = site.leader("Lena", [site.saw], 1, at: house.porch)
    (from, _) = (lena.post(), holder("Ann", site.saw, at: house.porch))
    simulate(only: [], () => {
      _ = tasks.map_index(2, i => match i {
        0 => lena.client.post_call(Server.shifts.move(lena.id, from, house.yard))
        else => site.admin.post_call(Server.shifts.move(lena.id, from, house.roof))
      })
    })

    expect site.line() == "Ann with Lena"
    expect site.log().count(line => line.starts_with("Lena / Changed area / Porch to ")) == 1
    expect not site.log().any(line => line.contains("Told to stop"))
  })
}
