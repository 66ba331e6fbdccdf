import calls { Seen }
import tasks
import test_tabs { css }
import server/scenarios { becomes_true, wait }
import ./board
import ./day
import ./helpers { holder, new_site, volunteer }
import ./main { play }
import ./passes
import ./state { first_area_id }

with scenarios

test "a site's only area can be closed, and stays so when the day is" with test_tabs {
  play(() => {
    site = new_site()
    (lena, ann) = (site.leader("Lena", [site.saw], 2), holder("Ann", site.saw))
    (tab, phone) = (lena.client.open_tab("/"), ann.client.open_tab("/"))
    expect not phone.has_text(css("main"), "Main site")
    tab.click("Close Main site")
    tab.click("Close now")
    expect becomes_true(2s, () => phone.title() == "Put your tool down")
    expect phone.texts(css(".closed-area, .ticket p"))
      == ["Main site is closed", "This area is closed. You keep your place in line."]
    phone.click("My tool is down")
    _ = holder("Bo", site.scaffold)  // No leader may supervise that, but the closing comes first.
    expect site.admin.open_tab("/").texts(css(".reason span"))
      == ["This area is closed", "This area is closed"]

    site.admin.send(Server.day.close(Seen.of(List<Int>())))
    expect becomes_true(
      2s,
      () => phone.texts(css(".tool-picker small")) == ["Area closed", "Area closed"],
    )
    expect lena.client.send(Server.closures.close(first_area_id)) fails e and e.kind is :forbidden
  })
}

test "a leader in a closed area covers the open ones in sight, and isn't needed for it"
    with test_tabs {
  play(() => {
    site = new_site()
    house = site.lay_out_house()
    site.leader("Mo", [site.saw], 1, at: house.roof).check_out()
    lena = site.leader("Lena", [site.saw], 2, at: house.roof)
    _ = (holder("Ann", site.saw, at: house.roof), holder("Bo", site.saw, at: house.porch))
    lena.client.send(Server.closures.close(house.roof))
    expect site.line() == "Ann must stop, Bo with Lena"
    expect site.admin.open_tab("/").texts(css(".away :is(strong, .badge)")) == ["Mo"]
  })
}

test "a reopening that was held up is refused if anyone has pressed Close since" with test_tabs {
  play(() => {
    site = new_site()
    house = site.lay_out_house()
    lena = site.leader("Lena", [site.saw], 1, at: house.porch)
    (_, tab) = (holder("Ann", site.saw, at: house.roof), lena.client.open_tab("/"))
    tab.set_network(:offline)
    site.admin.send(Server.closures.close(house.roof))
    desk = site.admin.open_tab("/")
    desk.click("Reopen Roof")
    desk.set_network(:offline)
    desk.click("Reopen now")

    tab.click("Close Roof")
    tab.click("Close now")
    tab.set_network(:ok)
    wait(8s)
    desk.set_network(:ok)
    wait(20s)
    expect desk.has_text(css("dialog"), "Someone has closed Roof again since.")
    expect desk.is_visible("Roof is closed") and site.line() == "Ann must stop"
    expect site.log().filter(line => line.contains("/ Area ")) == ["Admin / Area closed / Roof"]

    desk.click("Reopen now")
    expect site.line() == "Ann with Lena"
  })
}

test "a closing that races a reopening and a request leaves the area closed, and nobody working" {
  play(() => {
    site = new_site()
    (lena, ann) = (site.leader("Lena", [site.saw], 1), volunteer("Ann"))
    site.admin.send(Server.closures.close(first_area_id))
    simulate(only: [], () => {
      _ = tasks.map_index(3, i => match i {
        0 => site.admin.post_call(Server.closures.reopen(first_area_id, 1))
        1 => ann.client.post_call(Server.passes.request(ann.id, site.saw))
        else => lena.client.post_call(Server.closures.close(first_area_id))
      })
    })

    expect site.admin.send(Server.board.current()).areas[0].is_closed
    expect site.line() is "Ann paused" | "Ann must stop"
  })
}
