import tasks
import test_tabs { css }
import server/scenarios { becomes_true, start }
import ./account { signed_in }
import ./helpers { Site, holder, new_site, volunteer }
import ./main { play, play_after }
import ./old_data { save_old_crew }
import ./page_helpers { request_tool }
import ./board

with scenarios

test "a coordinator adds, renames and removes areas, but not the last" with test_tabs {
  play(() => {
    tab = signed_in("admin").open_tab("/areas")
    expect tab.texts(css(".area-list strong")) == ["Main site"]
    tab.type("New area", " roof ")
    tab.click("Add area")
    tab.click("Rename Main site")
    tab.type("Name", "Yard")
    tab.click("Save")
    expect tab.texts(css(".area-list strong")) == ["roof", "Yard"]

    for name in ["Yard", "roof"] {
      tab.click("Remove {name}")
      tab.click("Remove")
    }

    expect tab.has_text(css("body"), "A site needs at least one area.")
    expect tab.texts(css(".area-list strong")) == ["roof"]
  })
}

test "an area is named by the same rules as a tool" with test_tabs {
  play(() => {
    admin = signed_in("admin")
    roof = admin.send(Server.areas.add("Roof"))
    refused: List<AreaName> = [" MAIN site ", "\u{3164}\u{FE0F}", "Up\nstairs", "\u{202E}fooR"]
    for name in refused {
      expect admin.send(Server.areas.add(name)) fails e and e.kind is :invalid
      expect admin.send(Server.areas.rename(roof, Edit.of("Roof", name))) fails e
        and e.kind is :invalid
    }

    expect admin.send(Server.areas.rename(roof, Edit.of("Roof", " ROOF"))) == "ROOF"
    tab = admin.open_tab("/areas")
    tab.type("New area", "x".repeat(41))
    tab.click("Add area")
    expect tab.is_visible("Name the area in up to 40 characters.")
    tab.click("Rename ROOF")
    tab.type("Name", "main site")
    tab.click("Save")
    expect tab.has_text(css("dialog"), "There's already an area with that name.")
  })
}

test "a site has no more than 20 areas, even when several are added at once" {
  play(() => {
    admin = signed_in("admin")
    simulate(only: [], () => {
      _ = tasks.map_index(22, i => {
        admin.post_call(Server.areas.add(AreaName.of("Plot {i}") else panic("that's short enough")))
      })
    })

    expect admin.send(Server.areas.list()).size == 20
    expect admin.send(Server.areas.add("Roof")) fails e
      and e.message == "A site can have up to 20 areas."
  })
}

test "an open board offers a new area at once" with test_tabs {
  play(() => {
    (site, tab) = (new_site(), volunteer("Ann").client.open_tab("/"))
    _ = site.admin.send(Server.areas.add("Roof"))
    expect becomes_true(
      2s,
      () => tab.texts(css("option")) == ["Choose an area", "Main site", "Roof"],
    )
  })
}

test "a screen that's out of date can't overwrite or remove a renamed area" {
  play(() => {
    admin = signed_in("admin")
    id = admin.send(Server.areas.add("Roof"))
    _ = admin.send(Server.areas.rename(id, Edit.of("Roof", "Attic")))
    expect admin.send(Server.areas.rename(id, Edit.of("Roof", "Porch"))) fails e
      and e.code == "changed_elsewhere"
    expect admin.send(Server.areas.remove(Seen.of(Area { id, name: "Roof" }))) fails e
      and e.code == "changed_elsewhere"
  })
}

test "an area can't be removed while a pass or a checked-in leader is in it" {
  play(() => {
    site = new_site()
    roof = site.lay_out_house().roof
    removal = Server.areas.remove(Seen.of(Area { id: roof, name: "Roof" }))
    (lena, ann) =
      (site.leader("Lena", [site.saw], 1, at: roof), holder("Ann", site.scaffold, at: roof))
    expect site.admin.send(removal) fails e and e.message == "Ann still has a pass for this area."
    ann.end_pass(1)
    expect site.admin.send(removal) fails e and e.message == "Lena is still checked in there."
    lena.check_out()
    site.admin.send(removal)
    expect lena.check_in(at: roof) fails e and e.message == "That area has been removed."
    expect ann.request(site.saw, at: roof) fails e and e.message == "That area has been removed."
  })
}

test "with several areas, a call has to say which, and a leader is only in one" {
  play(() => {
    site = new_site()
    house = site.lay_out_house()
    lena = site.leader("Lena", [site.saw], 1, at: house.yard)
    lena.check_in(at: house.yard)
    expect lena.check_in(at: house.porch) fails e
      and e.message == "Lena is already checked in at Yard."
    lena.check_out()
    expect lena.check_in() fails e and e.message == "Choose an area."
    expect volunteer("Ann").request(site.saw) fails e and e.message == "Choose an area."
  })
}

test "a volunteer chooses an area, and sees each tool's outlook there" with test_tabs {
  play(() => {
    site = new_site()
    house = site.lay_out_house()
    _ = (
      site.leader("Lena", [site.saw], 1, at: house.yard),
      holder("Bo", site.saw, at: house.porch),
    )
    _ = (
      site.leader("Mo", [site.scaffold], 1, at: house.roof),
      holder("Cy", site.saw, at: house.roof),
    )
    tab = volunteer("Ann").client.open_tab("/")
    expect tab.count(css(".tool-picker button")) == 0
    tab.type("Where will you work?", "Yard")
    expect tab.texts(css(".tool-picker small")) == ["Leaders full", "No leader in sight"]
    tab.type("Where will you work?", "Roof")
    expect tab.texts(css(".tool-picker small")) == ["No leader in sight, 1 waiting", "Ready now"]
    request_tool(tab, "Scaffold")
    expect site.line() == "Bo with Lena, Cy paused, Ann with Mo"
    expect site.log().last() == "Ann / Covered / Roof: Scaffold #3, with Mo"
  })
}

test "data from before there were areas opens as it was, all at Main site" with test_tabs {
  play_after(
    () => save_old_crew(),
    () => {
      start([])
      site = Site { admin: signed_in("admin"), saw: "saw", scaffold: "" }
      expect site.line() == "Ann with Lena, Bo with Lena, Cy paused"
      expect site.log() == ["Lena / Checked in / "]
      [main_site] = site.admin.send(Server.areas.list()) else panic("there should be one area")
      expect main_site.name == "Main site"
      expect site.admin.send(Server.areas.remove(Seen.of(main_site))) fails e and e.kind is :invalid

      tab = volunteer("Di").client.open_tab("/")
      expect tab.count(css("select")) == 0
      request_tool(tab, "Saw")
      expect site.line() == "Ann with Lena, Bo with Lena, Cy paused, Di paused"

      _ = site.admin.send(Server.areas.add("Roof"))
      shown = site.admin.send(Server.board.current())
      expect shown.passes.all(pass => pass.area == "Main site")
        and shown.leaders[0].area == "Main site"
    },
  )
}
