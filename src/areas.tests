import tasks
import test_tabs { css }
import server/scenarios
import ./account { signed_in }
import ./main { play }

with scenarios

test "a coordinator adds, renames and removes areas, but not the last" with test_tabs {
  play(() => {
    tab = signed_in("admin").open_tab("/areas")
    expect tab.texts(css(".area-list strong")) == ["Main site"]
    tab.type("New area", " roof ")
    tab.click("Add area")
    tab.click("Rename Main site")
    tab.type("Name", "Yard")
    tab.click("Save")
    expect tab.texts(css(".area-list strong")) == ["roof", "Yard"]

    for name in ["Yard", "roof"] {
      tab.click("Remove {name}")
      tab.click("Remove")
    }

    expect tab.has_text(css("body"), "A site needs at least one area.")
    expect tab.texts(css(".area-list strong")) == ["roof"]
  })
}

test "an area is named by the same rules as a tool" with test_tabs {
  play(() => {
    admin = signed_in("admin")
    roof = admin.send(Server.areas.add("Roof"))
    refused: List<AreaName> = [" MAIN site ", "\u{3164}\u{FE0F}", "Up\nstairs", "\u{202E}fooR"]
    for name in refused {
      expect admin.send(Server.areas.add(name)) fails e and e.kind is :invalid
      expect admin.send(Server.areas.rename(roof, Edit.of("Roof", name))) fails e
        and e.kind is :invalid
    }

    expect admin.send(Server.areas.rename(roof, Edit.of("Roof", " ROOF"))) == "ROOF"
    tab = admin.open_tab("/areas")
    tab.type("New area", "x".repeat(41))
    tab.click("Add area")
    expect tab.is_visible("Name the area in up to 40 characters.")
    tab.click("Rename ROOF")
    tab.type("Name", "main site")
    tab.click("Save")
    expect tab.has_text(css("dialog"), "There's already an area with that name.")
  })
}

test "a site has no more than 20 areas, even when several are added at once" {
  play(() => {
    admin = signed_in("admin")
    simulate(only: [], () => {
      _ = tasks.map_index(22, i => {
        admin.post_call(Server.areas.add(AreaName.of("Plot {i}") else panic("that's short enough")))
      })
    })

    expect admin.send(Server.areas.list()).size == 20
    expect admin.send(Server.areas.add("Roof")) fails e
      and e.message == "A site can have up to 20 areas."
  })
}

test "a screen that's out of date can't overwrite or remove a renamed area" {
  play(() => {
    admin = signed_in("admin")
    id = admin.send(Server.areas.add("Roof"))
    _ = admin.send(Server.areas.rename(id, Edit.of("Roof", "Attic")))
    expect admin.send(Server.areas.rename(id, Edit.of("Roof", "Porch"))) fails e
      and e.code == "changed_elsewhere"
    expect admin.send(Server.areas.remove(Seen.of(Area { id, name: "Roof" }))) fails e
      and e.code == "changed_elsewhere"
  })
}
