import test_tabs { css }
import server/scenarios
import ./account { signed_in }
import ./main { play }

with scenarios

test "a coordinator adds, renames and removes tools" with test_tabs {
  play(() => {
    tab = signed_in("admin").open_tab("/tools")
    tab.click("Start with the usual five")
    tab.type("New tool", " mixer ")
    tab.type("Kind of work", "masonry")
    tab.click("Add tool")
    tab.click("Edit Scaffold")
    tab.type("Name", "Access tower")
    tab.click("Save")
    tab.click("Remove Nail gun")
    tab.click("Remove")
    expect tab.texts(css(".tool-list strong"))
      == ["Access tower", "Circular saw", "Miter saw", "mixer", "Power drill"]
    expect tab.texts(css(".tool-list small"))
      == ["Working at height", "Cutting", "Cutting", "Masonry", "Drilling"]
  })
}

test "two tools can't share a name, however it's typed" with test_tabs {
  play(() => {
    admin = signed_in("admin")
    for _ in 0..2 { admin.send(Server.tools.add_usual()) }
    tab = admin.open_tab("/tools")
    tab.type("New tool", " SCAFFOLD")
    tab.click("Add tool")
    expect tab.is_visible("There's already a tool with that name.")
    expect admin.send(Server.tools.list()).size == 5
  })
}

test "a screen that's out of date can't overwrite or remove a renamed tool" {
  play(() => {
    admin = signed_in("admin")
    details = ToolDetails { name: "Saw" }
    id = admin.send(Server.tools.add(details))
    _ = admin.send(Server.tools.update(id, Edit.of(details, ToolDetails { name: "Jigsaw" })))
    late_edit = Edit.of(details, ToolDetails { name: "Band saw" })
    expect admin.send(Server.tools.update(id, late_edit)) fails e and e.code == "changed_elsewhere"
    expect admin.send(Server.tools.remove(Seen.of(Tool { id, details }))) fails e
      and e.code == "changed_elsewhere"
  })
}
