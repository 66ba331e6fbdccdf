import test_tabs { css, role }
import server/scenarios
import ./account { signed_in }
import ./main { play }
import ./people { invited }

with scenarios

test "a coordinator records a leader, changes their training, and removes them" with test_tabs {
  play(() => {
    (admin, _) = (signed_in("admin"), invited("Lena"))
    admin.send(Server.tools.add_usual())
    tab = admin.open_tab("/leaders")
    tab.click("Add a leader")
    tab.type("Person", "le")
    tab.click(role(:option, "Lena"))
    for tool in ["Scaffold", "Miter saw"] {
      tab.type("Tools they can supervise", tool)
      tab.click(role(:option, tool))
    }

    tab.click("Save")
    expect tab.texts(css("tbody td"))[..4] == ["Lena", "Miter saw, Scaffold", "3", "Away"]

    tab.click("Edit Lena")
    tab.press_in("Tools they can supervise", "backspace")
    tab.type("People they can watch at once", "0")
    tab.click("Save")
    expect tab.is_visible("Choose a number from 1 to 50.")
    tab.type("People they can watch at once", "2")
    tab.click("Save")
    expect tab.texts(css("tbody td"))[..4] == ["Lena", "Miter saw", "2", "Away"]

    tab.click("Remove Lena")
    tab.click("Remove")
    expect tab.is_visible("Nobody is a leader yet.")
  })
}

test "a leader is a real person with real tools, and one coordinator can't undo another's record" {
  play(() => {
    (admin, (_, lena)) = (signed_in("admin"), invited("Lena"))
    saw = admin.send(Server.tools.add(tools.ToolDetails { name: "Saw" }))
    training = Training { tool_ids: [saw], limit: 2 }
    expect admin.send(Server.leaders.add(training, "nobody")) fails e and e.kind is :not_found
    expect admin.send(Server.leaders.add(Training { tool_ids: ["axe"] }, lena)) fails e
      and e.kind is :not_found
    expect admin.send(Server.leaders.add(Training {}, lena)) fails e
      and e.message == "Choose at least one tool."

    admin.send(Server.leaders.add(training, lena))
    expect admin.send(Server.leaders.add(training, lena)) fails e
      and e.message == "Lena is already a leader."
    _ = admin.send(Server.leaders.update(lena, Edit.of(training, Training {
      ..training,
      limit: 1,
    })))

    late_edit = Edit.of(training, Training { ..training, limit: 5 })
    expect admin.send(Server.leaders.update(lena, late_edit)) fails e
      and e.code == "changed_elsewhere"
  })
}
