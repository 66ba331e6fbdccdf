import calls { Edit }
import tasks
import test_tabs { BrowserTab, css, open_tab }
import server/scenarios { TestClient, anonymous, checkpoint, start }
import ./account { joined, mailed_code, signed_in }
import ./areas
import ./helpers { as_worker, new_site }
import ./main { play, play_after }
import ./old_data { save_old_names }
import ./passes
import ./people
import ./tools { ToolDetails }

const taken = "That name is already listed. If this is someone else, add an initial."

test "nobody joins, is renamed or is invited under a listed person's name" with scenarios {
  play(() => {
    (site, ann, bo) = (new_site(), joined("Ann Lee"), joined("Bo"))
    expect account.join_as(" ann  lee ", "other") fails e and e.message == taken
    expect bo.send(Server.account.rename(Edit.of("Bo", "ANN LEE"))) fails e and e.message == taken
    invitation = Server.people.invite("Ann Lee", "new@example.com", :volunteer)
    expect site.admin.send(invitation) fails e and e.message == taken
    expect ann.send(Server.account.rename(Edit.of("Ann Lee", "ann lee"))) == "ann lee"
  })
}

test "of several who ask for one name at once, just one gets it" with scenarios {
  play(() => {
    (admin, ann, bo) = (signed_in("admin"), joined("Ann"), joined("Bo"))
    replies = simulate(only: [], () => tasks.map_index(3, i => match i {
      0 => ann.post_call(Server.account.rename(Edit.of("Ann", "Cy")))
      1 => bo.post_call(Server.account.rename(Edit.of("Bo", "Cy")))
      else => admin.post_call(Server.people.invite("Cy", "cy@example.com", :volunteer))
    }))

    expect replies.map(reply => reply.status()).sorted() == [200, 400, 400]
    expect admin.send(Server.people.list()).count(person => person.name == "Cy") == 1
  })
}

// Returns the text that comes straight after a field.
fn reason_beside(tab: BrowserTab, field: Str) -> Text {
  parts = tab.texts(css("label, .field-error, button"))
  copy parts[(parts.find(field) else panic("no such field")) + 1]
}

test "a visitor only hears that a name is taken once they give the right code"
    with scenarios, test_tabs {
  play(() => {
    _ = joined("Ann Lee")
    codes: List<Text?> = [none, "000000"]
    for code in codes {
      used =
        anonymous().post_call(Server.account.join("Ann Lee", "a@example.com", "a-password", code))
      unused =
        anonymous().post_call(Server.account.join("Zoe", "b@example.com", "a-password", code))
      expect (used.status(), used.body) == (unused.status(), unused.body)
    }

    (tab, since) = (open_tab("/"), checkpoint())
    tab.click("Create an account")
    tab.type("Email", "other@example.com")
    tab.type("Name", "Ann Lee")
    tab.type("Password", "a-password")
    tab.click("Join")
    tab.type("Code", mailed_code("other", since))
    for name in ["Ann Lee", "ann lee", "ANN LEE", "Ann  Lee", "Admin", "admin"] {
      tab.type("Name", name)
      tab.click("Join")
      expect reason_beside(tab, "Name") == taken
    }

    tab.type("Name", "Ann Lee B")
    tab.click("Join")
    expect tab.has_text(css(".account-link"), "Ann Lee B")
  })
}

test "each form gives its reason beside the name" with scenarios, test_tabs {
  play(() => {
    (_, tab) = (joined("Ann"), new_site().admin.open_tab("/account"))
    tab.type("Your name on the board", "ann")
    tab.click("Change name")
    expect reason_beside(tab, "Your name on the board") == taken

    tab.click("People")
    tab.click("Invite someone")
    tab.type("Their name", "ann")
    tab.type("Their email", "new@example.com")
    tab.click("Invite")
    expect reason_beside(tab, "Their name") == taken

    tab.click("Cancel")
    tab.click("Tools")
    tab.type("New tool", "\u{3164}")
    tab.click("Add tool")
    expect reason_beside(tab, "New tool") == invisible
    tab.click("Edit Saw")
    tab.type("Name", "\u{3164}")
    tab.click("Save")
    expect reason_beside(tab, "Name") == invisible
  })
}

test "a person, a tool and an area may share a name, but two tools or two areas can't"
    with scenarios {
  play(() => {
    admin = new_site().admin
    _ = admin.send(Server.areas.add("Roof"))
    id = admin.send(Server.tools.add(ToolDetails { name: " Roof " }))
    _ = admin.send(Server.people.add_walk_in("Roof"))
    renaming = Edit.of(ToolDetails { name: "Roof" }, ToolDetails { name: " ROOF " })
    expect admin.send(Server.tools.update(id, renaming)).name == "ROOF"
    expect admin.send(Server.tools.list())[0].details.name == "ROOF"
    expect admin.send(Server.tools.add(ToolDetails { name: "roof" })) fails e
      and (e.message, e.field) == ("There's already a tool with that name.", "name")
    expect admin.send(Server.areas.add("roof")) fails e
      and (e.message, e.field) == ("There's already an area with that name.", "name")
  })
}

fn save_awkward_names() {
  save_old_names(
    [("first", "Ann", :volunteer), ("second", "Ann", :volunteer), ("boss", "Admin", :admin)],
    state.Tool { name: "Miter\nsaw", kind: :saw },
  )
}

test "names from an earlier release stay, and block nobody's work" with scenarios {
  play_after(
    () => save_awkward_names(),
    () => {
      start([])
      admin = signed_in("admin")
      tool = copy admin.send(Server.tools.list())[0]
      for client in [signed_in("first"), signed_in("second")] {
        ann = as_worker(client)
        ann.end_pass(client.send(Server.passes.request(ann.id, tool.id)))
        expect client.send(Server.account.rename(Edit.of("Ann", "Ann"))) == "Ann"
      }

      as_machine = ToolDetails { name: "Miter\nsaw", kind: :machine }
      expect admin.send(Server.tools.update(tool.id, Edit.of(tool.details, as_machine)))
        == as_machine
      expect admin.send(Server.people.list()).map(person => copy person.name).sorted()
        == ["Admin", "Admin 2", "Ann", "Ann"]
    },
  )
}

// ## Names that can be read

const invisible = "A name needs at least one visible character."
const broken = "A name can't have a line break or any other control character."

test "a name can't be invisible, or have a line break" with scenarios {
  play(() => {
    admin = signed_in("admin")
    for (name, reason) in [("\u{3164}", invisible), ("a\nb", broken)] {
      expect account.join_as(name, "ann") fails e and e.message == reason
      expect admin.send(Server.tools.add(ToolDetails { name })) fails e and e.message == reason
    }
  })
}

type Way = join | rename | invite | add_walk_in | add_tool | rename_tool

// Returns why the name is refused, or none if it's saved. `number` makes each address a new one.
fn refusal_of(admin: TestClient, way: Way, name: Str, number: Int) -> Text? {
  {
    match way {
      :join => account.join_as(name, "new{number}")
      :rename => {
        was = admin.send(Server.account.me()).name
        _ = admin.send(Server.account.rename(Edit.of(was, name)))
      }
      :invite => admin.send(Server.people.invite(name, "new{number}@example.com", :volunteer))
      :add_walk_in => _ = admin.send(Server.people.add_walk_in(name))
      :add_tool => _ = admin.send(Server.tools.add(ToolDetails { name }))
      :rename_tool => {
        tool = copy admin.send(Server.tools.list())[0]
        _ = admin.send(Server.tools.update(tool.id, Edit.of(tool.details, ToolDetails { name })))
      }
    }
  } catch e {
    expect e.kind is :invalid and e.field == "name"
    return copy e.message
  }

  none
}

const unseen = "\u{AD}\u{34F}\u{115F}\u{1160}\u{180E}\u{200B}\u{200D}\u{200E}\u{2060}\u{2800}"
  + "\u{3164}\u{FE0F}\u{FEFF}\u{FFA0}\u{FFF9}\u{E0041}"

const controls = "\u{0}\t\n\u{B}\u{C}\r\u{1B}\u{7F}\u{85}\u{9F}\u{2028}\u{2029}\u{202E}\u{2067}"

test "however a name is given, it's accepted just if it can be read" with scenarios {
  set_time_limit(3m)
  way = each(Way.all)

  // The last two have joiners, as Persian and many emoji do.
  good: List<Text> = ["José", "李明", "O'Neil", "\u{639}\u{200C}\u{631}", "👩\u{200D}🔧"]
  var cases: List<(Text, Text?)> = good.map(name => (copy name, none))
  for char in unseen.chars {
    cases += [("{char}", invisible), ("{char} {char}", invisible)]
  }

  for char in controls.chars { cases += [("a{char}b", broken), ("ab{char}", broken)] }

  cases.retain(((name, _)) => not name.is_blank())  // A name's type already refuses those.
  play(() => {
    admin = new_site().admin
    for number, (name, reason) in cases { expect refusal_of(admin, way, name, number) == reason }
  })
}

test "a character that can't be seen doesn't make a name a different one" with scenarios {
  play(() => {
    (admin, _) = (signed_in("admin"), joined("Ann Lee"))
    for char in unseen.chars {
      for name in ["{char}Ann Lee", "Ann {char} Lee", "Ann Lee{char}"] {
        expect refusal_of(admin, :rename, name, 0) == taken
      }
    }

    for gap in "\u{A0}\u{2800}\u{3000}\u{3164}".chars {
      expect refusal_of(admin, :rename, "Ann{gap}Lee", 0) == taken
    }
  })
}
