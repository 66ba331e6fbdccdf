import test_tabs { css, role }
import server/scenarios { TestClient, anonymous, checkpoint }
import ./account { address_of, mailed_code, signed_in }
import ./helpers { Site, holder, new_site, volunteer }
import ./main { play }
import ./people
import ./reset
import ./roles { Role }
import ./passes
import ./shifts

// Returns someone whom the admin has invited, and their account's id.
pub fn invited(name: Str, role: Role = :volunteer) -> (TestClient, Text) {
  (admin, since) = (signed_in("admin"), checkpoint())
  admin.send(Server.people.invite(name, address_of(name), role))
  anonymous().send(Server.reset.set_password(mailed_code(name, since), "a-password"))
  (signed_in(name), id_of(admin, name))
}

pub fn id_of(staff: TestClient, name: Str) -> Text {
  everyone = staff.send(Server.people.list())
  copy (everyone.first_where(it => it.email == address_of(name)) else panic("not listed")).id
}

test "an admin invites someone as a coordinator, demotes them, and disables them"
    with scenarios, test_tabs {
  play(() => {
    (office, since) = (signed_in("admin").open_tab("/account"), checkpoint())
    office.click("People")
    office.click("Invite someone")
    office.type("Their name", "ann")
    office.type("Their email", "ann@example.com")
    office.type("Their role", "coordinator")
    office.click("Invite")
    anonymous().send(Server.reset.set_password(mailed_code("ann", since), "a-password"))

    ann = signed_in("ann")
    expect ann.send(Server.people.list()).size == 2
    office.reload()
    expect office.texts(css("tbody td"))[5..9]
      == ["ann", "ann@example.com", "coordinator", "Active"]
    office.click("Manage ann")
    office.click("Make volunteer")
    expect ann.send(Server.people.list()) fails e and e.kind is :forbidden
    office.click("Manage ann")
    office.click("Disable")
    office.click(css("dialog .danger"))
    expect ann.send(Server.people.list()) fails e and e.kind is :signed_out
  })
}

test "coordinators can't give a role, or change their equals or an admin" with scenarios {
  play(() => {
    ((ann, _), _) = (invited("ann", :coordinator), invited("bo", :coordinator))
    inviting = Server.people.invite("cy", "cy@example.com", :coordinator)
    expect ann.send(inviting) fails e and e.kind is :forbidden
    for person in ann.send(Server.people.list()) {
      expect ann.send(Server.people.set_disabled(person.id, true)) fails e and e.kind is :forbidden
    }
  })
}

test "an admin can disable another, even the first, but not themselves" with scenarios {
  play(() => {
    ((ann, ann_id), first) = (invited("ann", :admin), signed_in("admin"))
    ann.send(Server.people.set_disabled(id_of(ann, "admin"), true))
    expect first.send(Server.people.list()) fails e and e.kind is :signed_out
    expect ann.send(Server.people.set_disabled(ann_id, true)) fails e and e.kind is :forbidden
  })
}

test "someone who is disabled stops leading, and loses their pass" with scenarios {
  play(() => {
    site = new_site()
    (lena, ann) = (site.leader("Lena", [site.saw], 1), holder("Ann", site.saw))
    _ = holder("Bo", site.saw)
    site.admin.send(Server.people.set_disabled(ann.id, true))
    expect site.line() == "Bo with Lena"
    expect site.admin.send(Server.passes.request(ann.id, site.saw)) fails e
      and e.message == "Ann's account is disabled."
    site.admin.send(Server.people.set_disabled(lena.id, true))
    expect site.line() == "Bo must stop"
    expect site.admin.send(Server.shifts.check_in(lena.id, none)) fails e and e.kind is :forbidden
  })
}

test "a coordinator adds a walk-in, gives them a pass, and removes them" with scenarios, test_tabs {
  play(() => {
    site = new_site()
    (_, desk) = (site.leader("Lena", [site.scaffold], 1), site.admin.open_tab("/people"))
    desk.click("Add a walk-in")
    desk.type("Their name", "lena")
    desk.click("Add")
    expect desk.has_text(css("dialog"), "That name is already listed.")
    desk.type("Their name", "Walt")
    desk.click("Add")
    expect desk.texts(css("tbody td"))[10..14] == ["Walt", "", "volunteer", "Walk-in"]

    desk.click("Board")
    desk.click("Give a pass")
    desk.type("Volunteer", "wa")
    desk.click(role(:option, "Walt"))
    desk.type("Tool", "Scaffold")
    desk.click("Add to the line")
    expect site.line() == "Walt with Lena"

    desk.click("People")
    desk.click("Manage Walt")
    expect desk.texts(css("[role=menuitem]")) == ["Remove"]
    desk.click("Remove")
    expect desk.has_text(css("dialog"), "put the tool down")
    desk.click(css("dialog .danger"))
    expect site.line() == "" and desk.texts(css("tbody strong")) == ["Admin", "Lena"]
  })
}

type Standing = walk_in | invitee | member | disabled

// Pat is working, unless they're disabled.
fn add_pat(site: Site, standing: Standing) {
  id = match standing {
    :walk_in => site.admin.send(Server.people.add_walk_in("Pat"))
    :invitee => {
      site.admin.send(Server.people.invite("Pat", address_of("pat"), :volunteer))
      id_of(site.admin, "pat")
    }
    :member | :disabled => volunteer("Pat").id
  }

  _ = (site.leader("Lena", [site.saw], 1), site.admin.send(Server.passes.request(id, site.saw)))
  if standing is :disabled { site.admin.send(Server.people.set_disabled(id, true)) }
}

test "all of a person's menu works, and asks before it ends their pass" with scenarios, test_tabs {
  set_time_limit(3m)
  (standing, place) = (each(Standing.all), each(0..4))
  play(() => {
    site = new_site()
    add_pat(site, standing)
    (before, desk) = (site.admin.send(Server.people.list()), site.admin.open_tab("/people"))
    desk.click("Manage Pat")
    choices = desk.texts(css("[role=menuitem]"))
    expect 1 <= choices.size <= 4
    desk.click(choices.get(place) else return)
    (line, was_asked) = (site.line(), desk.has_text(css("body"), "put the tool down"))
    if desk.is_visible(css("dialog .danger")) { desk.click(css("dialog .danger")) }
    expect site.admin.send(Server.people.list()) != before
    expect site.line() == line or was_asked
  })
}
