// Follows the example in README.md, so change the two together.
import test_tabs { css, open_tab, role }
import server/scenarios
import ./account { sign_in_by_form }
import ./main { play }
import ./page_helpers { crew, handovers, tools_down }

test "an admin takes an empty site to a covered pass, and then to Tools down"
    with scenarios, test_tabs {
  play(() => {
    tab = open_tab("/")
    sign_in_by_form(tab, "admin", "a-password")
    tab.click("Tools")
    tab.click("Start with the usual five")

    tab.click("People")
    for name in ["Lena", "Ann"] {
      tab.click("Add a walk-in")
      tab.type("Their name", name)
      tab.click("Add")
    }

    tab.click("Leaders")
    tab.click("Add a leader")
    for (field, choice) in [("Person", "Lena"), ("Tools they can supervise", "Circular saw")] {
      tab.type(field, choice)
      tab.click(role(:option, choice))
    }

    tab.click("Save")
    tab.click("Board")
    tab.click("Check in Lena")

    tab.click("Give a pass")
    tab.type("Volunteer", "Ann")
    tab.click(role(:option, "Ann"))
    tab.type("Tool", "Circular saw")
    tab.click("Add to the line")
    expect crew(tab, "Lena") == ["Ann"]

    tab.click("Check out Lena")
    expect handovers(tab) == ["Ann", "Has to stop"]
    tab.click("Check out now")
    expect tools_down(tab) == ["Ann"]

    tab.click("Ann's tool is down")
    expect tools_down(tab) == [] and tab.texts(css(".waiting strong")) == ["Ann"]
  })
}
