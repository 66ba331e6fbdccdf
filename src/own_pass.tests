// What a volunteer is told about their own pass.
import test_tabs { css }
import server/scenarios { becomes_true, wait }
import ./helpers { busy_site, holder, new_site, volunteer }
import ./main { play }
import ./page_helpers { crew, instruction, is_green, request_tool }
import ./tools

with scenarios

test "a volunteer sees what's ready, and their place in that tool's line" with test_tabs {
  play(() => {
    site = busy_site()
    _ = holder("Ed", site.admin.send(Server.tools.add(tools.ToolDetails { name: "Drill" })))
    tab = volunteer("Flo").client.open_tab("/")
    expect tab.texts(css(".tool-picker strong")) == ["Drill", "Saw", "Scaffold"]
    expect tab.texts(css(".tool-picker small"))
      == ["No leader here, 1 waiting", "Ready now", "Leaders full, 1 waiting"]

    request_tool(tab, "Scaffold")
    expect instruction(tab)
      == ["Please wait", "Its leaders are full. You're number 2 in line for it."]
    expect tab.has_text(css(".ticket header"), "Scaffold")
      and tab.has_text(css(".ticket header"), "#6")
    tab.click("Return my pass")
    tab.click("Give it up")
    request_tool(tab, "Saw")
    expect instruction(tab) == ["Work with Max", "Stay where they can see you."]
    expect crew(tab, "Max") == ["Ann", "Flo (you)"]
    tab.click("Return my pass")
    expect crew(tab, "Max") == ["Ann"]
  })
}

test "a place in line counts only those waiting in the same area, and names it" with test_tabs {
  play(() => {
    site = new_site()
    house = site.lay_out_house()
    ann = holder("Ann", site.saw, at: house.roof)
    (bo, cy) = (holder("Bo", site.saw, at: house.yard), holder("Cy", site.saw, at: house.yard))
    expect [ann, bo, cy].map(worker => copy instruction(worker.client.open_tab("/"))[1]) == [
      "No leader for this tool is in sight. You're first in line for it at Roof.",
      "No leader for this tool is in sight. You're first in line for it at Yard.",
      "No leader for this tool is in sight. You're number 2 in line for it at Yard.",
    ]
  })
}

test "a volunteer is told when they're moved, stopped and covered again" with test_tabs {
  set_time_limit(2m)
  play(() => {
    site = new_site()
    lena = site.leader("Lena", [site.saw], 1)
    tab = holder("Ann", site.saw).client.open_tab("/")
    max = site.leader("Max", [site.saw], 1)
    lena.check_out()
    moved: List<Text> = [
      "Work with Max",
      "You've been moved from Lena. Find Max before you carry on.",
    ]
    expect becomes_true(2s, () => instruction(tab) == moved)

    max.check_out()
    wait(2s)
    expect instruction(tab)[0] == "Put your tool down" and tab.title() == "Put your tool down"
    expect tab.count(css(".ticket.stop")) == 1 and not is_green(tab)
    tab.click("My tool is down")
    expect instruction(tab)
      == ["Please wait", "No leader here for this tool. You're first in line for it."]
    expect tab.count(css(".ticket.stop")) == 0 and not is_green(tab)

    lena.check_in()
    expect becomes_true(
      2s,
      () => instruction(tab) == ["Work with Lena", "Stay where they can see you."],
    )
  })
}

test "a request is made once, whatever the network does" with test_tabs {
  play(() => {
    (site, tab) = (new_site(), volunteer("Ann").client.open_tab("/"))
    tab.set_network(each(:lost_request(1), :lost_reply(1), :repeat(5s)))
    request_tool(tab, "Saw")
    wait(45s)
    expect site.line() == "Ann paused" and instruction(tab)[0] == "Please wait"
    expect not tab.has_text(css("body"), "already has")
  })
}
