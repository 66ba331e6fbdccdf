import calls { Seen }
import test_tabs { BrowserTab, css }
import server/scenarios { wait }
import ./helpers { new_site }
import ./main { play }

with scenarios

// For Porch, Roof and Yard in turn.
fn in_sight(tab: BrowserTab) -> List<Text> {
  List.filled_by(
    3,
    at => tab.texts(css(".area-list li:nth-child({at + 1}) [aria-pressed=true]")).join(" "),
  )
}

test "sight goes both ways, isn't passed along, and is logged when it changes" with test_tabs {
  play(() => {
    site = new_site()
    (house, tab) = (site.lay_out_house(), site.admin.open_tab("/areas"))
    expect in_sight(tab) == ["Roof Yard", "Porch", "Porch"]
    tab.click("Porch is in sight of Roof")
    tab.click("Roof is in sight of Yard")
    expect in_sight(tab) == ["Yard", "Yard", "Porch Roof"]

    site.admin.send(Server.sight.mark_blocked(house.porch, house.roof))
    site.admin.send(Server.areas.remove(Seen.of(Area { id: house.roof, name: "Roof" })))
    expect site.log() == [
      "Admin / Sight changed / Porch and Yard: in sight",
      "Admin / Sight changed / Porch and Roof: in sight",
      "Admin / Sight changed / Porch and Roof: out of sight",
      "Admin / Sight changed / Roof and Yard: in sight",
    ]

    expect site.admin.send(Server.sight.mark_clear(house.yard, house.roof, 0)) fails e
      and e.message == "That area has been removed."
    expect site.admin.send(Server.sight.mark_blocked(house.yard, house.yard)) fails e
      and e.kind is :invalid
  })
}

test "a mark that was held up doesn't undo a later one that says out of sight" with test_tabs {
  play(() => {
    site = new_site()
    (house, tab) = (site.lay_out_house(), site.admin.open_tab("/areas"))
    tab.set_network(:offline)
    tab.click("Roof is in sight of Yard")
    site.admin.send(Server.sight.mark_clear(house.roof, house.yard, 0))
    site.admin.send(Server.sight.mark_blocked(house.roof, house.yard))
    tab.set_network(:ok)
    wait(20s)
    expect tab.has_text(css("body"), "Those have been marked as out of sight since.")
    expect in_sight(tab) == ["Roof Yard", "Porch", "Porch"]

    tab.click("Roof is in sight of Yard")
    expect in_sight(tab) == ["Roof Yard", "Porch Yard", "Porch Roof"]
  })
}
