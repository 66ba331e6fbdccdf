// One day on a site with three areas, as its people see it. Each stage starts from the one before.
import calls { Seen }
import test_tabs { BrowserTab, css }
import server/scenarios { kill, start }
import ./areas
import ./closures
import ./helpers { House, Site, Worker, holder, new_site }
import ./main { play }
import ./page_helpers { choose_area, handovers }
import ./sight

with scenarios

data Day { site: Site, house: House, lena: Worker, mo: Worker, ann: Worker, bo: Worker, cy: Worker }

fn choices(tab: BrowserTab) -> List<Text> { tab.texts(css(".area-choices :is(strong, small)")) }
fn advice(worker: Worker) -> Text { worker.client.open_tab("/").texts(css(".ticket p"))[0] }

fn start_day() -> Day {
  site = new_site()
  house = site.lay_out_house()
  (lena, mo) =
    (site.away_leader("Lena", [site.saw, site.scaffold], 2), site.away_leader("Mo", [site.saw], 1))
  lena.check_in(at: house.yard)
  ann = holder("Ann", site.scaffold, at: house.roof)
  (bo, cy) = (holder("Bo", site.saw, at: house.yard), holder("Cy", site.saw, at: house.yard))
  expect site.line() == "Ann paused, Bo with Lena, Cy with Lena"
  expect advice(ann) == "No leader for this tool is in sight. You're first in line for it at Roof."
  Day { site, house, lena, mo, ann, bo, cy }
}

fn Day.lena_moves_to_porch(self) {
  (tab, entry_count) = (@lena.client.open_tab("/"), @site.log().size)
  tab.click(css(".shift > button", text: "Move"))
  expect choices(tab)
    == ["Porch", "1 would start, 1 would stop", "Roof", "1 would start, 2 would stop"]
  expect tab.is_disabled("Move to …")
  choose_area(tab, "Porch")
  expect handovers(tab) == ["Cy", "Has to stop"]
  tab.click("Move to Porch")
  expect tab.count(css("dialog")) == 0
  expect @site.line() == "Ann with Lena, Bo with Lena, Cy must stop"
  expect tab.texts(css(".tools-down :is(strong, small)")) == ["Cy", "Saw at Yard · #3"]
  expect tab.texts(css(".totals dd")) == ["2", "0", "1", "0"]
  expect @site.log()[entry_count..] == [
    "Lena / Changed area / Yard to Porch",
    "Ann / Covered / Roof: Scaffold #1, with Lena",
    "Cy / Told to stop / Yard: Saw #3",
  ]
}

fn Day.mo_arrives(self) {
  tab = @site.admin.open_tab("/")
  tab.click("Check in Mo")
  expect choices(tab) == [
    "Porch",
    "1 would start, 0 would stop",
    "Roof",
    "0 would start, 0 would stop",
    "Yard",
    "1 would start, 0 would stop",
  ]
  choose_area(tab, "Roof")
  tab.click("Check in at Roof")
  expect @site.line() == "Ann with Lena, Bo with Lena, Cy must stop"

  tab.click("Move Mo")
  choose_area(tab, "Yard")
  expect tab.has_text(css("dialog"), "Nobody has to stop or move.")
  tab.click("Move to Yard")
  expect @site.line() == "Ann with Lena, Bo with Lena, Cy with Mo"
}

fn Day.di_and_ed_ask(self) {
  @cy.end_pass(3)
  entry_count = @site.log().size
  _ = holder("Di", @site.saw, at: @house.roof)
  expect @site.log()[entry_count..] == [
    "Bo / Moved / Yard: Saw #2, with Mo",
    "Di / Requested / Roof: Saw #4",
    "Di / Covered / Roof: Saw #4, with Lena",
  ]

  expect advice(holder("Ed", @site.saw, at: @house.porch)).starts_with("Its leaders are full.")
  expect @site.line() == "Ann with Lena, Bo with Mo, Di with Lena, Ed paused"
}

fn Day.roof_is_closed_and_reopened(self) {
  expect @bo.client.send(Server.closures.close(@house.roof)) fails e and e.kind is :forbidden
  expect @bo.client.open_tab("/").count(css(".open-areas")) == 0
  tab = @mo.client.open_tab("/")
  tab.click("Close Roof")
  tab.click("Close now")
  expect @site.line() == "Ann must stop, Bo with Mo, Di must stop, Ed with Lena"

  kill()
  start([])
  tab.reload()
  expect tab.texts(css(".closed-area")) == ["Roof is closed"] and not tab.is_visible("Reopen Roof")
  expect @mo.client.send(Server.closures.reopen(@house.roof, 1)) fails e and e.kind is :forbidden

  desk = @site.admin.open_tab("/")
  desk.click("Reopen Roof")
  expect handovers(desk) == ["Ed", "Has to stop"]
  desk.click("Reopen now")
  expect @site.line() == "Ann with Lena, Bo with Mo, Di with Lena, Ed must stop"
  expect @site.log().filter(line => line.contains("/ Area "))
    == ["Mo / Area closed / Roof", "Admin / Area reopened / Roof"]
}

fn Day.roof_goes_out_of_sight(self) {
  @site.admin.send(Server.sight.mark_blocked(@house.porch, @house.roof))
  expect @site.line() == "Ann must stop, Bo with Mo, Di must stop, Ed with Lena"
  expect @ann.me().must_stop
  roof = areas.Area { id: @house.roof, name: "Roof" }
  expect @site.admin.send(Server.areas.remove(Seen.of(roof))) fails e and e.kind is :invalid
  expect @site.admin.send(Server.areas.add(" yard ")) fails e and e.kind is :invalid
}

test "a leader watches only what they can see, all day" with test_tabs {
  set_time_limit(3m)
  play(() => {
    day = start_day()
    day.lena_moves_to_porch()
    day.mo_arrives()
    day.di_and_ed_ask()
    day.roof_is_closed_and_reopened()
    day.roof_goes_out_of_sight()
  })
}
