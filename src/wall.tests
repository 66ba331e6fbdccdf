// The wall display.
import test_tabs { BrowserTab, css }
import server/scenarios { becomes_true }
import ./closures
import ./helpers { Site, holder, lena_and_ann, new_site }
import ./leaders { Training }
import ./main { play }
import ./page_helpers { crew, tools_down }
import ./passes
import ./people
import ./shifts
import ./sight
import ./state
import ./tools { ToolDetails }
import ./board

with scenarios

fn names_in(wall: BrowserTab, area: Str) -> List<Text> {
  wall.texts(css("[aria-label=\"{area}\"] :is(h2, h3, strong)"))
}

test "the wall display follows the site, and has no buttons" with test_tabs {
  play(() => {
    site = new_site()
    (lena, _) = (site.leader("Lena", [site.saw], 1), holder("Ann", site.saw))
    wall = site.admin.open_tab("/wall")
    expect crew(wall, "Lena") == ["Ann"] and wall.count(css("main button")) == 0
    lena.check_out()
    expect becomes_true(2s, () => tools_down(wall) == ["Ann"])
    expect wall.count(css("main button")) == 0
  })
}

test "the wall display groups people by area, and marks one that's closed" with test_tabs {
  play(() => {
    site = new_site()
    house = site.lay_out_house()
    lena = site.leader("Lena", [site.saw], 3, at: house.porch)
    _ = (holder("Ann", site.saw, at: house.yard), holder("Bo", site.saw, at: house.roof))
    _ = holder("Cy", site.scaffold, at: house.yard)
    wall = site.admin.open_tab("/wall")
    expect names_in(wall, "Porch") == ["Porch", "Lena"]
    expect names_in(wall, "Roof") == ["Roof", "Lena", "Bo"]
    expect names_in(wall, "Yard") == ["Yard", "Lena", "Ann", "Paused", "Cy"]
    expect wall.texts(css("header.tag h3 + small"))
      == ["2 of 3", "2 of 3, stands at Porch", "2 of 3, stands at Porch"]
    expect wall.has_text(css(".paused"), "No leader for this tool is in sight")

    lena.client.send(Server.closures.close(house.roof))
    lena.check_out()
    expect becomes_true(2s, () => tools_down(wall) == ["Bo", "Ann"])
    expect wall.texts(css(".tools-down small")) == ["Saw at Roof · #2", "Saw at Yard · #1"]
    expect wall.texts(css(".wall-area h2")) == ["Roof is closed", "Yard"]
    expect wall.texts(css(".totals dd")) == ["0", "1", "0", "0"]
      and wall.count(css("main button")) == 0
  })
}

test "the wall display shows whoever signed it in as it would anyone" with test_tabs {
  play(() => {
    (site, lena, ann) = lena_and_ann()
    (mo, wall) = (site.leader("Mo", [site.saw], 2), ann.client.open_tab("/wall"))
    lena.check_out()
    in_crew = css("[aria-label=\"Mo's crew\"] li :is(strong, small)")
    expect becomes_true(
      2s,
      () => wall.texts(in_crew) == ["Ann", "Saw · #1", "Moved to this leader"],
    )
    mo.check_out()
    expect becomes_true(2s, () => tools_down(wall) == ["Ann"])
    expect wall.count(css("main button")) == 0
  })
}

// ## Fitting the screen

// How the same people are shared among three areas.
type Spread = all_in_one | by_crew | every_crew_everywhere

// `filler` makes each name up to 12 letters.
fn Site.walk_in(self, number: Int, filler: Str) -> Text {
  name = "{"ABCDEFGHIJKLMNOPQRSTUVWXYZ"[number..number + 1]}{filler}"
  @admin.send(Server.people.add_walk_in(state.UserName.of(name) else panic("that's a name")))
}

// It has 4 leaders, 12 people working, 6 paused and 2 under Tools down.
fn crowded_site(spread: Spread, filler: Str) -> Site {
  site = new_site()
  (desk, house) = (site.admin, site.lay_out_house())
  desk.send(Server.sight.mark_clear(house.yard, house.roof, 0))
  area_ids = [house.yard, house.porch, house.roof]

  // Each crew has a tool of its own. The fifth leader goes home, and nobody may watch the last
  // tool.
  for crew, size in [3, 3, 3, 3, 2, 6] {
    tool_id = desk.send(Server.tools.add(ToolDetails { name: tool_names[crew] }))
    leader_id = site.walk_in(20 + crew, filler)
    if crew < 5 {
      desk.send(Server.leaders.add(Training { tool_ids: [tool_id] }, leader_id))
      desk.send(Server.shifts.check_in(leader_id, none, area_ids[crew % 3]))
    }

    for place in 0..size {
      area = match spread {
        :all_in_one => 0
        :by_crew if crew < 5 => crew % 3
        else => place % 3
      }

      number = desk.send(Server.board.current()).passes.size
      _ = desk.send(Server.passes.request(site.walk_in(number, filler), tool_id, area_ids[area]))
    }

    if crew == 4 { desk.send(Server.shifts.check_out(leader_id)) }
  }

  site
}

const tool_names: List<state.ToolName> = [
  "Circular saw", "Miter saw", "Nail gun", "Power drill", "Access tower", "Concrete mixer",
]

test "a busy site fits a 1920 by 1080 wall, with names of 32 pixels" with test_tabs {
  set_time_limit(5m)
  (spread, filler) = (each(Spread.all), each("lexandrinna", "WWWWWWWWWWW"))
  play(() => {
    wall = crowded_site(spread, filler).admin.open_tab("/wall")
    wall.resize(1920, 1080)
    expect wall.texts(css(".totals dd")) == ["12", "6", "4", "0"]
    expect wall.count(css("main strong")) == 20 and tools_down(wall).size == 2
    screen = wall.bounding_box(css("main"))
    expect screen.y + screen.height <= 1080.0 and not wall.overflows_horizontally(css("html"))

    // A line is 1.15 times the size of its letters, so each name is on one line, and large enough.
    for box in wall.bounding_boxes(css("main :is(h3, strong)")) {
      expect 32.0 * 1.15 <= box.height < 64.0 and box.x + box.width <= 1920.0
    }
  })
}
