// What each tool says to someone who is thinking of switching.
import server/scenarios { move_clock }
import ./board
import ./board { Outlook }
import ./helpers { Worker, holder, new_site, volunteer }
import ./main { play }
import ./state
import ./switching { house_with_lena }

with scenarios

// The outlook and the count of people waiting, for Saw and then for Scaffold.
fn in_area(tools: [board.Tool], area_id: Str) -> List<(Outlook, Int)> {
  tools
    .flat_map(tool => tool.by_area.filter(it => it.area_id == area_id))
    .map(here => (here.outlook, here.waiting))
}

fn offers(worker: Worker, number: Int, area_id: Str) -> List<(Outlook, Int)> {
  in_area(worker.client.send(Server.board.preview_switch(number)), area_id)
}

test "someone's old work doesn't count against them" {
  play(() => {
    (site, house, _) = house_with_lena(limit: 1)
    ann = holder("Ann", site.saw, at: house.yard)
    expect in_area(volunteer("Bo").client.send(Server.board.current()).tools, house.yard)
      == [(:leaders_full, 0), (:leaders_full, 0)]
    expect offers(ann, 1, house.yard) == [(:has_room, 0), (:has_room, 0)]
  })
}

test "the place that they'd leave isn't ready for them if someone is waiting for it" {
  play(() => {
    (site, house, _) = house_with_lena(limit: 1)
    ann = holder("Ann", site.saw, at: house.yard)
    (_, cy) = (holder("Bo", site.scaffold, at: house.yard), holder("Cy", site.saw, at: house.roof))

    // Ann's own tool is still ready, since picking that changes nothing. Bo would have started.
    expect offers(ann, 1, house.yard) == [(:has_room, 0), (:leaders_full, 0)]
    expect offers(ann, 1, house.roof) == [(:leaders_full, 1), (:leaders_full, 0)]
    expect offers(cy, 3, house.yard) == [(:leaders_full, 0), (:leaders_full, 1)]
    expect offers(cy, 3, house.roof) == [(:leaders_full, 0), (:leaders_full, 0)]
  })
}

test "only those who may switch a pass get its outlooks, and there are none if it can't be" {
  play(() => {
    (site, house, lena) = house_with_lena()
    ann = holder("Ann", site.saw, at: house.yard)
    expect offers(lena, 1, house.yard) fails e and e.kind is :forbidden
    expect site.admin.send(Server.board.preview_switch(1)).size == 2

    _ = site.leader("Mo", [site.scaffold], 1, at: house.yard)
    lena.check_out()
    expect offers(ann, each(1, 2), house.yard).is_empty()
  })
}

test "no other tool is ready for someone who has reached the daily limit" {
  set_time_limit(2m)
  play(() => {
    (site, area_id) = (new_site(), state.first_area_id)
    ann = holder("Ann", site.saw)
    move_clock(11h)
    _ = site.leader("Lena", [site.saw, site.scaffold], 2)
    for number in 1..200 {
      expect offers(ann, number, area_id) == [(:has_room, 0), (:has_room, 0)]
      ann.switch(number, if number % 2 == 1 { site.scaffold } else { site.saw }, area_id)
    }

    expect offers(ann, 200, area_id) == [(:too_many_changes, 0), (:has_room, 0)]
    expect in_area(site.admin.send(Server.board.preview_switch(200)), area_id)
      == [(:has_room, 0), (:has_room, 0)]

    move_clock(11h)
    _ = site.leader("Mo", [site.saw, site.scaffold], 2)
    expect offers(ann, 200, area_id)[0] == (:too_many_changes, 0)
    move_clock(2h)
    expect offers(ann, 200, area_id)[0] == (:has_room, 0)
    ann.switch(200, site.saw, area_id)
    expect site.line() == "Ann with Mo"
  })
}
