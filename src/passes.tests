// These scenes call the server directly, as anyone could.
import server/scenarios
import ./helpers { holder, new_site }
import ./main { play }

with scenarios

test "people move to make room, and a returned pass's place goes to the next in line" {
  play(() => {
    site = new_site()
    _ = site.leader("Lena", [site.saw, site.scaffold], 1)
    ann = holder("Ann", site.saw)
    _ = site.leader("Max", [site.saw], 1)
    expect site.line() == "Ann with Lena"

    _ = (holder("Bo", site.scaffold), holder("Cy", site.scaffold), holder("Di", site.saw))
    expect site.line() == "Ann with Max, Bo with Lena, Cy paused, Di paused"

    ann.client.send(Server.passes.end(1))
    ann.request(site.saw)
    expect site.line() == "Bo with Lena, Cy paused, Di with Max, Ann paused"
  })
}

test "when a leader steps away the latest pass stops, even if it's in another crew" {
  play(() => {
    site = new_site()
    lena = site.leader("Lena", [site.saw], 1)
    _ = (holder("Ann", site.saw), site.leader("Max", [site.saw, site.scaffold], 1))
    bo = holder("Bo", site.scaffold)
    lena.check_out()
    expect site.line() == "Ann with Max, Bo must stop"

    bo.client.send(Server.passes.confirm_tool_down(2))
    _ = holder("Cy", site.saw)
    expect site.line() == "Ann with Max, Bo paused, Cy paused"

    lena.check_in()
    expect site.line() == "Ann with Lena, Bo with Max, Cy paused"
  })
}
