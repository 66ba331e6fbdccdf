// When a name leaves Tools down, another's button may take its place under the finger.
import test_tabs { BrowserTab, css }
import server/scenarios { wait }
import ./account
import ./helpers { holder, lena_and_ann }
import ./main { play }

with scenarios

const not_counted = "That press didn't count"

// Wherever the pointer was left.
fn press(tab: BrowserTab) {
  tab.pointer_down()
  tab.pointer_up()
}

test "a second press in the same spot doesn't confirm the next person" with test_tabs {
  set_time_limit(2m)
  play(() => {
    (site, lena, _) = lena_and_ann()
    bo = holder("Bo", site.saw)
    lena.check_out()
    tab = lena.client.open_tab("/")
    tab.resize(390, 664)
    tab.hover("Ann's tool is down")
    press(tab)
    wait(600ms)
    press(tab)
    expect site.line() == "Ann paused, Bo must stop"
    expect tab.texts(css(".tools-down strong")) == ["Bo"]
    expect tab.has_text(css(".tools-down li"), not_counted)
    expect bo.client.send(Server.account.me()).must_stop
    expect not site.log().any(line => line.starts_with("Bo / Tool down"))

    wait(3s)
    tab.click("Bo's tool is down")
    expect site.line() == "Ann paused, Bo paused"
  })
}
