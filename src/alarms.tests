import server/scenarios { kill, start, wait }
import ./account
import ./helpers { Worker, holder, new_site }
import ./main { play }
import ./passes

with scenarios

fn ended_pass(worker: Worker) -> Int? { worker.client.send(Server.account.me()).ended_pass }

test "an alarm outlasts a restart, and ends after an hour" {
  set_time_limit(2m)
  play(() => {
    site = new_site()
    (lena, ann) = (site.leader("Lena", [site.saw], 1), holder("Ann", site.saw))
    lena.client.send(Server.passes.end(1))
    kill()
    wait(59m)
    start([])
    wait(55s)
    expect ended_pass(ann) == 1
    wait(10s)
    expect ended_pass(ann) is none
  })
}

test "nobody else can dismiss an alarm, and nor can a press that was meant for an earlier one" {
  play(() => {
    site = new_site()
    (lena, ann) = (site.leader("Lena", [site.saw], 1), holder("Ann", site.saw))
    lena.client.send(Server.passes.end(1))
    ann.request(site.saw)
    expect ended_pass(ann) is none
    lena.client.send(Server.passes.end(2))
    ann.client.send(Server.passes.dismiss_alarm(1))
    site.admin.send(Server.passes.dismiss_alarm(2))
    expect ended_pass(ann) == 2
    ann.client.send(Server.passes.dismiss_alarm(2))
    expect ended_pass(ann) is none
  })
}
