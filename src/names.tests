import calls { Edit }
import server/scenarios
import ./account { joined }
import ./helpers { new_site }
import ./main { play }
import ./people

const taken = "That name is already listed. If this is someone else, add an initial."

test "nobody joins, is renamed or is invited under a listed person's name" with scenarios {
  play(() => {
    (site, ann, bo) = (new_site(), joined("Ann Lee"), joined("Bo"))
    expect account.join_as(" ann  lee ", "other") fails e and e.message == taken
    expect bo.send(Server.account.rename(Edit.of("Bo", "ANN LEE"))) fails e and e.message == taken
    invitation = Server.people.invite("Ann Lee", "new@example.com", :volunteer)
    expect site.admin.send(invitation) fails e and e.message == taken
    expect ann.send(Server.account.rename(Edit.of("Ann Lee", "ann lee"))) == "ann lee"
  })
}
