import test_tabs { css }
import server/scenarios
import ./helpers/accounts { joined, signed_in }
import ./main { play }

test "a teacher can add the samples once, as drafts" with scenarios, test_tabs {
  play(() => {
    teacher = signed_in("admin")
    expect joined("ann").send(Server.samples.add()) fails e and e.kind is :forbidden
    tab = teacher.open_tab("/")
    tab.click("Start with four sample problems")
    expect tab.texts(css(".about .badge")) == ["Draft", "Draft", "Draft", "Draft"]
    expect teacher.send(Server.samples.add()) fails e and e.kind is :invalid
  })
}
