import test_tabs { open_tab }
import server/scenarios { anonymous }
import ./account { join_by_form }
import ./main { play }

test "a new student finds an empty problem set, and a visitor finds nothing"
    with scenarios, test_tabs {
  play(() => {
    tab = open_tab("/")
    join_by_form(tab, "ann")
    expect tab.is_visible("No problems yet")
    tab.click("Account menu")
    tab.click("Sign out")
    expect tab.is_visible("Sign in")
    expect anonymous().send(Server.study.problem_set()) fails e and e.kind is :signed_out
  })
}
