import test_tabs { open_tab }
import server/scenarios { anonymous, checkpoint }
import ./helpers/accounts { invited, joined, mailed_code, post_join, signed_in }
import ./helpers/screens { sign_in_by_form }
import ./main { play }
import ./people

test "signing in takes the right password, which its owner can change" with scenarios, test_tabs {
  play(() => {
    (_, tab) = (joined("ann"), open_tab("/"))
    sign_in_by_form(tab, "ann", "a-wrong-one")
    expect tab.is_visible("Those details don't match an account.")
    sign_in_by_form(tab, "ann", "a-password")
    tab.visit("/account")
    tab.type("Current password", "a-password")
    tab.type("New password", "another-password")
    tab.click("Change password")
    expect tab.is_visible("Your password has been changed.")
  })
}

test "nobody joins without the code that was mailed to their address" with scenarios {
  play(() => {
    since = checkpoint()
    _ = post_join("ann", none)
    expect post_join("bo", mailed_code("ann", since)).contains("That code is wrong")
    expect anonymous().send(Server.account.sign_in("bo@example.com", "a-password")) fails _
  })
}

test "once a teacher closes joining, only an invitation gets someone in" with scenarios, test_tabs {
  play(() => {
    (ann, since) = (joined("ann"), checkpoint())
    _ = post_join("bo", none)
    code = mailed_code("bo", since)
    signed_in("admin").open_tab("/people").click("Let students create their own accounts")

    expect ann.send(Server.people.set_joining(true)) fails e and e.kind is :forbidden
    expect post_join("bo", code).contains("Ask your teacher to invite you.")
    expect post_join("cy", none).contains("Ask your teacher to invite you.")
    expect invited("di").0.send(Server.account.profile()).role is :student
  })
}
