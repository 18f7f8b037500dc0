import tasks
import test_tabs { css, open_tab }
import server/scenarios { anonymous, checkpoint, kill, start }
import ./account
import ./helpers/accounts {
  id_of, invited, joined, mailed_code, names_listed, send_invitation, signed_in,
}
import ./main { play }
import ./reset
import ./roles { Role }
import ./scores

test "an admin invites someone as a teacher, demotes them, and disables them"
    with scenarios, test_tabs {
  play(() => {
    (office, since) = (signed_in("admin").open_tab("/account"), checkpoint())
    office.click("People")
    office.type("Their name", "ann")
    office.type("Their email", "ann@example.com")
    office.type("Their role", "teacher")
    office.click("Invite")
    anonymous().send(Server.reset.set_password(mailed_code("ann", since), "a-password"))

    ann = signed_in("ann")
    expect ann.send(Server.people.list()).size == 2
    office.click("Manage ann@example.com")
    office.click("Make student")
    expect ann.send(Server.people.list()) fails e and e.kind is :forbidden
    office.click("Manage ann@example.com")
    office.click("Disable")
    expect office.texts(css("tbody tr"))
      == ["Admin admin@example.com Admin", "ann Disabled ann@example.com Student"]
    expect ann.send(Server.people.list()) fails e and e.kind is :signed_out
  })
}

test "a teacher can't give a role, or change their equals or an admin" with scenarios {
  play(() => {
    ((ann, _), _) = (invited("ann", :teacher), invited("bo", :teacher))
    inviting = Server.people.invite("cy", "cy@example.com", :teacher)
    expect ann.send(inviting) fails e and e.kind is :forbidden
    for person in ann.send(Server.people.list()) {
      expect ann.send(Server.people.set_disabled(person.id, true)) fails e and e.kind is :forbidden
    }
  })
}

test "an admin can disable another, even the first, but not themselves" with scenarios {
  play(() => {
    ((ann, ann_id), first) = (invited("ann", :admin), signed_in("admin"))
    expect ann.send(Server.people.set_disabled(id_of(ann, "admin"), true)) == 0
    expect first.send(Server.people.list()) fails e and e.kind is :signed_out
    expect ann.send(Server.people.set_disabled(ann_id, true)) fails e and e.kind is :forbidden
  })
}

test "withdrawing an invitation ends its link, and frees the address" with scenarios, test_tabs {
  play(() => {
    admin = signed_in("admin")
    (link, kept) = (
      send_invitation(admin, "ann", each(Role.student, Role.teacher)),
      send_invitation(admin, "bo"),
    )
    office = admin.open_tab("/people")
    office.click("Manage ann@example.com")
    office.click("Withdraw invitation")
    expect office.texts(css("tbody tr"))
      == ["Admin admin@example.com Admin", "bo Invited bo@example.com Student"]

    kill()
    start([])
    expect admin.send(Server.scores.mark_book(none)).scores.map(score => score.name) == ["bo"]
    expect anonymous().send(Server.reset.set_password(link.code, "a-password")) fails e
      and e.kind is :invalid
    anonymous().send(Server.reset.set_password(kept.code, "a-password"))

    // The role that she was offered has gone too.
    expect joined("ann").send(Server.account.profile()).role is :student
  })
}

test "a teacher can only withdraw a student's invitation, and a student nobody's" with scenarios {
  play(() => {
    (admin, (tess, _), sam) = (signed_in("admin"), invited("tess", :teacher), joined("sam"))
    role = each(Role.student, Role.teacher, Role.admin)
    withdrawing = Server.people.withdraw(send_invitation(admin, "ann", role).member_id)
    expect anonymous().send(withdrawing) fails e and e.kind is :signed_out
    expect sam.send(withdrawing) fails e and e.kind is :forbidden
    if role is :student {
      tess.send(withdrawing)
    } else {
      expect tess.send(withdrawing) fails e and e.kind is :forbidden
      expect names_listed(admin) == ["Admin", "tess", "sam", "ann"]
      admin.send(withdrawing)
    }

    expect names_listed(admin) == ["Admin", "tess", "sam"]
  })
}

test "a list that's out of date can't withdraw someone who has an account" with scenarios {
  play(() => {
    (admin, (ann, _), bo) = (signed_in("admin"), invited("ann"), joined("bo"))
    for name in ["ann", "bo"] {
      expect admin.send(Server.people.withdraw(id_of(admin, name))) fails e and e.code == "in_use"
    }

    expect ann.send(Server.account.profile()).name == "ann"
    expect bo.send(Server.account.profile()).name == "bo"
  })
}

test "if accepting races a withdrawal, just one of them goes through" with scenarios {
  play(() => {
    (admin, ann) = (signed_in("admin"), anonymous())
    link = send_invitation(admin, "ann")
    accepter = each(0, 1)
    replies = simulate(only: [], () => {
      tasks.map_index(2, i => if i == accepter {
        ann.post_call(Server.reset.set_password(link.code, "a-password"))
      } else {
        admin.post_call(Server.people.withdraw(link.member_id))
      })
    })

    is_in = replies[accepter].status() == 200
    expect replies[1 - accepter].status() == if is_in { 409 } else { 200 }
    expect names_listed(admin).has("ann") == is_in
    signing_in = Server.account.sign_in("ann@example.com", "a-password")
    expect (anonymous().post_call(signing_in).status() == 200) == is_in
  })
}
