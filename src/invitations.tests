import test_tabs { css }
import server/scenarios { anonymous, kill, start }
import ./account { joined, signed_in }
import ./main { play }
import ./people { Link, invited, names_listed, send_invitation }
import ./reset
import ./roles { Role }

with scenarios

// Uses the link, and returns the role that it lets them in with, or none if it's refused.
fn role_by(link: Link, name: Str) -> Role? {
  _ = anonymous().send(Server.reset.set_password(link.code, "a-password")) catch refusal {
    expect refusal.code == "bad-link"
    return none
  }

  signed_in(name).send(Server.account.profile()).role
}

const four_guests: List<(Text, Role)> = [
  ("xan", :admin), ("yi", :teacher), ("zed", :student), ("wes", :student),
]

test "disabling someone withdraws their unaccepted invitations for good, and the page counts them"
    with test_tabs {
  play(() => {
    (admin, (al, _)) = (signed_in("admin"), invited("al", :admin))
    links = four_guests.map(((name, role)) => send_invitation(al, name, role))
    expect role_by(links[3], "wes") == :student
    kill()
    start([])

    office = admin.open_tab("/people")
    office.click("Manage al@example.com")
    office.click("Disable")
    for i in 0..3 { expect role_by(links[i], four_guests[i].0) is none }
    expect office.is_visible("3 invitations were withdrawn.")
    expect office.texts(css("tbody tr")) == [
      "Admin admin@example.com Admin",
      "al Disabled al@example.com Admin",
      "wes wes@example.com Student",
    ]

    office.click("Manage al@example.com")
    office.click("Enable")
    expect signed_in("al").send(Server.account.profile()).role is :admin
    for i in 0..3 { expect role_by(links[i], four_guests[i].0) is none }
    expect signed_in("wes").send(Server.account.profile()).role is :student
    expect joined("zed").send(Server.account.profile()).role is :student
  })
}

test "an admin who's made a teacher loses just the invitations for staff that they sent last"
    with test_tabs {
  play(() => {
    (bea, (al, _)) = (signed_in("admin"), invited("al", :admin))
    links = four_guests.map(((name, role)) => send_invitation(al, name, role))
    newer = send_invitation(bea, "yi", :teacher)
    office = bea.open_tab("/people")
    office.click("Manage al@example.com")
    office.click("Make teacher")

    expect role_by(links[0], "xan") is none
    expect office.is_visible("1 invitation was withdrawn.")
    expect names_listed(bea) == ["Admin", "al", "yi", "zed", "wes"]
    expect role_by(newer, "yi") == :teacher
    expect role_by(links[2], "zed") == :student and role_by(links[3], "wes") == :student
  })
}

test "an admin who changes an invited person's role becomes the sender" {
  play(() => {
    (bea, (al, al_id)) = (signed_in("admin"), invited("al", :admin))
    link = send_invitation(bea, "zed")
    al.send(Server.people.set_role(link.member_id, :admin))
    bea.send(Server.people.set_role(al_id, :teacher))
    expect role_by(link, "zed") is none
  })
}
