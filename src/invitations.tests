import tasks
import test_tabs { css }
import server/scenarios { anonymous, checkpoint, kill, start, wait }
import ./account
import ./helpers/accounts {
  Link, invited, joined, mailed_code, names_listed, send_invitation, signed_in,
}
import ./main { play }
import ./people
import ./reset
import ./roles { Role }

with scenarios

// Uses the link, and returns the role that it lets them in with, or none if it's refused.
fn role_by(link: Link, name: Str) -> Role? {
  _ = anonymous().send(Server.reset.set_password(link.code, "a-password")) catch refusal {
    expect refusal.code == "bad-link"
    return none
  }

  signed_in(name).send(Server.account.profile()).role
}

const four_guests: List<(Text, Role)> = [
  ("xan", :admin), ("yi", :teacher), ("zed", :student), ("wes", :student),
]

test "disabling someone withdraws their unaccepted invitations for good, and the page counts them"
    with test_tabs {
  play(() => {
    (admin, (al, _)) = (signed_in("admin"), invited("al", :admin))
    links = four_guests.map(((name, role)) => send_invitation(al, name, role))
    expect role_by(links[3], "wes") == :student
    kill()
    start([])

    office = admin.open_tab("/people")
    office.click("Manage al@example.com")
    office.click("Disable")
    for i in 0..3 { expect role_by(links[i], four_guests[i].0) is none }
    expect office.is_visible("3 invitations were withdrawn.")
    expect office.texts(css("tbody tr")) == [
      "Admin admin@example.com Admin",
      "al Disabled al@example.com Admin",
      "wes wes@example.com Student",
    ]

    office.click("Manage al@example.com")
    office.click("Enable")
    expect signed_in("al").send(Server.account.profile()).role is :admin
    for i in 0..3 { expect role_by(links[i], four_guests[i].0) is none }
    expect signed_in("wes").send(Server.account.profile()).role is :student
    expect joined("zed").send(Server.account.profile()).role is :student
  })
}

test "an admin who's made a teacher loses just the invitations for staff that they sent last"
    with test_tabs {
  play(() => {
    (bea, (al, _)) = (signed_in("admin"), invited("al", :admin))
    links = four_guests.map(((name, role)) => send_invitation(al, name, role))
    newer = send_invitation(bea, "yi", :teacher)
    office = bea.open_tab("/people")
    office.click("Manage al@example.com")
    office.click("Make teacher")

    expect role_by(links[0], "xan") is none
    expect office.is_visible("1 invitation was withdrawn.")
    expect names_listed(bea) == ["Admin", "al", "yi", "zed", "wes"]
    expect role_by(newer, "yi") == :teacher
    expect role_by(links[2], "zed") == :student and role_by(links[3], "wes") == :student
  })
}

test "an admin who changes an invited person's role becomes the sender" {
  play(() => {
    (bea, (al, al_id)) = (signed_in("admin"), invited("al", :admin))
    link = send_invitation(bea, "zed")
    expect al.send(Server.people.set_role(link.member_id, :admin)) == 0
    expect bea.send(Server.people.set_role(al_id, :teacher)) == 1
    expect role_by(link, "zed") is none
  })
}

test "a teacher who's made a student loses every invitation, even one whose account is disabled" {
  play(() => {
    (admin, (tess, tess_id)) = (signed_in("admin"), invited("tess", :teacher))
    (zed, wes) = (send_invitation(tess, "zed"), send_invitation(tess, "wes"))
    expect tess.send(Server.people.set_disabled(wes.member_id, true)) == 0
    expect admin.send(Server.people.set_role(tess_id, :student)) == 2
    expect names_listed(admin) == ["Admin", "tess"] and role_by(zed, "zed") is none
  })
}

test "a link that an invited person asks for again lapses with the invitation" {
  play(() => {
    (admin, (al, al_id)) = (signed_in("admin"), invited("al", :admin))
    _ = send_invitation(al, "xan", :admin)
    wait(11m)
    since = checkpoint()
    anonymous().send(Server.reset.send_link("xan@example.com"))
    code = mailed_code("xan", since)
    expect admin.send(Server.people.set_disabled(al_id, true)) == 1
    expect anonymous().send(Server.reset.set_password(code, "a-password")) fails e
      and e.code == "bad-link"
  })
}

test "an invitation that races its sender's removal is refused or withdrawn" {
  play(() => {
    (admin, (al, al_id)) = (signed_in("admin"), invited("al", :admin))
    removing =
      each(Server.people.set_disabled(al_id, true), Server.people.set_role(al_id, :teacher))
    inviter = each(0, 1)
    replies = simulate(only: [], () => {
      tasks.map_index(2, i => if i == inviter {
        al.post_call(Server.people.invite("xan", "xan@example.com", :admin))
      } else {
        admin.post_call(removing)
      })
    })

    expect replies[1 - inviter].body == if replies[inviter].status() == 200 { "1" } else { "0" }
    expect names_listed(admin) == ["Admin", "al"]
  })
}

// Both senders start as admins. Only the first admin changes their accounts.
type Sender = al | bea
type Guest = xan | yi

type Event =
  | invite(Sender, Guest, Role)
  | change_role(Sender, Guest, Role)
  | withdraw(Guest)
  | accept(Guest)
  | give_role(Sender, Role)
  | disable_and_enable(Sender)

type Events = List<Event> where it.size <= 12

// `sender` is none once they've accepted.
data Visitor { link: Link, role: Role, sender: Sender? }

table could_send(sender: Role, offered: Role) -> Bool {
  :admin   | _        => true
  :teacher | :student => true
  _        | _        => false
}

test "whatever happens, an invitation lasts just while its last sender could still send it" (
  first: Role,
  second: Role,
  events: Events,
) {
  set_time_limit(5m)
  play(() => {
    admin = signed_in("admin")
    var senders = Sender.all.map(sender => invited(sender.name, :admin))
    var role_of = [Role.admin; 2]
    var visitors = Map<Guest, Visitor>(), ended = List<(Guest, Link)>()
    for event in [Event.invite(:al, :xan, first), Event.invite(:bea, :yi, second)] + events {
      var lapsed = List<Guest>()
      match event {
        :invite(sender, guest, role) => {
          present = visitors.get(guest)?.role else :student
          has_accepted = visitors.get(guest) is some(visitor) and visitor.sender is none
          if has_accepted or not [present, role].all(it => could_send(role_of[Int(sender)], it)) {
            continue
          }

          link = send_invitation(senders[Int(sender)].0, guest.name, role)
          visitors[guest] = Visitor { link, role, sender }
        }
        :change_role(sender, guest, role) => {
          if role_of[Int(sender)] != :admin { continue }
          edit visitor = visitors.get(guest) else continue
          changing = Server.people.set_role(visitor.link.member_id, role)
          expect senders[Int(sender)].0.send(changing) == 0
          if visitor.sender is not none { visitor.sender = sender }
          visitor.role = role
        }
        :withdraw(guest) => {
          visitor = visitors.get(guest) else continue
          if visitor.sender is none { continue }
          admin.send(Server.people.withdraw(visitor.link.member_id))
          lapsed.push(guest)
        }
        :accept(guest) => {
          edit visitor = visitors.get(guest) else continue
          if visitor.sender is not none { expect role_by(visitor.link, guest.name) == visitor.role }
          visitor.sender = none
        }
        :give_role(sender, role) => {
          role_of[Int(sender)] = role
          for guest, visitor in visitors {
            if visitor.sender == sender and not could_send(role, visitor.role) {
              lapsed.push(guest)
            }
          }

          expect admin.send(Server.people.set_role(senders[Int(sender)].1, role)) == lapsed.size
        }
        :disable_and_enable(sender) => {
          lapsed = Guest.all.filter(guest => visitors.get(guest)?.sender == sender)
          expect admin.send(Server.people.set_disabled(senders[Int(sender)].1, true)) == lapsed.size
          expect admin.send(Server.people.set_disabled(senders[Int(sender)].1, false)) == 0
          senders[Int(sender)].0 = signed_in(sender.name)
        }
      }

      for guest in lapsed {
        if visitors.swap_remove(guest) is some(visitor) { ended.push((guest, visitor.link)) }
      }

      expect names_listed(admin)[3..].sorted() == visitors.keys().map(it => Text(it.name)).sorted()
    }

    for (guest, link) in ended { expect role_by(link, guest.name) is none }
    for guest, visitor in visitors {
      if visitor.sender is not none { expect role_by(visitor.link, guest.name) == visitor.role }
    }
  })
}
