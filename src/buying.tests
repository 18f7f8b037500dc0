import tasks
import server/scenarios { TestClient, anonymous, kill, start }
import ./authoring
import ./helpers/accounts { joined, signed_in }
import ./helpers/problems {
  as_written, buy_hints, change_status, desk_of, offered, pens, published, revise,
}
import ./main { play }

with scenarios

fn hints_seen(student: TestClient, id: Str) -> List<Text> {
  desk_of(student, id).steps.filter_map(step => copy step.text)
}

test "each hint lowers the worth for its buyer alone, down to zero" {
  play(() => {
    (id, ann, bo) = (published(signed_in("admin"), pens()), joined("ann"), joined("bo"))
    expect offered(ann, id).value == Offer { hint_id: 31, price: 10, leaves: 90 }
    buy_hints(ann, id, 2)
    expect desk_of(ann, id).worth == 65
    expect hints_seen(ann, id) == ["Draw the boxes.", "Count in sevens."]
    buy_hints(ann, id, 1)
    expect desk_of(ann, id).worth == 0 and desk_of(ann, id).offer is none
    expect desk_of(bo, id).worth == 100 and hints_seen(bo, id).is_empty()
  })
}

test "when two students each press four times at once, each buys one hint" {
  play(() => {
    id = published(signed_in("admin"), pens())
    students = [joined("ann"), joined("bo")]
    press = Server.buying.buy_hint(id, offered(students[0], id))
    simulate(only: [], () => {
      replies = tasks.map_index(8, i => students[i % 2].post_call(press))
      expect replies.all(reply => reply.status() == 200)
    })

    for student in students { expect desk_of(student, id).worth == 90 }
  })
}

test "two presses at once buy one hint" {
  play(() => {
    (id, ann) = (published(signed_in("admin"), pens()), joined("ann"))
    press = Server.buying.buy_hint(id, offered(ann, id))
    replies = simulate(only: [], () => tasks.map_index(2, _ => ann.post_call(press)))
    expect replies.all(reply => reply.status() == 200)
    expect desk_of(ann, id).worth == 90 and hints_seen(ann, id) == ["Draw the boxes."]
  })
}

test "a hint is bought once, even if the server crashes and the student presses again" {
  play(() => {
    (id, ann) = (published(signed_in("admin"), pens()), joined("ann"))
    press = Server.buying.buy_hint(id, offered(ann, id))
    _ = simulate(() => ann.post_call(press))
    ann.send(press)
    kill()
    start([])
    expect desk_of(ann, id).worth == 90 and hints_seen(ann, id) == ["Draw the boxes."]
  })
}

test "a new price is only charged to those who are shown it" {
  play(() => {
    (teacher, ann, bo) = (signed_in("admin"), joined("ann"), joined("bo"))
    id = published(teacher, pens())
    buy_hints(ann, id, 1)
    stale = offered(bo, id)
    revise(teacher, id, sheet => { sheet.hints[0].price = 30 })
    expect bo.send(Server.buying.buy_hint(id, stale)) fails e
      and e.message.starts_with("That offer has changed")
    expect hints_seen(bo, id).is_empty()

    buy_hints(bo, id, 1)
    expect desk_of(ann, id).worth == 90 and desk_of(ann, id).steps[0].price == 10
    expect desk_of(bo, id).worth == 70
  })
}

test "a student can't name their own price, or skip a rung" {
  play(() => {
    (id, ann) = (published(signed_in("admin"), pens()), joined("ann"))
    forged = each(
      Offer { hint_id: 31, price: 0, leaves: 100 },
      Offer { hint_id: 12, price: 25, leaves: 75 },
      Offer { hint_id: 23, price: 10, leaves: 90 },
    )
    expect ann.send(Server.buying.buy_hint(id, Seen.of(forged))) fails e and e.kind is :invalid
    expect hints_seen(ann, id).is_empty()
  })
}

test "only a student can buy, and only while the problem is open" {
  play(() => {
    (teacher, ann) = (signed_in("admin"), joined("ann"))
    id = published(teacher, pens())
    press = Server.buying.buy_hint(id, offered(ann, id))
    expect anonymous().send(press) fails e and e.kind is :signed_out
    expect teacher.send(press) fails e and e.kind is :forbidden

    change_status(teacher, id, :closed)
    expect ann.send(press) fails e and e.message.starts_with("This problem is closed")
    expect desk_of(ann, id).offer is none and hints_seen(ann, id).is_empty()

    change_status(teacher, id, :draft)
    expect ann.send(press) fails e and e.kind is :not_found
    expect desk_of(ann, id) fails e and e.kind is :not_found
  })
}

test "a teacher can't take away what a student has paid for" {
  play(() => {
    (teacher, ann) = (signed_in("admin"), joined("ann"))
    id = published(teacher, pens())
    buy_hints(ann, id, 1)
    expect revise(teacher, id, sheet => sheet.hints.swap(0, 1)) fails e
      and e.message == "Hint 1 has been bought, so it can't be moved or removed."
    expect revise(teacher, id, sheet => sheet.hints.clear()) fails e and e.kind is :invalid
    expect revise(teacher, id, sheet => { sheet.points = 50 }) fails e
      and e.message.ends_with("stay worth 100.")
    expect change_status(teacher, id, :draft) fails e and e.message.ends_with("not hidden.")
    expect teacher.send(Server.authoring.delete(Seen.of(as_written(teacher, id)))) fails e
      and e.message.ends_with("not deleted.")

    revise(teacher, id, sheet => {
      sheet.hints[0].text = "Sketch the boxes."
      sheet.hints.swap(1, 2)
    })

    expect hints_seen(ann, id) == ["Sketch the boxes."] and offered(ann, id).value.price == 80

    // It's the student who has climbed highest that counts.
    buy_hints(joined("bo"), id, 2)
    expect revise(teacher, id, sheet => sheet.hints.truncate(1)) fails e
      and e.message.starts_with("Hint 2 has been bought")
  })
}
