import server/scenarios
import ./helpers/accounts { joined, signed_in }
import ./helpers/problems { as_written, correct, pens, published, revise }
import ./main { play }

test "a problem starts as a draft, and is read back as it was last saved" with scenarios {
  play(() => {
    teacher = signed_in("admin")
    id = teacher.send(Server.authoring.add(pens()))
    expect as_written(teacher, id) == Written { id, sheet: pens(), status: :draft }

    other = Sheet { ..pens(), answer: -7, points: 30, hints: [pens().hints[2], pens().hints[0]] }
    revise(teacher, id, sheet => { sheet = other })
    expect as_written(teacher, id) == Written { id, sheet: other, status: :draft }

    teacher.send(Server.authoring.delete(Seen.of(as_written(teacher, id))))
    expect as_written(teacher, id) fails e and e.kind is :not_found
  })
}

test "a ladder can't be too long, or have a hint twice" with scenarios {
  play(() => {
    teacher = signed_in("admin")
    id = published(teacher, Sheet {
      ..pens(),
      hints: List.filled_by(10, i => Hint { id: i, text: "Think.", price: 0 }),
    })

    expect revise(teacher, id, sheet => sheet.hints.push(pens().hints[0])) fails e
      and e.message == "A problem can have up to 10 hints."
    expect revise(teacher, id, sheet => { sheet.hints[9].id = 0 }) fails e
      and e.message == "The same hint is on the ladder twice."
  })
}

test "a screen that's out of date can't overwrite, publish or delete a problem" with scenarios {
  play(() => {
    teacher = signed_in("admin")
    id = teacher.send(Server.authoring.add(pens()))
    stale = Seen.of(as_written(teacher, id))
    correct(teacher, id, answer: 43)

    renaming = Edit.of(pens(), Sheet { ..pens(), title: "Pencils" })
    expect teacher.send(Server.authoring.update(id, renaming)) fails e
      and e.code == "changed_elsewhere"
    expect teacher.send(Server.authoring.set_status(stale, :open)) fails e
      and e.code == "changed_elsewhere"
    expect teacher.send(Server.authoring.delete(stale)) fails e and e.code == "changed_elsewhere"
  })
}

test "a student can't read or write a problem as a teacher does" with scenarios {
  play(() => {
    (teacher, ann) = (signed_in("admin"), joined("ann"))
    id = published(teacher, pens())
    seen = Seen.of(as_written(teacher, id))
    expect as_written(ann, id) fails e and e.kind is :forbidden
    expect ann.send(Server.authoring.add(pens())) fails e and e.kind is :forbidden
    expect ann.send(Server.authoring.update(id, Edit.of(pens(), pens()))) fails e
      and e.kind is :forbidden
    expect ann.send(Server.authoring.set_status(seen, :closed)) fails e and e.kind is :forbidden
    expect ann.send(Server.authoring.delete(seen)) fails e and e.kind is :forbidden
  })
}
