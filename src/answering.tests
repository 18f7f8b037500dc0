import tasks
import server/scenarios { kill, start }
import ./authoring { Sheet }
import ./buying
import ./helpers/accounts { joined, signed_in }
import ./helpers/problems {
  answered, buy_hints, change_status, correct, desk_of, offered, pens, published, revise,
}
import ./main { play }

with scenarios

test "a wrong answer costs nothing, and the right one banks the worth for good" {
  play(() => {
    (id, ann) = (published(signed_in("admin"), pens()), joined("ann"))
    expect answered(ann, id, -42) == :wrong
    expect answered(ann, id, -42) == :already_tried
    buy_hints(ann, id, 1)
    second_hint = offered(ann, id)
    expect answered(ann, id, 42) == :right(90)

    kill()
    start([])
    expect answered(ann, id, 42) == :right(90)
    expect answered(ann, id, 41) fails e and e.message == "You've already solved this problem."
    expect ann.send(Server.buying.buy_hint(id, second_hint)) fails e
      and e.message.contains("already solved")
    expect desk_of(ann, id).solve?.earned == 90 and desk_of(ann, id).misses == [-42]
  })
}

test "a student who has paid more than the problem's value earns zero" {
  play(() => {
    (id, ann) = (published(signed_in("admin"), pens()), joined("ann"))
    buy_hints(ann, id, 3)
    expect answered(ann, id, 42) == :right(0)
  })
}

test "if an answer races a purchase, just one of them goes through" {
  play(() => {
    (id, ann) = (published(signed_in("admin"), pens()), joined("ann"))
    buying = Server.buying.buy_hint(id, offered(ann, id))
    solving = Server.answering.try_answer(id, Seen.of(100), 42)
    buyer = each(0, 1)
    _ = simulate(only: [], () => {
      tasks.map_index(2, i => if i == buyer {
        ann.post_call(buying)
      } else {
        ann.post_call(solving)
      })
    })

    desk = desk_of(ann, id)
    expect if desk.steps[0].text is none {
      desk.solve?.earned == 100
    } else {
      desk.solve is none and desk.worth == 90
    }
  })
}

test "an answer isn't checked if the screen showed another worth, or the problem has closed" {
  play(() => {
    (teacher, ann) = (signed_in("admin"), joined("ann"))
    id = published(teacher, pens())
    revise(teacher, id, sheet => { sheet.points = 50 })
    expect ann.send(Server.answering.try_answer(id, Seen.of(100), 42)) fails e
      and e.message.starts_with("This problem is now worth 50 to you.")
    expect answered(teacher, id, 42) fails e and e.kind is :forbidden

    change_status(teacher, id, :closed)
    expect answered(ann, id, 42) fails e and e.message.starts_with("This problem is closed")
    change_status(teacher, id, :open)
    expect answered(ann, id, 42) == :right(50)
  })
}

test "correcting an answer keeps what was banked, and lets an earlier try be sent again" {
  play(() => {
    (teacher, ann, bo) = (signed_in("admin"), joined("ann"), joined("bo"))
    id = published(teacher, Sheet { ..pens(), answer: 48 })
    expect answered(ann, id, 48) == :right(100) and answered(bo, id, 42) == :wrong
    revise(teacher, id, sheet => { sheet.title = "Boxes" })
    expect desk_of(bo, id).misses == [42] and desk_of(bo, id).outdated_misses.is_empty()

    correct(teacher, id)
    expect desk_of(bo, id).misses.is_empty() and desk_of(bo, id).outdated_misses == [42]
    expect answered(bo, id, 42) == :right(100) and answered(ann, id, 48) == :right(100)
  })
}
