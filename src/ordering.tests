import calls { Seen }
import server/scenarios
import ./authoring { Sheet }
import ./helpers/accounts { joined, signed_in }
import ./helpers/problems { as_written, pens, published, titles_shown_to }
import ./main { play }
import ./study

test "students see the problems in the teacher's order, and a new one comes last" with scenarios {
  play(() => {
    (teacher, ann) = (signed_in("admin"), joined("ann"))
    ids = ["A", "B", "C"].map(title => published(teacher, Sheet { ..pens(), title }))
    teacher.send(Server.ordering.move(ids[2], ids[1]))
    teacher.send(Server.ordering.move(ids[0], none))
    _ = published(teacher, Sheet { ..pens(), title: "D" })
    expect titles_shown_to(ann) == ["C", "B", "A", "D"]
    expect ann.send(Server.ordering.move(ids[2], none)) fails e and e.kind is :forbidden
    expect teacher.send(Server.ordering.move("gone", none)) fails e and e.kind is :not_found
  })
}

test "a problem that's dropped ahead of a deleted one isn't sent to the end" with scenarios {
  play(() => {
    teacher = signed_in("admin")
    ids = ["A", "B", "C", "D"].map(title => published(teacher, Sheet { ..pens(), title }))
    teacher.send(Server.authoring.delete(Seen.of(as_written(teacher, ids[0]))))
    expect teacher.send(Server.ordering.move(ids[2], ids[0])) fails e
      and e.message == "The list has changed, so nothing was moved. Try again."
    expect titles_shown_to(teacher) == ["B", "C", "D"]
  })
}

test "every move puts a problem just where it was asked to, or is refused" with scenarios {
  play(() => {
    teacher = signed_in("admin")
    ids = ["A", "B", "C"].map(title => published(teacher, Sheet { ..pens(), title }))
    id = ids[each(0..3)]
    neighbors: List<Text?> = [ids[0], ids[1], ids[2], "gone", none]
    ahead_of = neighbors[each(0..5)]
    is_moved = teacher.post_call(Server.ordering.move(id, ahead_of)).status() == 200

    order = teacher.send(Server.study.problem_set()).map(card => card.id)
    if is_moved {
      expect order.find(id) is some(place) and order.get(place + 1) == ahead_of
      expect order.filter(other => other != id) == ids.filter(other => other != id)
    } else {
      expect order == ids and (ahead_of == "gone" or ahead_of == id)
    }
  })
}
