// What a set's opening time hides, and the changes that it rules out.
import calls { Seen }
import tasks
import server/scenarios { TestClient }
import ./answering
import ./buying { Offer }
import ./helpers/accounts { joined }
import ./helpers/problems { answered, buy_hints, change_status, titles_shown_to }
import ./helpers/term {
  Term, as_planned, change_set, drafted_in, january, move_to, planned_term, set_clock, week_1,
}
import ./main { play }
import ./scores
import ./sets { Placement, Plan }
import ./study

with scenarios

// What a student gets for opening a problem, answering it and buying its hint.
fn replies_about(student: TestClient, id: Str) -> List<(Int, Text)> {
  offer = Seen.of(Offer { hint_id: 31, price: 10, leaves: 90 })
  replies = [
    student.post_call(Server.study.desk(id)),
    student.post_call(Server.study.pauses(id)),
    student.post_call(Server.answering.try_answer(id, Seen.of(100), 7)),
    student.post_call(Server.buying.buy_hint(id, offer)),
  ]
  replies.map(reply => (reply.status(), copy reply.body))
}

test "until its set opens, a problem is just like one that doesn't exist" {
  play(() => {
    Term { teacher, week_1: id, a, b, d, .. } = planned_term()
    for draft in [a, b] { change_status(teacher, draft, :draft) }
    teacher.send(Server.sets.publish_drafts(as_planned(teacher, id)))
    (c, ann) = (drafted_in(teacher, id, "C"), joined("ann"))
    unknown = replies_about(ann, "nothing")
    expect unknown.all(reply => reply.0 == 404)

    set_clock(january(11, "09:00") - 1s)
    expect titles_shown_to(ann) == ["L"] and replies_about(ann, a) == unknown
    expect teacher.send(Server.scores.mark_book(none)).headings.map(it => it.title) == ["L"]

    set_clock(january(11, "09:00"))
    expect titles_shown_to(ann) == ["A", "B", "L"]
    expect replies_about(ann, a).all(reply => reply.0 == 200)
    expect replies_about(ann, c) == unknown and replies_about(ann, d) == unknown
  })
}

test "a change that would hide a started problem is refused, and any other move keeps the work" {
  play(() => {
    Term { teacher, week_1: id, week_2: later_id, a, b, .. } = planned_term()
    ann = joined("ann")
    set_clock(january(12, "10:00"))
    buy_hints(ann, a, 1)

    expect change_set(teacher, id, Plan { ..week_1(), opens: january(13, "09:00") }) fails e
      and e.message == "Students have started “A”, and an opening time in the future would hide it."
    expect move_to(teacher, a, later_id) fails e
      and e.message
        == "Students have started “A”, and “Week 2” hasn't opened, so that would hide it."
    expect teacher.send(Server.sets.delete(as_planned(teacher, id))) fails e and e.kind is :invalid
    change_set(teacher, id, Plan { ..week_1(), opens: january(12, "10:00") })
    move_to(teacher, b, later_id)
    expect titles_shown_to(ann) == ["A", "L"]

    set_clock(january(16, "10:00"))
    move_to(teacher, a, none)
    expect answered(ann, a, 42) == :right(90)
    teacher.send(Server.sets.delete(as_planned(teacher, id)))
  })
}

test "if a problem is started just as it's moved out of sight, only one of those happens" {
  play(() => {
    Term { teacher, week_2: later_id, l, .. } = planned_term()
    ann = joined("ann")
    presses = [
      ann.new_call(Server.answering.try_answer(l, Seen.of(100), 7)),
      teacher.new_call(
        Server.sets.move_problem(Seen.of(Placement { problem_id: l, set_id: none }), later_id)
      ),
    ]
    statuses = simulate(only: [], () => tasks.map_index(2, i => presses[i].send().status()))
    expect statuses == if titles_shown_to(ann).has("L") { [200, 400] } else { [404, 200] }
  })
}
