import server/scenarios { TestClient, kill, start }
import ./authoring
import ./helpers/accounts { joined, signed_in }
import ./helpers/problems { as_written, change_status }
import ./helpers/term {
  Term, as_planned, change_set, drafted_in, january, move_to, planned_term, week_1, week_2,
}
import ./main { play }

with scenarios

test "a set is read back as it was last saved, and can only be deleted once it's empty" {
  play(() => {
    Term { teacher, week_2: id, d, .. } = planned_term()
    earlier = Plan { name: "Warm-up", opens: january(4, "09:00"), due: january(4, "09:01") }
    change_set(teacher, id, earlier)
    kill()
    start([])
    expect teacher.send(Server.sets.all()).map(set => set.plan) == [week_1(), earlier]

    change_status(teacher, d, each(:draft, :open, :closed))
    expect teacher.send(Server.sets.delete(as_planned(teacher, id))) fails e
      and e.message == "Only an empty set can be deleted. Move its problems out first."
    move_to(teacher, d, none)
    teacher.send(Server.sets.delete(as_planned(teacher, id)))
    expect as_planned(teacher, id) fails e and e.kind is :not_found
    expect move_to(teacher, d, id) fails e and e.kind is :not_found
  })
}

// A Plan can't hold what this sends, so it's written out.
fn post_set(teacher: TestClient, name: Str, due: Str) -> scenarios.Reply {
  set = `{"name":"NAME","opens":"2027-01-11T09:00:00Z","due":"2027-01-11TDUEZ"}`
  teacher.post("/_calls/sets/add", "\{\"plan\":{set.replace("NAME", name).replace("DUE", due)}}")
}

test "a set needs a name of up to 80 characters, and a due time that's a later minute" {
  play(() => {
    teacher = signed_in("admin")
    expect post_set(teacher, "é".repeat(81), "09:01:00").contains("up to 80 characters")
    expect post_set(teacher, " ", "09:01:00").contains("up to 80 characters")
    expect post_set(teacher, "Quiz", "09:00:00").contains("later than the opening time")
    expect post_set(teacher, "Quiz", "08:59:00").contains("later than the opening time")
    expect post_set(teacher, "Quiz", "09:01:30").contains("to the minute")
    expect teacher.send(Server.sets.all()).is_empty()
    expect post_set(teacher, "é".repeat(80), "09:01:00").status() == 200
  })
}

test "one press publishes a set's drafts, and no other problem" {
  play(() => {
    Term { teacher, week_1: id, a, b, d, l, .. } = planned_term()
    for draft in [a, d, l] { change_status(teacher, draft, :draft) }
    change_status(teacher, b, :closed)
    c = drafted_in(teacher, id, "C")
    teacher.send(Server.sets.publish_drafts(as_planned(teacher, id)))
    expect [a, b, c, d, l].map(it => as_written(teacher, it).status)
      == [:open, :closed, :open, :draft, :draft]
  })
}

test "a screen that's out of date can't change a set, publish in it or move a problem" {
  play(() => {
    Term { teacher, week_1: id, week_2: other_id, .. } = planned_term()
    stale = as_planned(teacher, id)
    c = drafted_in(teacher, other_id, "C")
    stale_problem = Seen.of(as_written(teacher, c))
    move_to(teacher, c, id)
    expect teacher.send(Server.sets.publish_drafts(stale)) fails e and e.code == "changed_elsewhere"
    expect teacher.send(Server.authoring.set_status(stale_problem, :open)) fails e
      and e.code == "changed_elsewhere"
    moving = Server.sets.move_problem(Seen.of(Placement { problem_id: c, set_id: other_id }), none)
    expect teacher.send(moving) fails e and e.code == "changed_elsewhere"

    change_set(teacher, id, Plan { ..week_1(), name: "Fractions" })
    expect teacher.send(Server.sets.update(id, Edit.of(week_1(), week_2()))) fails e
      and e.code == "changed_elsewhere"
  })
}

test "a student can't read or change a set" {
  play(() => {
    Term { teacher, week_1: id, a, .. } = planned_term()
    (ann, seen) = (joined("ann"), as_planned(teacher, id))
    replies = [
      ann.post_call(Server.sets.all()),
      ann.post_call(Server.sets.one(id)),
      ann.post_call(Server.sets.add(week_2())),
      ann.post_call(Server.sets.update(id, Edit.of(week_1(), week_2()))),
      ann.post_call(Server.sets.delete(seen)),
      ann.post_call(Server.sets.publish_drafts(seen)),
      ann.post_call(
        Server.sets.move_problem(Seen.of(Placement { problem_id: a, set_id: id }), none)
      ),
    ]
    expect replies.all(reply => reply.status() == 403)
  })
}
