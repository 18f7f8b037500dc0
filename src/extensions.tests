import tasks
import server/scenarios { kill, start }
import ./helpers/accounts { id_of, joined, send_invitation }
import ./helpers/problems { answered, buy_hints, change_status, desk_of }
import ./helpers/term {
  Term, as_given, as_planned, change_extension, change_set, extend, extensions_on, january, move_to,
  planned_term, remove_extension, set_clock, time_is_up, week_1,
}
import ./main { play }
import ./people
import ./sets { Plan }
import ./study

with scenarios

test "an extension reopens a set for its student alone, apart from what's closed by hand" {
  play(() => {
    Term { teacher, week_1: id, a, b, .. } = planned_term()
    (ann, bo, cy) = (joined("ann"), joined("bo"), joined("cy"))
    set_clock(january(15, "16:00"))
    buy_hints(ann, b, 1)
    set_clock(january(16, "10:00"))
    shown_to_bo = (bo.send(Server.study.problem_set()), desk_of(bo, b))
    for name in ["ann", "cy"] { extend(teacher, id, name, january(18, "17:00")) }
    kill()
    start([])

    buy_hints(ann, b, 1)
    expect answered(ann, b, 42) == :right(65)
    expect answered(bo, b, 42) fails e and e.message == time_is_up
    expect (bo.send(Server.study.problem_set()), desk_of(bo, b)) == shown_to_bo

    change_status(teacher, a, :closed)
    expect answered(cy, a, 42) fails e and e.message.starts_with("This problem is closed")
    expect answered(cy, b, 7) == :wrong
    remove_extension(teacher, as_given(teacher, id, "cy"))
    expect answered(cy, b, 42) fails e and e.message == time_is_up
    expect desk_of(cy, b).misses == [7]
  })
}

test "a student's due time is the later of the set's and their own, however the set's is moved" {
  play(() => {
    Term { teacher, week_1: id, a, b, .. } = planned_term()
    (bo, di) = (joined("bo"), joined("di"))
    expect extend(teacher, id, "di", january(each(14, 15), "17:00")) fails e
      and e.message == "An extension has to be later than the set's due time."
    extend(teacher, id, "di", january(18, "17:00"))

    set_clock(january(16, "10:00"))
    change_set(teacher, id, Plan { ..week_1(), due: january(19, "17:00") })
    for student in [bo, di] {
      expect desk_of(student, a).schedule?.due == january(19, "17:00")
    }

    expect answered(bo, a, 42) == :right(100)

    change_set(teacher, id, week_1())
    expect desk_of(bo, a).solve?.earned == 100
    expect answered(bo, b, 42) fails e and e.message == time_is_up
    expect desk_of(di, b).schedule?.due == january(18, "17:00")
    set_clock(january(18, "17:00") - 1s)
    expect answered(di, b, 7) == :wrong
    set_clock(january(18, "17:00"))
    expect answered(di, b, 42) fails e and e.message == time_is_up
  })
}

test "only a teacher reads or changes extensions, and only a student gets one" {
  play(() => {
    Term { teacher, week_1: id, .. } = planned_term()
    (ann, until) = (joined("ann"), january(18, "17:00"))
    expect ann.send(Server.extensions.give(id, id_of(teacher, "ann"), until)) fails e
      and e.kind is :forbidden
    extend(teacher, id, "ann", until)
    given = as_given(teacher, id, "ann")
    expect extensions_on(ann, id) fails e and e.kind is :forbidden
    expect change_extension(ann, given, until + 1h) fails e and e.kind is :forbidden
    expect remove_extension(ann, given) fails e and e.kind is :forbidden

    for other_id in [id_of(teacher, "admin"), "nobody"] {
      expect teacher.send(Server.extensions.give(id, other_id, until)) fails e
        and e.message == "Choose one of the students."
    }
  })
}

test "an extension can be changed, but not to the due time or from a screen that's out of date" {
  play(() => {
    Term { teacher, week_1: id, .. } = planned_term()
    _ = joined("ann")
    extend(teacher, id, "ann", january(18, "17:00"))
    stale = as_given(teacher, id, "ann")
    expect change_extension(teacher, stale, week_1().due) fails e and e.kind is :invalid
    change_extension(teacher, stale, january(15, "17:01"))

    expect change_extension(teacher, stale, january(20, "17:00")) fails e
      and e.code == "changed_elsewhere"
    expect remove_extension(teacher, stale) fails e and e.code == "changed_elsewhere"
    expect extensions_on(teacher, id).map(it => it.until) == [january(15, "17:01")]
  })
}

test "of two extensions that are given at once, one stands and the other is refused" {
  play(() => {
    Term { teacher, week_1: id, .. } = planned_term()
    ann_id = send_invitation(teacher, "ann").member_id
    times = [january(18, "17:00"), january(19, "17:00")]
    statuses = simulate(only: [], () => {
      tasks.map_index(
        2,
        i => teacher.post_call(Server.extensions.give(id, ann_id, times[i])).status(),
      )
    })

    expect statuses
      == times.map(it => if it == extensions_on(teacher, id)[0].until { 200 } else { 400 })
  })
}

test "an extension goes with its set, or with its student's invitation" {
  play(() => {
    Term { teacher, week_2: id, d, .. } = planned_term()
    ids = ["ann", "bo"].map(name => send_invitation(teacher, name).member_id)
    for name in ["ann", "bo"] { extend(teacher, id, name, january(30, "17:00")) }
    teacher.send(Server.people.withdraw(ids[0]))
    expect extensions_on(teacher, id).map(it => it.student_id) == [ids[1]]

    move_to(teacher, d, none)
    teacher.send(Server.sets.delete(as_planned(teacher, id)))
    expect extensions_on(teacher, id).is_empty()
  })
}
