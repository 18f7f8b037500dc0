// Each test plays a scene twice, changing only a secret, and fails if any route then sends an
// outsider something different. Unlike the proofs, these cover mutations and any route that's new.
import calls { Edit, Seen }
import server/scenarios { TestClient, anonymous, wait }
import server/two_worlds
import ./answering
import ./authoring { Sheet }
import ./extensions
import ./helpers/accounts { id_of, joined, signed_in }
import ./helpers/problems {
  answered, as_written, buy_hints, change_status, miss, pens, published, rechecked,
}
import ./helpers/term { january, planned_term, published_in, set_clock, week_2 }
import ./main { play }
import ./sets
import ./study

with scenarios

fn publish(teacher: TestClient, sheet: Sheet) -> scenarios.Reply {
  id = teacher.send(Server.authoring.add(sheet))
  teacher.post_call(Server.authoring.set_status(Seen.of(as_written(teacher, id)), :open))
}

// The one exception is for buying, by which Bo would climb to the hint and become one of its
// buyers.
test "only its buyers can tell what a hint says, even once it's solved or closed" {
  set_time_limit(5m)
  is_closed = each(false, true)
  two_worlds.run(
    play,
    worlds => {
      (teacher, ann, bo, cy) = (signed_in("admin"), joined("ann"), joined("bo"), joined("cy"))
      var reworded = pens()
      reworded.hints[2].text = "Double twenty-one."
      _ = worlds.secretly_either(
        owner: ann,
        outsiders: [bo, cy, anonymous()],
        () => publish(teacher, pens()),
        () => publish(teacher, reworded),
      )

      id = ann.send(Server.study.problem_set())[0].id
      buy_hints(ann, id, 3)
      buy_hints(bo, id, 1)
      expect answered(cy, id, 42) == :right(100)
      if is_closed { change_status(teacher, id, :closed) }
    },
    except: ["POST /_calls/buying/buy_hint"],
  )
}

test "a student can't tell what the answer is, or whether a guess was close" {
  set_time_limit(5m)
  two_worlds.run(play, worlds => {
    (teacher, ann) = (signed_in("admin"), joined("ann"))
    _ = worlds.secretly_either(
      owner: teacher,
      outsiders: [ann, anonymous()],
      () => publish(teacher, Sheet { ..pens(), answer: 7_919 }),
      () => publish(teacher, Sheet { ..pens(), answer: -604_321 }),
    )

    id = ann.send(Server.study.problem_set())[0].id
    buy_hints(ann, id, 3)
    expect answered(ann, id, 7_918) == :wrong
  })
}

test "a student can't tell whether a try that a pause has held back is right" {
  set_time_limit(5m)
  two_worlds.run(play, worlds => {
    (teacher, ann) = (signed_in("admin"), joined("ann"))
    id = published(teacher, pens())
    miss(ann, id, [1_001, 1_002, 1_003, 1_004, 1_005])
    wait(30s)
    miss(ann, id, [7_919])
    correct_to = Server.authoring.update(id, Edit.of(pens(), Sheet { ..pens(), answer: 7_919 }))
    or_to = Server.authoring.update(id, Edit.of(pens(), Sheet { ..pens(), answer: -604_321 }))
    _ = worlds.secretly_either(
      owner: teacher,
      outsiders: [ann],
      () => teacher.post_call(correct_to),
      () => teacher.post_call(or_to),
    )

    expect rechecked(ann, id) == :all_wrong([1_001, 1_002, 1_003, 1_004, 1_005])
  })
}

test "a student can't tell that there's a draft" {
  set_time_limit(5m)
  two_worlds.run(play, worlds => {
    (teacher, ann) = (signed_in("admin"), joined("ann"))
    _ = published(teacher, pens())
    adding = Server.authoring.add(Sheet { ..pens(), title: "Friday's test" })
    _ = worlds.secretly(owner: teacher, outsiders: [ann], () => teacher.post_call(adding))

    // Nor does the draft leave a gap that shows, such as in a later problem's number.
    _ = published(teacher, Sheet { ..pens(), title: "Cups" })
  })
}

test "a student can't tell what another has bought or solved" {
  set_time_limit(5m)
  two_worlds.run(play, worlds => {
    (id, ann, bo) = (published(signed_in("admin"), pens()), joined("ann"), joined("bo"))
    _ = worlds.secretly(owner: ann, outsiders: [bo], () => {
      buy_hints(ann, id, 1)
      ann.post_call(Server.answering.try_answer(id, Seen.of(90), 42))
    })

    buy_hints(bo, id, 1)
  })
}

test "a student can't tell that there's a set which hasn't opened, even with an extension on it" {
  set_time_limit(5m)
  two_worlds.run(play, worlds => {
    set_clock(january(12, "10:00"))
    (teacher, ann) = (signed_in("admin"), joined("ann"))
    (_, ann_id) = (published(teacher, pens()), id_of(teacher, "ann"))
    _ = worlds.secretly(owner: teacher, outsiders: [ann], () => {
      id = teacher.send(Server.sets.add(week_2()))
      _ = published_in(teacher, id, "D")
      teacher.post_call(Server.extensions.give(id, ann_id, january(30, "17:00")))
    })
  })
}

test "a student can't tell that another has an extension" {
  set_time_limit(5m)
  two_worlds.run(play, worlds => {
    (planned, ann, bo) = (planned_term(), joined("ann"), joined("bo"))
    set_clock(january(16, "10:00"))
    giving =
      Server.extensions.give(planned.week_1, id_of(planned.teacher, "ann"), january(18, "17:00"))
    _ = worlds.secretly(owner: ann, outsiders: [bo], () => planned.teacher.post_call(giving))
    expect answered(bo, planned.b, 42) fails e and e.kind is :forbidden
  })
}
