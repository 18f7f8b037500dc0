import server/scenarios
import ./helpers/accounts { signed_in }
import ./helpers/problems { correct, pens, published, work_on, worked_on }
import ./main { play }

test "a report follows each student up the ladder" with scenarios {
  play(() => {
    teacher = signed_in("admin")
    id = worked_on(teacher)
    found = teacher.send(Server.reports.one(id))
    expect (found.started, found.solved, found.banked) == (6, 3, 230)
    expect found.unaided == Tally { solved: 1, moved_on: 4, stuck: 1, thinking: 0 }
    expect found.hints.map(hint => hint.tally) == [
      Tally { solved: 0, moved_on: 3, stuck: 1, thinking: 0 },
      Tally { solved: 2, moved_on: 1, stuck: 0, thinking: 0 },
      Tally { solved: 0, moved_on: 0, stuck: 0, thinking: 1 },
    ]
    expect found.common_misses.map(miss => (miss.answer, miss.students)) == [(49, 3), (13, 1)]
    correct(teacher, id, answer: 49)
    expect teacher.send(Server.reports.one(id)).common_misses.is_empty()

    expect signed_in("ann").send(Server.reports.one(id)) fails e and e.kind is :forbidden
    expect signed_in("ann").send(Server.reports.all()) fails e and e.kind is :forbidden
  })
}

test "the five commonest wrong answers are listed, with ties in order, and repeats counted once"
    with scenarios {
  play(() => {
    teacher = signed_in("admin")
    id = published(teacher, pens())
    work_on(id, "ann", hints: 0, answers: [8, 8, 8, 5, 9, 3])
    work_on(id, "bo", hints: 0, answers: [7, 9, -1, 4])
    listed = teacher.send(Server.reports.one(id)).common_misses
    expect listed.map(miss => (miss.answer, miss.students))
      == [(9, 2), (-1, 1), (3, 1), (4, 1), (5, 1)]
  })
}
