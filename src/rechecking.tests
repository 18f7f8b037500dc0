import tasks
import server/scenarios { kill, start, wait }
import ./answering
import ./buying
import ./helpers/accounts { joined, signed_in }
import ./helpers/problems {
  answered, buy_hints, change_status, correct, count_up, desk_of, mark_of, miss, mistaken, offered,
  pens, published, rechecked,
}
import ./main { play }
import ./reports { CommonMiss }
import ./scores { Mark }

with scenarios

test "a press stops at the first try that's right, and banks what the problem is worth now" {
  play(() => {
    (teacher, ann) = (signed_in("admin"), joined("ann"))
    id = mistaken(teacher)
    miss(ann, id, [40, 42, 45])
    buy_hints(ann, id, 1)
    correct(teacher, id)
    expect mark_of(teacher, "ann") == Mark { earned: none, hints: 1, misses: 3 }
    expect rechecked(ann, id) == :right(42, 90)

    kill()
    start([])
    expect rechecked(ann, id) fails e and e.message == "You've already solved this problem."
    expect mark_of(teacher, "ann") == Mark { earned: 90, hints: 1, misses: 4 }
    report = teacher.send(Server.reports.one(id))
    expect report.unaided.solved == 0 and report.hints.map(hint => hint.tally.solved) == [1, 0]
    expect report.common_misses == [CommonMiss { answer: 40, students: 1 }]
  })
}

test "tries that are still wrong cost nothing, and count as wrong answers after the latest hint" {
  play(() => {
    (teacher, bo) = (signed_in("admin"), joined("bo"))
    id = mistaken(teacher)
    miss(bo, id, [8, 7])
    buy_hints(bo, id, 1)
    correct(teacher, id)
    expect teacher.send(Server.reports.one(id)).hints[0].tally.stuck == 0
    expect rechecked(bo, id) == :all_wrong([8, 7])
    expect rechecked(bo, id) fails e and e.message == "You have no earlier tries left to check."

    desk = desk_of(bo, id)
    expect desk.misses == [8, 7] and desk.outdated_misses.is_empty() and desk.worth == 90
    expect answered(bo, id, 7) == :already_tried and mark_of(teacher, "bo").misses == 4
    report = teacher.send(Server.reports.one(id))
    expect report.hints[0].tally.stuck == 1
    expect report.common_misses.map(common => (common.answer, common.students)) == [(7, 1), (8, 1)]
  })
}

test "a try that has been typed again since the correction isn't checked again" {
  play(() => {
    (teacher, cy) = (signed_in("admin"), joined("cy"))
    id = mistaken(teacher)
    miss(cy, id, [7, 42])
    correct(teacher, id)
    miss(cy, id, [7])
    expect rechecked(cy, id) == :right(42, 100)
    expect mark_of(teacher, "cy") == Mark { earned: 100, hints: 0, misses: 3 }
  })
}

test "after two corrections, an earlier try is listed once" {
  play(() => {
    (teacher, ann) = (signed_in("admin"), joined("ann"))
    id = published(teacher, pens())
    for corrected in [48, 49] {
      expect answered(ann, id, 7) == :wrong
      correct(teacher, id, answer: corrected)
    }

    expect desk_of(ann, id).outdated_misses == [7]
  })
}

test "after two corrections, each try is checked once" {
  play(() => {
    (teacher, ed) = (signed_in("admin"), joined("ed"))
    id = mistaken(teacher)
    miss(ed, id, [7, 8])
    correct(teacher, id, answer: 25)
    miss(ed, id, [7])
    correct(teacher, id)
    expect rechecked(ed, id) == :all_wrong([7, 8]) and mark_of(teacher, "ed").misses == 5
  })
}

test "a press is refused if the screen showed another worth, or the problem isn't open to them" {
  play(() => {
    (teacher, di) = (signed_in("admin"), joined("di"))
    id = mistaken(teacher)
    miss(di, id, [7, 42])
    correct(teacher, id)
    buy_hints(di, id, 1)
    expect di.send(Server.rechecking.check_again(id, Seen.of(each(100, 65)))) fails e
      and e.message.starts_with("This problem is now worth 90 to you.")
    expect rechecked(teacher, id) fails e and e.kind is :forbidden
    change_status(teacher, id, :closed)
    expect rechecked(di, id) fails e and e.message.starts_with("This problem is closed")
    expect mark_of(teacher, "di") == Mark { earned: none, hints: 1, misses: 2 }
  })
}

test "a press with nothing to check doesn't start the problem, or change a solve" {
  play(() => {
    (teacher, flo, gus) = (signed_in("admin"), joined("flo"), joined("gus"))
    id = mistaken(teacher)
    expect rechecked(flo, id) fails e and e.message == "You have no earlier tries left to check."
    expect teacher.send(Server.reports.one(id)).started == 0

    miss(gus, id, [42])
    expect answered(gus, id, 24) == :right(100)
    correct(teacher, id)
    expect rechecked(gus, id) fails e and e.message == "You've already solved this problem."
    expect desk_of(gus, id).solve?.answer == 24 and mark_of(teacher, "gus").misses == 1
  })
}

test "of several reasons to refuse, having no try comes first, then an old worth, then a pause" {
  play(() => {
    (teacher, ann, bo) = (signed_in("admin"), joined("ann"), joined("bo"))
    id = mistaken(teacher)
    miss(ann, id, [42])
    correct(teacher, id)
    for student in [copy ann, copy bo] {
      miss(student, id, [1, 2, 3, 4, 5])
      buy_hints(student, id, 1)
    }

    stale_press = Server.rechecking.check_again(id, Seen.of(100))
    expect ann.send(Server.answering.try_answer(id, Seen.of(100), 42)) fails e
      and e.message
        == "This problem is now worth 90 to you. Send your answer again to have it checked."
    expect ann.send(stale_press) fails e
      and e.message
        == "This problem is now worth 90 to you. Press again to have your earlier tries checked."
    expect answered(ann, id, 42) fails e
      and e.message.starts_with("That wasn't checked. Take a moment to think")
      and e.code == "paused"
    expect rechecked(ann, id) fails e
      and e.message == "Nothing was checked, since you pressed during a pause."
      and e.code == "paused"
    expect bo.send(stale_press) fails e and e.message == "You have no earlier tries left to check."

    // A solve comes before them all.
    wait(30s)
    expect answered(bo, id, 42) == :right(90)
    expect bo.send(stale_press) fails e and e.message == "You've already solved this problem."
    expect bo.send(Server.answering.try_answer(id, Seen.of(100), 42)) == :right(90)
  })
}

test "a press stops at the wrong try that starts a pause, and checks nothing during one" {
  play(() => {
    (teacher, ann) = (signed_in("admin"), joined("ann"))
    id = mistaken(teacher)
    count_up(ann, id, 8)
    correct(teacher, id, answer: 7)
    miss(ann, id, [99])
    expect rechecked(ann, id) == :all_wrong([1, 2, 3, 4])
    expect desk_of(ann, id).outdated_misses == [5, 6, 7, 8]
    expect answered(ann, id, 7) fails e and e.message.ends_with("try again in 30 seconds.")

    turns: List<(Duration, Recheck)> = [
      (30s, :all_wrong([5])),
      (1m, :all_wrong([6])),
      (2m, :right(7, 100)),
    ]
    for (pause, outcome) in turns {
      wait(pause - 1s)
      expect rechecked(ann, id) fails e and e.code == "paused"
      wait(1s)
      expect rechecked(ann, id) == outcome
    }

    expect mark_of(teacher, "ann").misses == 15
  })
}

test "with fifty tries kept, none is pushed out before its turn to be checked" {
  set_time_limit(2m)
  play(() => {
    (teacher, ann) = (signed_in("admin"), joined("ann"))
    id = mistaken(teacher)
    correct(teacher, id, answer: 99)
    count_up(ann, id, 51)
    correct(teacher, id, answer: 51)
    expect rechecked(ann, id) == :all_wrong([2, 3, 4, 5, 6])
    for answer in 7..=50 {
      wait(5m)
      expect rechecked(ann, id) == :all_wrong([answer])
    }

    wait(5m)
    expect rechecked(ann, id) == :right(51, 100) and mark_of(teacher, "ann").misses == 100
  })
}

test "when two students each press four times at once, no try is counted twice" {
  play(() => {
    (teacher, students) = (signed_in("admin"), [joined("ann"), joined("bo")])
    id = mistaken(teacher)
    miss(students[0], id, [40, 42, 45])
    miss(students[1], id, [7, 8])
    correct(teacher, id)
    press = Server.rechecking.check_again(id, Seen.of(100))
    replies = simulate(only: [], () => tasks.map_index(8, i => students[i % 2].post_call(press)))
    expect replies.count(reply => reply.status() == 200) == 2
    expect mark_of(teacher, "ann") == Mark { earned: 100, hints: 0, misses: 4 }
    expect mark_of(teacher, "bo") == Mark { earned: none, hints: 0, misses: 4 }
  })
}

test "if a press races a purchase, just one of them goes through" {
  play(() => {
    (teacher, di) = (signed_in("admin"), joined("di"))
    id = mistaken(teacher)
    miss(di, id, [7, 42])
    correct(teacher, id)
    buying = Server.buying.buy_hint(id, offered(di, id))
    press = Server.rechecking.check_again(id, Seen.of(100))
    buyer = each(0, 1)
    _ = simulate(only: [], () => {
      tasks.map_index(2, i => if i == buyer { di.post_call(buying) } else { di.post_call(press) })
    })

    mark = mark_of(teacher, "di")
    expect mark == Mark { earned: 100, hints: 0, misses: 3 }
      or mark == Mark { earned: none, hints: 1, misses: 2 }
  })
}
