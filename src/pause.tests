import calls { Seen }
import tasks
import server/scenarios { kill, now, start, wait }
import ./answering
import ./authoring { Sheet }
import ./helpers/accounts { joined, signed_in }
import ./helpers/problems {
  answered, buy_hints, correct, count_up, desk_of, mark_of, pens, published, revise, sit_out,
}
import ./main { play }

with scenarios

test "from the fifth wrong answer, each is followed by a pause, even for the right one" {
  play(() => {
    (id, ann, bo) = (published(signed_in("admin"), pens()), joined("ann"), joined("bo"))
    count_up(ann, id, 5)
    expect answered(ann, id, 6) fails e and e.message.ends_with("try again in 30 seconds.")
    expect answered(bo, id, 6) == :wrong
    wait(30s)
    expect answered(ann, id, 6) == :wrong
    wait(59s)
    expect answered(ann, id, 42) fails e and e.message.ends_with("try again in 1 second.")
    wait(1s)
    expect answered(ann, id, 42) == :right(100)
  })
}

test "counting upward reaches 12 after 1,350 seconds, and 42 after 10,350" {
  set_time_limit(2m)
  play(() => {
    (answer, seconds) = each((12, 1_350), (42, 10_350))
    (id, ann) = (published(signed_in("admin"), Sheet { ..pens(), answer }), joined("ann"))
    began = now()
    count_up(ann, id, answer - 1)
    sit_out(ann, id, answer, 5m)
    expect answered(ann, id, answer) == :right(100) and (now() - began) / 1_000 == seconds
  })
}

test "a hint doesn't shorten a pause, and a correction ends it and starts the count again" {
  play(() => {
    (teacher, ann) = (signed_in("admin"), joined("ann"))
    id = published(teacher, pens())
    count_up(ann, id, 9)
    wait(1m)
    buy_hints(ann, id, 1)
    expect desk_of(ann, id).worth == 90
    expect answered(ann, id, 42) fails e and e.message.ends_with("try again in 240 seconds.")

    correct(teacher, id, answer: 48)
    count_up(ann, id, 5)
    sit_out(ann, id, 48, 30s)
    expect answered(ann, id, 48) == :right(90)
    expect mark_of(teacher, "ann").misses == 14
  })
}

test "a pause outlasts a restart and a rewording, and a repeated answer starts none" {
  play(() => {
    (teacher, ann) = (signed_in("admin"), joined("ann"))
    id = published(teacher, pens())
    count_up(ann, id, 6)
    revise(teacher, id, sheet => { sheet.question = "How many pens?" })
    kill()
    start([])
    expect answered(ann, id, each(6, 7, 42)) fails e
      and e.message.starts_with("That wasn't checked.")

    wait(1m)
    expect answered(ann, id, 6) == :already_tried and answered(ann, id, 7) == :wrong
    sit_out(ann, id, 42, 2m)
  })
}

test "of eight answers that are sent at once, five are checked" {
  play(() => {
    (id, ann) = (published(signed_in("admin"), pens()), joined("ann"))
    replies = simulate(only: [], () => {
      tasks.map_index(8, i => ann.post_call(Server.answering.try_answer(id, Seen.of(100), i)))
    })

    expect replies.count(reply => reply.status() == 200) == 5 and desk_of(ann, id).misses.size == 5
  })
}
