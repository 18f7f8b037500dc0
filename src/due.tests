// What a set's due time closes.
import server/scenarios { kill, start, wait }
import ./buying
import ./helpers/accounts { joined }
import ./helpers/problems { answered, buy_hints, change_status, desk_of, offered }
import ./helpers/term { Term, january, move_to, planned_term, set_clock, time_is_up }
import ./main { play }
import ./study

with scenarios

test "from the due time on, nothing is checked or sold, and what was bought can still be read" {
  play(() => {
    Term { a, b, l, .. } = planned_term()
    ann = joined("ann")
    set_clock(january(15, "17:00") - 1s)
    for id in [a, b] { buy_hints(ann, id, 1) }
    expect answered(ann, a, 42) == :right(90)
    offer = offered(ann, b)

    set_clock(january(15, "17:00"))
    expect answered(ann, b, each(42, 7)) fails e and e.message == time_is_up
    expect ann.send(Server.buying.buy_hint(b, offer)) fails e and e.message == time_is_up
    desk = desk_of(ann, b)
    expect desk.refusal == time_is_up and desk.offer is none and desk.misses.is_empty()
    expect desk.steps.map(step => copy step.text) == [some("Draw the boxes."), none]
    expect ann.send(Server.study.problem_set()).map(card => (card.stage, card.amount))
      == [(:solved, 90), (:closed, 90), (:fresh, 100)]
    expect answered(ann, l, 42) == :right(100)
  })
}

test "a set opens and falls due while the server is stopped" {
  play(() => {
    (b, ann) = (planned_term().b, joined("ann"))
    stop_over(january(11, "09:00"))
    expect answered(ann, b, 7) == :wrong
    stop_over(january(15, "17:00"))
    expect answered(ann, b, 42) fails e and e.message == time_is_up
  })
}

fn stop_over(moment: Moment) {
  set_clock(moment - 1m)
  kill()
  wait(2m)
  start([])
}

test "a moved problem follows its new set's times, unless it's closed by hand" {
  play(() => {
    Term { teacher, week_1, week_2, a, b, l, .. } = planned_term()
    ann = joined("ann")
    buy_hints(ann, l, 1)
    set_clock(january(26, "10:00"))
    move_to(teacher, l, week_1)
    expect desk_of(ann, l).refusal == time_is_up
    change_status(teacher, b, :closed)
    expect answered(ann, b, 42) fails e and e.message.starts_with("This problem is closed")

    for id in [a, b, l] { move_to(teacher, id, week_2) }
    expect answered(ann, a, 42) == :right(100) and answered(ann, l, 42) == :right(90)
    expect answered(ann, b, 42) fails e and e.message.starts_with("This problem is closed")
  })
}
