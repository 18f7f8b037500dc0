import calls { Seen }
import tasks
import server/scenarios { now, wait }
import ./account { joined, signed_in }
import ./answering { answered }
import ./authoring { pens, published }
import ./buying { buy_hints, desk_of, offered }
import ./main { play }

with scenarios

// README.md's limit is 100 calls at once, and 20 more each second.
fn allowance(elapsed_ms: Int) -> Int { 100 + elapsed_ms * 20 / 1_000 }

test "one student's flood is refused, while the rest of the class at that address is served" {
  set_time_limit(2m)
  play(() => {
    (id, bo) = (published(signed_in("admin"), pens()), joined("bo"))
    class = List.filled_by(35, i => joined("student-{i}"))
    press = Server.buying.buy_hint(id, offered(bo, id))
    wait(1s)
    _ = tasks.all(
      () => {
        began = now()
        var served = 0
        for _ in 0..1_000 {
          status = bo.post_call(press).status()
          if status == 200 { served += 1 } else { expect status == 429 }
          wait(2ms)
        }

        expect 100 <= served <= allowance(now() - began)
      },
      () => {
        wait(1s)  // until Bo is over the limit
        outcomes = tasks.map_index(class.size, i => {
          buy_hints(class[i], id, 1)
          answered(class[i], id, 42)
        })

        expect outcomes.all(outcome => outcome == :right(90))
      },
    )

    wait(1s)
    expect desk_of(bo, id).steps.map(step => step.text is not none) == [true, false, false]
    expect answered(bo, id, 42) == :right(90)
  })
}

test "a call that's over the limit buys nothing and counts as no try, even from another device" {
  play(() => {
    (id, bo) = (published(signed_in("admin"), pens()), joined("bo"))
    (phone, before) = (signed_in("bo"), desk_of(bo, id))
    calls_to_refuse = [
      phone.new_call(Server.buying.buy_hint(id, offered(bo, id))),
      phone.new_call(Server.answering.try_answer(id, Seen.of(100), 41)),
      phone.new_call(Server.answering.try_answer(id, Seen.of(100), 42)),
    ]
    for _ in 0..120 { _ = bo.post_call(Server.study.desk(id)) }
    for call in calls_to_refuse { expect call.send().status() == 429 }
    wait(1s)
    expect desk_of(bo, id) == before
  })
}
