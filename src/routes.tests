import calls { Seen }
import tasks
import test_tabs
import server/scenarios { TestClient, becomes_true, now, served_routes, wait }
import ./account
import ./answering
import ./buying
import ./helpers/accounts { joined, signed_in }
import ./helpers/problems { answered, buy_hints, desk_of, offered, pens, published }
import ./helpers/screens { try_answer }
import ./main { play }

with scenarios

// README.md's limit is 100 calls at once, and 20 more each second.
fn allowance(elapsed_ms: Int) -> Int { 100 + elapsed_ms * 20 / 1_000 }

// Uses up an account's allowance, and then the next call that it earns, so that it has none for 50
// ms.
fn exhaust(client: TestClient) {
  for status in [429, 200] {
    expect any _ in 0..200 {
      client.post_call(Server.account.profile()).status() == status
    }
  }
}

test "one student's flood is refused, while the rest of the class at that address is served" {
  set_time_limit(2m)
  play(() => {
    (id, bo) = (published(signed_in("admin"), pens()), joined("bo"))
    class = List.filled_by(35, i => joined("student-{i}"))
    press = Server.buying.buy_hint(id, offered(bo, id))
    wait(1s)
    _ = tasks.all(
      () => {
        began = now()
        var served = 0
        for _ in 0..1_000 {
          status = bo.post_call(press).status()
          if status == 200 { served += 1 } else { expect status == 429 }
          wait(2ms)
        }

        expect 100 <= served <= allowance(now() - began)
      },
      () => {
        wait(1s)  // until Bo is over the limit
        outcomes = tasks.map_index(class.size, i => {
          buy_hints(class[i], id, 1)
          answered(class[i], id, 42)
        })

        expect outcomes.all(outcome => outcome == :right(90))
      },
    )

    wait(1s)
    expect desk_of(bo, id).steps.map(step => step.text is not none) == [true, false, false]
    expect answered(bo, id, 42) == :right(90)
  })
}

test "a call that's over the limit buys nothing and counts as no try, even from another device" {
  play(() => {
    (id, bo) = (published(signed_in("admin"), pens()), joined("bo"))
    (phone, before) = (signed_in("bo"), desk_of(bo, id))
    calls_to_refuse = [
      phone.new_call(Server.buying.buy_hint(id, offered(bo, id))),
      phone.new_call(Server.answering.try_answer(id, Seen.of(100), 41)),
      phone.new_call(Server.answering.try_answer(id, Seen.of(100), 42)),
    ]
    exhaust(bo)
    for call in calls_to_refuse { expect call.send().status() == 429 }
    wait(1s)
    expect desk_of(bo, id) == before
  })
}

test "an account that's over its limit is refused by every route that needs an account" {
  play(() => {
    admin = signed_in("admin")
    unlimited = served_routes().filter(((method, path)) => {
      exhaust(admin)
      admin.call(method, path, if method == "GET" { "" } else { `{}` }).status() != 429
    })

    expect unlimited.map(route => route.1).sorted() == [
      "/*", "/_calls/account/join", "/_calls/account/sign_in", "/_calls/live",
      "/_calls/reset/send_link", "/_calls/reset/set_password", "/assets/*", "/healthz",
    ]
  })
}

test "nobody meets the limit by using the page, even in several tabs during another's flood"
    with test_tabs {
  set_time_limit(2m)
  play(() => {
    (teacher, ann, bo) = (signed_in("admin"), joined("ann"), joined("bo"))
    id = published(teacher, pens())
    office = teacher.open_tab("/people")
    tabs = List.filled_by(4, _ => ann.open_tab("/problems/{id}"))
    press = Server.buying.buy_hint(id, offered(bo, id))
    for i in 0..40 {
      for _ in 0..25 { _ = bo.post_call(press) }
      office.click(if i % 2 == 0 { "Scores" } else { "People" })
      wait(200ms)
    }

    try_answer(tabs[0], "42")
    expect tabs[0].is_visible("42 is right. You banked 100 points.")
    expect becomes_true(
      2s,
      () => tabs.all(tab => tab.is_visible("42 is right. You banked 100 points.")),
    )
    for tab in [office, tabs[0]] { expect not tab.received_text().contains("too quickly") }
    exhaust(bo)
    expect bo.post_call(press).body.contains("too quickly")
  })
}
