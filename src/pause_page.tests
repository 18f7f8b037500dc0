// What a student's screen says about pauses.
import calls { Seen }
import test_tabs { BrowserTab, css, role }
import server/scenarios { TestClient, wait }
import ./answering
import ./helpers/accounts { joined, signed_in }
import ./helpers/problems { answered, as_written, correct, count_up, pens, published }
import ./helpers/screens { try_answer }
import ./main { play }

with scenarios, test_tabs

fn countdown(tab: BrowserTab) -> Text { tab.texts(role(:timer)).join("") }

test "the page warns of a pause, shows it as it begins, and counts it down until it's gone" {
  play(() => {
    (teacher, ann, bo) = (signed_in("admin"), joined("ann"), joined("bo"))
    (id, other_id) = (published(teacher, pens()), published(teacher, pens()))
    tab = ann.open_tab("/problems/{id}")
    for guess in 1..=3 { try_answer(tab, "{guess}") }
    expect not tab.has_text(css("main"), "pause")
    try_answer(tab, "4")
    expect tab.is_visible("Another wrong answer starts a pause of 30 seconds.")
    try_answer(tab, "5")
    expect countdown(tab) == "You can answer again in 30 seconds."
    expect tab.has_text(css("main"), "5 isn't it.") and not tab.has_text(css("main"), "keep going")
    expect answered(ann, other_id, 6) == :wrong and answered(bo, id, 6) == :wrong

    wait(10s)
    tab.reload()
    phone = ann.open_tab("/problems/{id}", browser: "phone")
    for seconds in reverse 1..=20 {
      expect countdown(tab) == "You can answer again in {seconds.with_noun("second", "seconds")}."
      expect countdown(phone) == countdown(tab)
      wait(1s)
    }

    expect tab.count(css(".alert")) == 0 and phone.count(css(".alert")) == 0
    try_answer(tab, "42")
    expect tab.is_visible("42 is right. You banked 100 points.")
  })
}

test "an answer that's sent during a pause stays in its field, and its refusal goes with the pause" {
  play(() => {
    (id, ann) = (published(signed_in("admin"), pens()), joined("ann"))
    count_up(ann, id, 7)
    tab = ann.open_tab("/problems/{id}")
    wait(15s)
    try_answer(tab, "42")
    expect tab.is_visible("42 wasn't checked, since you sent it during the pause.")
    expect countdown(tab) == "You can answer again in 1 minute 45 seconds."

    // The countdown needs no help from the server.
    tab.set_network(:offline)
    wait(105s)
    expect tab.count(css("form .alert")) == 0 and tab.value("Your answer") == "42"
    expect tab.is_visible("42 hasn't been checked, so send it again.")
    expect tab.is_visible("Another wrong answer starts a pause of 4 minutes.")
  })
}

test "the countdown doesn't get in the way of buying a hint, or of typing the next answer" {
  play(() => {
    (id, ann) = (published(signed_in("admin"), pens()), joined("ann"))
    count_up(ann, id, 9)
    tab = ann.open_tab("/problems/{id}")
    tab.click("Buy hint 1 for 10 points")
    wait(1m)
    tab.click("Buy it")
    expect countdown(tab) == "You can answer again in 4 minutes."
    tab.type("Your answer", "42")
    wait(4m)
    tab.click("Check answer")
    expect tab.is_visible("42 is right. You banked 90 points.")
  })
}

// The time that a text such as "Wait for 2 minutes 5 seconds." gives, or 0 if it gives none.
fn seconds_in(text: Str) -> Int {
  var total = 0, number = 0
  for word in text.split(' ') {
    if word.starts_with("minute") { total += number * 60 }
    if word.starts_with("second") { total += number }
    number = word.to_int() else 0
  }

  total
}

// For how many more seconds the server refuses answers. This repeats a try, which changes nothing.
fn refused_for(student: TestClient, id: Str) -> Int {
  outcome = answered(student, id, 1) catch refusal { return seconds_in(refusal.message) }
  expect outcome == :already_tried
  0
}

type Tries = Int where 1 <= it <= 8
type Seconds = Int where 1 <= it <= 300
type Event = try_here | try_elsewhere | wait(Seconds) | reload | correct
type Events = List<Event> where it.size <= 6

test "whatever is tried and corrected, the page shows just the pause that the server keeps" (
  tries: Tries,
  events: Events,
) {
  set_time_limit(5m)
  play(() => {
    (teacher, ann) = (signed_in("admin"), joined("ann"))
    id = published(teacher, pens())
    count_up(ann, id, tries)
    tab = ann.open_tab("/problems/{id}")
    for i, event in events {
      left = seconds_in(countdown(tab))
      warned = seconds_in(tab.texts(css(".next-pause")).join(""))
      match event {
        :try_here => try_answer(tab, "{100 + i}")
        :try_elsewhere => {
          reply = ann.post_call(Server.answering.try_answer(id, Seen.of(100), 100 + i))
          expect (reply.status() == 200) == (left == 0)
        }
        :wait(seconds) => wait(1s * seconds)
        :reload => tab.reload()
        :correct => {
          correct(teacher, id, answer: as_written(teacher, id).sheet.answer + 1)
          expect answered(ann, id, 1) == :wrong
        }
      }

      if left == 0 and event is :try_here | :try_elsewhere { expect refused_for(ann, id) == warned }

      // A page has a second to follow a change. The rest keeps the clock off the turn of a second.
      wait(1_130ms)
      expect seconds_in(countdown(tab)) == refused_for(ann, id)
      expect refused_for(ann, id) == 0 or not tab.has_text(css("main"), "keep going")
    }
  })
}
