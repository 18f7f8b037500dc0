// A teacher's screen for one problem.
import test_tabs { css }
import server/scenarios { becomes_true, wait }
import ./authoring { Sheet }
import ./helpers/accounts { joined, signed_in }
import ./helpers/problems { answered, as_written, buy_hints, correct, pens, published, worked_on }
import ./helpers/screens { try_answer }
import ./main { play }

with scenarios

test "a teacher sees the last hint before each solve, and which hints help nobody" with test_tabs {
  play(() => {
    teacher = signed_in("admin")
    id = worked_on(teacher)
    tab = teacher.open_tab("/teach/{id}")
    expect tab.is_visible("Answer: 42") and not tab.is_visible("More actions")
    expect tab.texts(css(".stats dd")) == ["6", "3", "4", "76.7"]
    expect tab.texts(css(".solves li")) == ["No hint 1", "Hint 1 0", "Hint 2 2", "Hint 3 0"]
    expect tab.attribute(css(".column.unaided"), "style") == "height: 50%;"
    expect tab.texts(css(".misses li")) == ["49 from 3 students", "13 from 1 student"]
    expect tab.texts(css(".outcome")) == [
      "Seems to help nobody 3 needed the next hint 1 still stuck",
      "Has helped 2 solved it 1 needed the next hint",
      "Too early to tell 1 still thinking",
    ]
    expect tab.attribute(css(".flagged .fate-bar > :first-child"), "style") is some(style)
      and style.contains("flex-grow: 3;")

    expect answered(signed_in("di"), id, 42) == :right(90)
    expect becomes_true(15s, () => tab.count(css(".flagged")) == 0)
    tab.close()
    wait(25h)
    next_day = teacher.open_tab("/teach/{id}")
    expect next_day.texts(css(".flagged .hint")) == ["Multiply six by seven."]
  })
}

test "a teacher publishes, closes, reopens, hides and deletes a problem" with test_tabs {
  play(() => {
    teacher = signed_in("admin")
    id = teacher.send(Server.authoring.add(pens()))
    tab = teacher.open_tab("/teach/{id}")
    tab.click("Publish")
    expect tab.has_text(css(".alert"), "Nobody has started this problem yet.")
    tab.click("Close problem")
    expect as_written(teacher, id).status == :closed
    tab.click("Reopen")
    expect as_written(teacher, id).status == :open
    tab.click("More actions")
    tab.click("Make it a draft again")
    expect as_written(teacher, id).status == :draft
    tab.click("More actions")
    tab.click("Delete")
    tab.click("Delete it")
    expect as_written(teacher, id) fails e and e.kind is :not_found
    expect not tab.address().contains(id)
  })
}

test "a student who opens a teacher's screen is turned away" with test_tabs {
  play(() => {
    id = signed_in("admin").send(Server.authoring.add(pens()))
    tab = joined("ann").open_tab("/teach/{id}")
    expect tab.texts(css("h1")) == ["You don't have permission to do that."]
  })
}

test "a hint that led to the right answer isn't blamed for the teacher's mistake" with test_tabs {
  play(() => {
    (teacher, ann) = (signed_in("admin"), joined("ann"))
    id = published(teacher, Sheet { ..pens(), answer: 48 })
    buy_hints(ann, id, 1)
    expect answered(ann, id, 42) == :wrong
    if each(true, false) { buy_hints(ann, id, 1) } else { wait(25h) }
    correct(teacher, id)

    outcomes = teacher.open_tab("/teach/{id}").texts(css(".outcome"))
    expect outcomes.map(outcome => outcome.starts_with("Has helped")) == [true, false, false]
    expect outcomes[0].ends_with("Before the correction, 1 right answer was marked wrong here.")
  })
}

test "a problem with no hints and the lowest answer is solved, and has one column" with test_tabs {
  play(() => {
    teacher = signed_in("admin")
    id = published(teacher, Sheet { ..pens(), answer: -999_999_999_999_999, hints: [] })
    expect teacher.open_tab("/scores").is_visible("No students have joined yet.")

    desk = joined("ann").open_tab("/problems/{id}")
    expect desk.is_visible("This problem has no hints.")
    try_answer(desk, "-999999999999999")
    expect desk.is_visible("-999999999999999 is right. You banked 100 points.")

    report = teacher.open_tab("/teach/{id}")
    expect report.is_visible("This problem has no hints.")
    expect report.texts(css(".solves li")) == ["No hint 1"]
  })
}
