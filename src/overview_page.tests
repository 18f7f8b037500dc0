// A teacher's first screen.
import test_tabs { css, role }
import server/scenarios { wait }
import ./authoring { Sheet }
import ./helpers/accounts { joined, signed_in }
import ./helpers/problems { buy_hints, change_status, pens, published, titles_shown_to, worked_on }
import ./helpers/term { Term, add_set_due, january, planned_term, set_clock }
import ./main { play }

with scenarios

test "a teacher sees how each problem is going, and puts them in order" with test_tabs {
  play(() => {
    teacher = signed_in("admin")
    _ = worked_on(teacher)
    _ = published(teacher, Sheet { ..pens(), title: "Cups", points: 20, hints: [] })
    tab = teacher.open_tab("/")
    expect tab.texts(css(".about small"))
      == ["100 points, 3 hints. Solved by 3 of 6 who started", "20 points, 0 hints"]
    expect tab.texts(css(".last-hints span")) == ["1 with no hint", "2 after hint 2"]
    expect tab.texts(css(".weak-hint"))
      == ["Pens, hint 1 Draw the boxes. 4 bought it, and nobody solved the problem from there."]

    tab.press_in(css(".problem-rows > li:nth-child(2) > button"), "space")
    tab.press("up")
    tab.press("space")
    expect tab.texts(css(".about a")) == ["Cups", "Pens"]
    expect titles_shown_to(signed_in("ann")) == ["Cups", "Pens"]
  })
}

test "a teacher can look at a problem as a student would, but can't play" with test_tabs {
  play(() => {
    teacher = signed_in("admin")
    _ = published(teacher, pens())
    tab = teacher.open_tab("/")
    tab.click("Student view")
    tab.click(css(".problems a"))
    expect tab.has_text(css(".alert"), "Teachers can't answer it or buy hints.")
    expect tab.count(css(".locked")) == 3 and tab.count(css("main button")) == 0
  })
}

test "a teacher publishes a set's drafts, and its problems are only called open within its times"
    with test_tabs {
  play(() => {
    Term { teacher, a, b, .. } = planned_term()
    for id in [a, b] { change_status(teacher, id, :draft) }
    (tab, report) = (teacher.open_tab("/teach"), teacher.open_tab("/teach/{a}"))
    tab.click("Publish 2 drafts")
    expect tab.texts(css(".group header")) == [
      "Week 1 Waiting Mon, Jan 11, 2027, 9:00 AM to Fri, Jan 15, 2027, 5:00 PM Edit or extend",
      "Week 2 Waiting Mon, Jan 25, 2027, 9:00 AM to Fri, Jan 29, 2027, 5:00 PM Edit or extend",
    ]
    expect tab.is_visible("Times are in your time zone, UTC.")
    expect tab.texts(css(".about p")) == ["A Scheduled", "B Scheduled", "D Scheduled", "L Open"]
    wait(5s)
    expect report.is_visible("Students can't see this problem until its set opens.")

    set_clock(january(11, "09:00"))
    change_status(teacher, b, :closed)
    wait(5s)
    expect tab.texts(css(".group header .badge")) == ["Running", "Waiting"]
    expect tab.texts(css(".about p")) == ["A Open", "B Closed", "D Scheduled", "L Open"]

    set_clock(january(15, "17:00"))
    _ = (add_set_due(teacher, "Quiz", 13), add_set_due(teacher, "Project", 22))
    wait(5s)
    expect tab.texts(css(".group h2")) == ["Project", "Week 2", "In no set", "Week 1", "Quiz"]
    expect tab.texts(css(".group header .badge")) == ["Running", "Waiting", "Past", "Past"]
    expect tab.texts(css(".about p"))
      == ["X Open", "D Scheduled", "L Open", "A Past due", "B Closed", "X Past due"]
    expect report.texts(css("hgroup .badge")) == ["Past due"]
  })
}

test "a teacher moves problems between sets, and is told why a started one can't be hidden"
    with test_tabs {
  play(() => {
    Term { teacher, a, .. } = planned_term()
    set_clock(january(12, "10:00"))
    buy_hints(joined("ann"), a, 1)
    tab = teacher.open_tab("/teach")
    for (title, set) in [("L", "Week 1"), ("D", "No set"), ("A", "Week 2")] {
      tab.click("Move {title} to a set")
      tab.click(role(:menuitemradio, set))
    }

    expect tab.has_text(css("body"), "Students have started “A”, and “Week 2” hasn't opened")
    expect tab.texts(css(".group :is(h2, .about a)"))
      == ["Week 1", "A", "B", "L", "Week 2", "In no set", "D"]
    expect tab.has_text(css("main"), "This set is empty.")

    // The scores' columns are in this order too, so A stays beside the rest of its set.
    _ = published(teacher, pens())
    wait(5s)
    tab.press_in(css(".group:first-child li:first-child > button"), "space")
    for key in ["down", "down", "space"] { tab.press(key) }
    expect tab.texts(css(".about a")) == ["B", "L", "A", "D", "Pens"]
    expect titles_shown_to(teacher) == ["B", "D", "L", "A", "Pens"]
  })
}
