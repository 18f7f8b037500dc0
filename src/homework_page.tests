// What a student's screens say about sets.
import test_tabs { css, role }
import server/scenarios { becomes_true, wait }
import ./helpers/accounts { joined }
import ./helpers/problems { answered, buy_hints, change_status, count_up }
import ./helpers/screens { tab_in }
import ./helpers/term {
  Term, add_set_due, drafted_in, extend, january, move_to, planned_term, set_clock, time_is_up,
}
import ./main { play }
import ./ordering

with scenarios, test_tabs

test "an open page shows a set within five seconds of its opening, and nothing of it before" {
  play(() => {
    Term { teacher, week_1: id, .. } = planned_term()
    _ = (drafted_in(teacher, id, "C"), joined("ann"))
    tab = tab_in("America/New_York", "ann", "/problems")
    set_clock(january(11, "09:00") - 4s)
    wait(3s)
    expect tab.texts(css("h3")) == ["L"] and not tab.has_text(css("main"), "Week")

    wait(6s)
    expect tab.texts(css(".group :is(h2, h3)")) == ["Week 1", "A", "B", "Other problems", "L"]
    expect tab.texts(css(".group header"))
      == ["Week 1 Due Fri, Jan 15, 2027, 12:00 PM Banked 0 of 200"]
    expect tab.is_visible("Times are in your time zone, America/New York.")
    tab.click(css("a", showing: "Problem 2"))
    expect tab.is_visible("Week 1 · Due Fri, Jan 15, 2027, 12:00 PM")
    expect tab.is_visible("Times are in your time zone, America/New York.")
  })
}

test "open pages close at the due time, say why, and keep the question and the bought hints" {
  play(() => {
    Term { a, b, .. } = planned_term()
    ann = joined("ann")
    set_clock(january(15, "16:59"))
    for id in [a, b] { buy_hints(ann, id, 1) }
    expect answered(ann, a, 42) == :right(90)
    (list, desk) = (tab_in("Europe/London", "ann", "/problems"), ann.open_tab("/problems/{b}"))
    expect desk.is_visible("Buy hint 2 for 25 points") and desk.is_visible("Check answer")

    wait(65s)
    expect desk.is_visible(time_is_up) and desk.count(css("main button")) == 0
    expect desk.has_text(css(".question"), "Six boxes")
      and desk.texts(css(".hint")) == ["Draw the boxes."]
    expect list.texts(css(".group header"))
      == ["Week 1 Was due Fri, Jan 15, 2027, 5:00 PM Banked 90 of 200"]
    expect list.texts(css(".stats dd")) == ["90", "100", "1 of 3", "2"]
    expect list.texts(css(".problems li")) == [
      "Problem 1 L Worth 100 of 100 0 of 2 bought",
      "Problem 1 Solved A Banked 90 of 100 1 of 2 bought",
      "Problem 2 Closed B Was worth 90 of 100 1 of 2 bought",
    ]
  })
}

test "a pause earns no extra time, and goes on running after the due time" {
  play(() => {
    Term { teacher, week_1: id, b, .. } = planned_term()
    bo = joined("bo")
    set_clock(january(15, "16:00"))
    count_up(bo, b, 8)
    set_clock(january(15, "16:58"))
    expect answered(bo, b, 9) == :wrong
    tab = bo.open_tab("/problems/{b}")
    expect tab.has_text(css("main"), "You can answer again")

    wait(2m + 5s)
    expect tab.is_visible(time_is_up) and not tab.has_text(css("main"), "You can answer again")
    wait(55s)
    extend(teacher, id, "bo", january(15, "18:00"))
    expect becomes_true(1s, () => tab.texts(role(:timer)) == ["You can answer again in 2 minutes."])
    expect answered(bo, b, 42) fails e and e.code == "paused"
    wait(2m)
    expect answered(bo, b, 42) == :right(100)
  })
}

test "a problem's open page follows it into a set that hasn't opened, and when that opens" {
  play(() => {
    Term { teacher, week_2: id, l, .. } = planned_term()
    tab = joined("ann").open_tab("/problems/{l}")
    move_to(teacher, l, id)
    wait(5s)
    expect tab.texts(css("h1")) == ["There's no such problem. It may have been withdrawn."]
    set_clock(january(25, "09:00"))
    wait(5s)
    expect tab.texts(css("h1")) == ["L"]
  })
}

test "a student's list goes by their own due times, then by name, and leaves out a set of drafts" {
  play(() => {
    Term { teacher, week_1: id, a, b, .. } = planned_term()
    (ann, bo) = (joined("ann"), joined("bo"))
    _ = (add_set_due(teacher, "Quiz", 13), add_set_due(teacher, "Project", 22))
    change_status(teacher, add_set_due(teacher, "Unfinished", 20), :draft)
    set_clock(january(16, "10:00"))
    extend(teacher, id, "ann", january(18, "17:00"))
    (hers, his) = (ann.open_tab("/problems"), bo.open_tab("/problems"))
    expect his.texts(css("h2")) == ["Project", "Other problems", "Week 1", "Quiz"]
    expect hers.texts(css("h2")) == ["Week 1", "Project", "Other problems", "Quiz"]
    expect hers.has_text(css("main"), "Jan 18") and not his.has_text(css("main"), "Jan 18")

    _ = (add_set_due(teacher, "essay", 22), add_set_due(teacher, "Drill", 13))
    teacher.send(Server.ordering.move(b, a))
    wait(5s)
    expect his.texts(css("h2")) == ["essay", "Project", "Other problems", "Week 1", "Drill", "Quiz"]
    expect his.texts(css("h3")) == ["X", "X", "L", "B", "A", "X", "X"]
  })
}
