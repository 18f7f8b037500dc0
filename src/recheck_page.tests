// The button that checks a student's earlier tries again.
import test_tabs { BrowserTab, css, role }
import server/scenarios { wait }
import ./helpers/accounts { joined, signed_in }
import ./helpers/problems {
  answered, buy_hints, correct, count_up, mark_of, miss, mistaken, rechecked,
}
import ./helpers/screens { tries, try_answer, worth }
import ./helpers/term { Term, extend, january, move_to, planned_term, set_clock, time_is_up }
import ./main { play }
import ./scores { Mark }

with scenarios, test_tabs

const button = "Check them again"

fn feedback(tab: BrowserTab) -> Text { tab.texts(css(".feedback")).join("") }

test "one press finds the try that was right, and banks what the problem is worth now" {
  play(() => {
    (teacher, ann) = (signed_in("admin"), joined("ann"))
    id = mistaken(teacher)
    tab = ann.open_tab("/problems/{id}")
    miss(ann, id, [40, 42, 45])
    buy_hints(ann, id, 1)
    wait(5s)
    correct(teacher, id)
    wait(5s)
    expect worth(tab) == "Worth to you 90 of 100"
    expect tab.has_text(css(".earlier"), "worth sending again: 40, 42, 45.")
    tab.click(button)
    expect tab.is_visible("42 is right. You banked 90 points.") and not tab.is_visible(button)
    expect teacher.open_tab("/scores").texts(css("tbody tr"))
      == ["ann ann@example.com 90 90 1 hint, 4 wrong"]
    expect teacher.open_tab("/teach/{id}").texts(css(".solves li"))
      == ["No hint 0", "Hint 1 1", "Hint 2 0"]
  })
}

test "a double click counts each try once and says how many, whatever the network does" {
  play(() => {
    (teacher, bo) = (signed_in("admin"), joined("bo"))
    id = mistaken(teacher)
    miss(bo, id, [7, 8])
    correct(teacher, id)
    tab = bo.open_tab("/problems/{id}")
    tab.set_network(each(:ok, :lost_request(1), :lost_reply(1), :repeat(5s)))
    tab.double_click(button)
    wait(45s)
    tab.set_network(:ok)
    expect feedback(tab) == "2 earlier tries were checked, and none was right."
    expect tries(tab) == ["Not right: 7 8"] and mark_of(teacher, "bo").misses == 4
    expect not tab.is_visible(button) and not tab.has_text(css("main"), "sending again")

    try_answer(tab, "42")
    expect tab.is_visible("42 is right. You banked 100 points.")
  })
}

test "a press from a screen that shows an old worth is refused, until that has caught up" {
  play(() => {
    (teacher, di) = (signed_in("admin"), joined("di"))
    id = mistaken(teacher)
    miss(di, id, [42])
    correct(teacher, id)
    laptop = di.open_tab("/problems/{id}")
    presses_early = each(true, false)
    if presses_early {
      laptop.set_network(:late_request(2s))
      laptop.click(button)
    }

    buy_hints(di, id, 1)
    wait(3s)
    laptop.set_network(:ok)
    expect laptop.has_text(css("body"), "This problem is now worth 90 to you.") == presses_early
    wait(5s)
    expect mark_of(teacher, "di") == Mark { earned: none, hints: 1, misses: 1 }
    expect worth(laptop) == "Worth to you 90 of 100"
    laptop.click(button)
    expect worth(laptop) == "Banked 90 of 100"
  })
}

test "the button is only for a student who has an earlier try, and hasn't solved the problem" {
  play(() => {
    (teacher, flo, gus) = (signed_in("admin"), joined("flo"), joined("gus"))
    id = mistaken(teacher)
    for student in [copy flo, copy gus] { miss(student, id, [7]) }
    expect answered(gus, id, 24) == :right(100)
    tabs = [flo, gus, teacher].map(user => user.open_tab("/problems/{id}"))
    expect tabs.map(tab => tab.is_visible(button)) == [false, false, false]
    correct(teacher, id)
    wait(5s)
    expect tabs.map(tab => tab.is_visible(button)) == [true, false, false]
    expect worth(tabs[1]) == "Banked 100 of 100"

    // What a press found no longer stands after another correction.
    tabs[0].click(button)
    expect feedback(tabs[0]) == "1 earlier try was checked, and it wasn't right."
    correct(teacher, id, answer: 7)
    wait(5s)
    expect feedback(tabs[0]) == "" and tabs[0].is_visible(button)
  })
}

test "a press is refused from the due time on, until the student is given an extension" {
  play(() => {
    Term { teacher, week_1, .. } = planned_term()
    (id, ann) = (mistaken(teacher), joined("ann"))
    move_to(teacher, id, week_1)
    set_clock(january(15, "16:59"))
    buy_hints(ann, id, 1)
    miss(ann, id, [42])
    correct(teacher, id)
    miss(ann, id, [7])
    tab = ann.open_tab("/problems/{id}")

    set_clock(january(15, "17:00"))
    tab.click(button)
    wait(5s)
    expect tab.is_visible(time_is_up) and worth(tab) == "Was worth 90 of 100"
    expect tries(tab) == ["Not right: 7", "From before the answer was corrected: 42"]
    expect not tab.is_visible(button) and not tab.has_text(css("main"), "A right answer banks")

    extend(teacher, week_1, "ann", january(18, "17:00"))
    wait(5s)
    tab.click(button)
    expect tab.is_visible("42 is right. You banked 90 points.")
  })
}

test "when a pause stops a press, the page says so, and keeps the rest for the next" {
  play(() => {
    (teacher, ann) = (signed_in("admin"), joined("ann"))
    id = mistaken(teacher)
    count_up(ann, id, 7)
    correct(teacher, id, answer: 6)
    tab = ann.open_tab("/problems/{id}")
    tab.click(button)
    checked = "5 earlier tries were checked, and none was right."
    expect feedback(tab) == "{checked} The rest have to wait for the pause to end."
    expect tab.texts(role(:timer)) == ["You can answer again in 30 seconds."]
    expect tries(tab) == ["Not right: 1 2 3 4 5"] and tab.has_text(css(".earlier"), ": 6, 7.")

    wait(10s)
    presses_early = each(true, false)
    if presses_early { tab.click(button) }
    expect tab.is_visible("Nothing was checked, since you pressed during the pause.")
      == presses_early
    wait(20s)
    expect feedback(tab) == if presses_early { "" } else { "{checked} Press again to check more." }
    expect tab.count(css("form .alert")) == 0 and mark_of(teacher, "ann").misses == 12
    tab.click(button)
    expect tab.is_visible("6 is right. You banked 100 points.")
  })
}

test "pressing on two devices counts each try once" {
  play(() => {
    (teacher, bo) = (signed_in("admin"), joined("bo"))
    id = mistaken(teacher)
    miss(bo, id, [7, 8])
    correct(teacher, id)
    tab = bo.open_tab("/problems/{id}")
    tab.set_network(:late_request(2s))
    tab.click(button)
    expect rechecked(bo, id) == :all_wrong([7, 8])
    wait(3s)
    expect tab.has_text(css("body"), "You have no earlier tries left to check.")
    wait(5s)
    expect tries(tab) == ["Not right: 7 8"] and mark_of(teacher, "bo").misses == 4
  })
}
