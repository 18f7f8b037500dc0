// A student's screen for a problem that's past due, or closed by hand.
import test_tabs { css }
import server/scenarios { wait }
import ./helpers/accounts { joined, signed_in }
import ./helpers/problems { answered, buy_hints, change_status, correct, miss, pens, published }
import ./helpers/screens { tries, worth }
import ./helpers/term { Term, january, planned_term, set_clock }
import ./main { play }

with scenarios, test_tabs

test "a problem that's closed by hand says what it was worth and what was tried, until it reopens" {
  play(() => {
    (teacher, bo) = (signed_in("admin"), joined("bo"))
    id = published(teacher, pens())
    expect answered(bo, id, 7) == :wrong
    tab = bo.open_tab("/problems/{id}")
    change_status(teacher, id, :closed)
    wait(5s)
    expect worth(tab) == "Was worth 100 of 100" and tries(tab) == ["Not right: 7"]
    expect tab.texts(css(".total")) == ["Was worth 100"] and not tab.has_text(css("main"), "banks")

    change_status(teacher, id, :open)
    wait(5s)
    expect worth(tab) == "Worth to you 100 of 100" and tries(tab) == ["Not right: 7"]
    expect tab.texts(css(".total")) == ["A right answer banks 100"]
  })
}

test "a problem that's past due lists the tries from before a correction apart, and invites none" {
  play(() => {
    Term { teacher, a, .. } = planned_term()
    ann = joined("ann")
    set_clock(january(15, "16:59"))
    buy_hints(ann, a, 1)
    miss(ann, a, [48, 9, 7])
    correct(teacher, a, answer: 48)
    expect answered(ann, a, 7) == :wrong
    tab = ann.open_tab("/problems/{a}")

    wait(65s)
    expect worth(tab) == "Was worth 90 of 100" and not tab.has_text(css("main"), "banks")
    expect tries(tab) == ["Not right: 7", "From before the answer was corrected: 48 9"]
    expect not tab.has_text(css("main"), "again") and tab.count(css("main button")) == 0
  })
}

test "closing leaves a solve banked, and the student view says what an untried problem was worth" {
  play(() => {
    (teacher, ann) = (signed_in("admin"), joined("ann"))
    id = published(teacher, pens())
    expect answered(ann, id, 7) == :wrong and answered(ann, id, 42) == :right(100)
    (hers, preview) = (ann.open_tab("/problems/{id}"), teacher.open_tab("/problems/{id}"))
    expect worth(preview) == "Worth to you 100 of 100"

    change_status(teacher, id, :closed)
    wait(5s)
    expect worth(hers) == "Banked 100 of 100" and hers.texts(css(".total")) == ["You earned 100"]
    expect worth(preview) == "Was worth 100 of 100"
    expect tries(hers).is_empty() and tries(preview).is_empty()
  })
}
