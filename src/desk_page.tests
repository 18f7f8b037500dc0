// A student's screen for one problem.
import test_tabs { css }
import server/scenarios { becomes_true, wait }
import ./authoring { Hint, Sheet }
import ./helpers/accounts { joined, signed_in }
import ./helpers/problems {
  answered, buy_hints, change_status, correct, desk_of, pens, published, revise,
}
import ./helpers/screens { try_answer, worth }
import ./main { play }

with scenarios

test "a student tries an answer, buys two hints, and banks what's left" with test_tabs {
  play(() => {
    tab = joined("ann").open_tab("/problems/{published(signed_in("admin"), pens())}")
    try_answer(tab, "-13")
    expect tab.is_visible("-13 isn't it. That cost you nothing, so keep going.")
    expect tab.texts(css(".tries .badge")) == ["-13"] and worth(tab) == "Worth to you 100 of 100"
    expect tab.texts(css(".locked")) == ["Hint 2 25 points", "Hint 3 80 points"]

    tab.click("Buy hint 1 for 10 points")
    tab.click("Keep thinking")
    expect tab.count(css(".hint")) == 0
    tab.click("Buy hint 1 for 10 points")
    tab.click("Buy it")
    expect tab.has_text(css(".on-offer"), "the problem is worth 65 points.")
    tab.click("Buy hint 2 for 25 points")
    expect tab.has_text(css("dialog"), "A right answer will then bank 65 points.")
    tab.click("Buy it")
    expect tab.texts(css(".hint")) == ["Draw the boxes.", "Count in sevens."]
    expect tab.texts(css(".bought small"))
      == ["Hint 1, bought for 10 points", "Hint 2, bought for 25 points"]
    expect not tab.has_text(css("aside"), "less than zero")
    expect tab.texts(css("aside dd")) == ["100", "−10", "−25", "65"]
    expect tab.attribute(css(".worth-bar > div"), "style") == "width: 65%;"

    try_answer(tab, " 42 ")
    expect tab.is_visible("42 is right. You banked 65 points.") and worth(tab) == "Banked 65 of 100"
    expect tab.texts(css(".locked")) == ["Hint 3 80 points"]
  })
}

test "a hint that costs more than is left takes the problem to zero" with test_tabs {
  play(() => {
    (id, ann) = (published(signed_in("admin"), pens()), joined("ann"))
    buy_hints(ann, id, 2)
    tab = ann.open_tab("/problems/{id}")
    tab.click("Buy hint 3 for 80 points")
    expect tab.has_text(css("dialog"), "will then bank 0 points.")
    tab.click("Buy it")
    expect worth(tab) == "Worth to you 0 of 100"
    expect tab.is_visible("A problem is never worth less than zero.")
  })
}

test "a free hint stays free for its buyer, once it's reworded and priced" with test_tabs {
  play(() => {
    teacher = signed_in("admin")
    id = published(teacher, Sheet { ..pens(), hints: [Hint { id: 1, text: "Draw.", price: 0 }] })
    tab = joined("ann").open_tab("/problems/{id}")
    tab.click("Buy hint 1 for free")
    tab.click("Buy it")
    revise(teacher, id, sheet => { sheet.hints[0] = Hint { id: 1, text: "Sketch.", price: 30 } })
    wait(5s)
    expect tab.texts(css(".bought")) == ["Sketch. Hint 1, bought for free"]
    expect tab.texts(css("aside dd")) == ["100", "free", "100"]
    expect joined("bo").open_tab("/problems/{id}").is_visible("Buy hint 1 for 30 points")

    try_answer(tab, "42")
    expect tab.is_visible("42 is right. You banked 100 points.")
  })
}

test "what isn't a whole number is explained, and isn't counted as a try" with test_tabs {
  play(() => {
    (id, ann) = (published(signed_in("admin"), pens()), joined("ann"))
    tab = ann.open_tab("/problems/{id}")
    try_answer(tab, each("4.2", "forty-two", "1234567890123456"))
    expect tab.has_text(css("form"), "whole number") and desk_of(ann, id).misses.is_empty()
  })
}

test "a double click buys one hint, whatever the network does" with test_tabs {
  play(() => {
    tab = joined("ann").open_tab("/problems/{published(signed_in("admin"), pens())}")
    tab.click("Buy hint 1 for 10 points")
    tab.set_network(each(:ok, :lost_request(1), :lost_reply(1), :repeat(5s)))
    tab.double_click("Buy it")
    wait(45s)
    expect worth(tab) == "Worth to you 90 of 100" and tab.texts(css(".hint")) == ["Draw the boxes."]
  })
}

test "agreeing on two devices buys one hint" with test_tabs {
  play(() => {
    (id, ann) = (published(signed_in("admin"), pens()), joined("ann"))
    (laptop, phone) =
      (ann.open_tab("/problems/{id}"), ann.open_tab("/problems/{id}", browser: "phone"))
    for tab in [laptop, phone] { tab.click("Buy hint 1 for 10 points") }

    // Either the phone's request is overtaken, or its question is withdrawn before it's answered.
    if each(true, false) {
      phone.set_network(:late_request(5s))
      phone.click("Buy it")
    }

    laptop.click("Buy it")
    wait(20s)
    expect not phone.is_visible("Buy it")
    expect worth(phone) == "Worth to you 90 of 100" and desk_of(ann, id).worth == 90
  })
}

test "a price that goes up while a student is deciding isn't charged" with test_tabs {
  play(() => {
    teacher = signed_in("admin")
    id = published(teacher, pens())
    tab = joined("ann").open_tab("/problems/{id}")
    tab.click("Buy hint 1 for 10 points")
    revise(teacher, id, sheet => { sheet.hints[0].price = 30 })
    wait(10s)
    tab.click("Buy it")
    expect tab.has_text(css("body"), "That offer has changed, so nothing was bought.")
    expect worth(tab) == "Worth to you 100 of 100" and tab.is_visible("Buy hint 1 for 30 points")
  })
}

test "a student is told when the answer is corrected, and when the problem closes" with test_tabs {
  play(() => {
    teacher = signed_in("admin")
    id = published(teacher, pens())
    tab = joined("ann").open_tab("/problems/{id}")
    try_answer(tab, "48")
    correct(teacher, id, answer: 48)
    expect becomes_true(15s, () => tab.has_text(css(".alert"), "worth sending again: 48."))
    expect not tab.has_text(css("form"), "isn't it")
    change_status(teacher, id, :closed)
    expect becomes_true(15s, () => tab.has_text(css(".alert"), "This problem is closed"))
    expect tab.count(css("main button")) == 0
  })
}

test "if the worth changes while a student is typing, they're told before it's banked"
    with test_tabs {
  play(() => {
    teacher = signed_in("admin")
    id = published(teacher, pens())
    tab = joined("ann").open_tab("/problems/{id}")
    tab.type("Your answer", "42")
    revise(teacher, id, sheet => { sheet.points = 50 })
    wait(10s)
    tab.click("Check answer")
    expect tab.has_text(css("form"), "changed") and worth(tab) == "Worth to you 50 of 50"
    tab.click("Check answer")
    expect worth(tab) == "Banked 50 of 50"
  })
}

test "after a correction, the new answer isn't called wrong" with test_tabs {
  play(() => {
    (teacher, ann) = (signed_in("admin"), joined("ann"))
    id = published(teacher, pens())
    tab = ann.open_tab("/problems/{id}")
    try_answer(tab, "48")
    correct(teacher, id, answer: 48)
    expect answered(ann, id, 7) == :wrong  // on another device
    wait(5s)
    expect tab.texts(css(".tries .badge")) == ["7"] and not tab.has_text(css("form"), "48")
  })
}

test "after a correction, the old answer isn't called right, and keeps its points" with test_tabs {
  play(() => {
    (teacher, ann) = (signed_in("admin"), joined("ann"))
    id = published(teacher, pens())
    expect answered(ann, id, 42) == :right(100)
    correct(teacher, id, answer: 48)
    tab = ann.open_tab("/problems/{id}")
    expect tab.texts(css(".solved p")) == ["42 was accepted. You banked 100 points."]
    expect tab.has_text(css(".alert"), "so 42 may not be right. You keep your points.")
  })
}

type Guess = Int where 41 <= it <= 43
type Event = try_here(Guess) | try_elsewhere(Guess) | correct_to(Guess) | check_again
type Events = List<Event> where it.size <= 8

test "whatever is tried and corrected, each verdict on the desk is true" (events: Events)
    with test_tabs {
  set_time_limit(5m)
  play(() => {
    (teacher, ann) = (signed_in("admin"), joined("ann"))
    id = published(teacher, pens())
    tab = ann.open_tab("/problems/{id}")
    var answer = 42, accepted: Int? = none
    var tried = Set<Int>(), tried_since_correction = Set<Int>()
    for event in events {
      match event {
        :correct_to(other) => {
          correct(teacher, id, answer: other)
          if other != answer { tried_since_correction.clear() }
          answer = other
        }
        :check_again => {
          listed = tried.filter(guess => not tried_since_correction.has(guess))
          expect tab.is_visible("Check them again") == (accepted is none and not listed.is_empty())
          if not tab.is_visible("Check them again") { continue }
          tab.click("Check them again")
          for guess in listed {
            if accepted is not none { break }
            tried_since_correction.add(guess)
            if guess == answer { accepted = guess }
          }
        }
        :try_here(guess) | :try_elsewhere(guess) => {
          if accepted is not none { continue }
          if event is :try_here(_) {
            try_answer(tab, "{guess}")
          } else {
            _ = answered(ann, id, guess)
          }

          tried.add(guess)
          tried_since_correction.add(guess)
          if guess == answer { accepted = guess }
        }
      }

      wait(30s)  // so that the page has caught up
      screen = tab.screen()
      for guess in 41..=43 {
        stands = tried_since_correction.has(guess)
        expect screen.contains("{guess} is right") == (accepted == guess and stands)
        expect screen.contains("{guess} may not be right") == (accepted == guess and not stands)
        expect not screen.contains("{guess} isn't it") or (stands and guess != answer)
        if accepted is not none { continue }
        expect tab.count(css(".tries .badge", text: "{guess}")) == if stands { 1 } else { 0 }
        times_listed = tab.texts(css(".alert")).join("").split_text("{guess}").list().size - 1
        expect times_listed == if tried.has(guess) and not stands { 1 } else { 0 }
      }
    }
  })
}

test "there's a gap between the answer's field and a refusal" with test_tabs {
  play(() => {
    teacher = signed_in("admin")
    id = published(teacher, pens())
    tab = joined("ann").open_tab("/problems/{id}")
    tab.type("Your answer", "42")
    revise(teacher, id, sheet => { sheet.points = 50 })
    wait(10s)
    tab.click("Check answer")
    (field, refusal) = (tab.bounding_box("Your answer"), tab.bounding_box(css(".form-error")))
    expect refusal.y - (field.y + field.height) >= 8.0
  })
}
