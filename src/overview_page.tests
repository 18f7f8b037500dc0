// A teacher's first screen.
import test_tabs { css }
import server/scenarios
import ./account { signed_in }
import ./authoring { Sheet, pens, published }
import ./main { play }
import ./ordering { titles_shown_to }
import ./reports { worked_on }

with scenarios

test "a teacher sees how each problem is going, and puts them in order" with test_tabs {
  play(() => {
    teacher = signed_in("admin")
    _ = worked_on(teacher)
    _ = published(teacher, Sheet { ..pens(), title: "Cups", points: 20, hints: [] })
    tab = teacher.open_tab("/")
    expect tab.texts(css(".about small"))
      == ["100 points, 3 hints. Solved by 3 of 6 who started", "20 points, 0 hints"]
    expect tab.texts(css(".last-hints span")) == ["1 with no hint", "2 after hint 2"]
    expect tab.texts(css(".weak-hint"))
      == ["Pens, hint 1 Draw the boxes. 4 bought it, and nobody solved the problem from there."]

    tab.press_in(css(".problem-rows > li:nth-child(2) > button"), "space")
    tab.press("up")
    tab.press("space")
    expect tab.texts(css(".about a")) == ["Cups", "Pens"]
    expect titles_shown_to(signed_in("ann")) == ["Cups", "Pens"]
  })
}

test "a teacher can look at a problem as a student would, but can't play" with test_tabs {
  play(() => {
    teacher = signed_in("admin")
    _ = published(teacher, pens())
    tab = teacher.open_tab("/")
    tab.click("Student view")
    tab.click(css(".problems a"))
    expect tab.has_text(css(".alert"), "Teachers can't answer it or buy hints.")
    expect tab.count(css(".locked")) == 3 and tab.count(css("main button")) == 0
  })
}
