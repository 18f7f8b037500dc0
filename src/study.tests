import test_tabs { css, open_tab }
import server/scenarios { anonymous }
import ./authoring { Sheet }
import ./helpers/accounts { joined, signed_in }
import ./helpers/problems { answered, buy_hints, change_status, pens, published }
import ./helpers/screens { join_by_form }
import ./main { play }

test "a new student finds an empty problem set, and a visitor finds nothing"
    with scenarios, test_tabs {
  play(() => {
    tab = open_tab("/")
    join_by_form(tab, "ann")
    expect tab.is_visible("No problems yet")
    tab.click("Account menu")
    tab.click("Sign out")
    expect tab.is_visible("Sign in")
    expect anonymous().send(Server.study.problem_set()) fails e and e.kind is :signed_out
  })
}

test "the problem set shows a student's own score, and no drafts" with scenarios, test_tabs {
  play(() => {
    (teacher, ann, bo) = (signed_in("admin"), joined("ann"), joined("bo"))
    ids = ["A", "B", "C", "D", "E"].map(title => published(teacher, Sheet { ..pens(), title }))
    buy_hints(ann, ids[0], 1)
    expect answered(ann, ids[0], 42) == :right(90)
    buy_hints(ann, ids[1], 2)
    expect answered(bo, ids[2], 42) == :right(100)
    change_status(teacher, ids[0], :closed)
    change_status(teacher, ids[3], :closed)
    change_status(teacher, ids[4], :draft)

    tab = ann.open_tab("/")
    expect tab.texts(css(".stats dd")) == ["90", "165", "1 of 4", "3"]
    expect tab.texts(css(".problems li")) == [
      "Problem 1 Solved A Banked 90 of 100 1 of 3 bought",
      "Problem 2 In progress B Worth 65 of 100 2 of 3 bought",
      "Problem 3 C Worth 100 of 100 0 of 3 bought",
      "Problem 4 Closed D Was worth 100 of 100 0 of 3 bought",
    ]
    tab.click(css("a", showing: "Problem 2"))
    expect tab.address() == "/problems/{ids[1]}"

    expect answered(ann, ids[2], 7) == :wrong
    expect ann.send(Server.study.problem_set())[2].stage == :started
  })
}
