import test_tabs { css, open_tab }
import server/scenarios { wait }
import ./helpers/accounts { joined, signed_in }
import ./helpers/screens { join_by_form, sign_in_by_form, try_answer, worth }
import ./main { play }

test "a teacher can add the samples once, as drafts" with scenarios, test_tabs {
  play(() => {
    teacher = signed_in("admin")
    expect joined("ann").send(Server.samples.add()) fails e and e.kind is :forbidden
    tab = teacher.open_tab("/")
    tab.click("Start with four sample problems")
    expect tab.texts(css(".about .badge")) == ["Draft", "Draft", "Draft", "Draft"]
    expect teacher.send(Server.samples.add()) fails e and e.kind is :invalid
  })
}

test "the example in README.md runs as it's shown" with scenarios, test_tabs {
  play(() => {
    teacher = open_tab("/")
    sign_in_by_form(teacher, "admin", "a-password")
    teacher.click("Start with four sample problems")
    teacher.click("Heads and legs")
    teacher.click("Publish")

    student = open_tab("/", browser: "another")
    join_by_form(student, "ann")
    student.click(css("a", showing: "Heads and legs"))
    expect worth(student) == "Worth to you 50 of 50"
    student.click("Buy hint 1 for 10 points")
    student.click("Buy it")
    try_answer(student, "12")
    expect student.is_visible("12 is right. You banked 40 points.")

    wait(5s)
    expect teacher.texts(css(".solves li")) == ["No hint 0", "Hint 1 1", "Hint 2 0"]
    expect teacher.texts(css(".outcome")) == ["Has helped 1 solved it", "Not bought yet"]
    teacher.click("Scores")
    expect teacher.texts(css("tbody tr")) == ["ann ann@example.com 40 40 1 hint"]
  })
}
