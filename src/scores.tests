import test_tabs { css }
import server/scenarios { TestClient, anonymous }
import ./account { joined, signed_in }
import ./answering { answered }
import ./authoring { Sheet, pens, published }
import ./main { play }
import ./reports { worked_on }

with scenarios

// Beside the class's work on Pens, Bo solves Cups, Ed solves Pens for nothing, and Gus only joins.
fn teacher_of_a_busy_class() -> TestClient {
  teacher = signed_in("admin")
  pens_id = worked_on(teacher)
  cups_id = published(teacher, Sheet { ..pens(), title: "Cups", points: 40 })
  _ = teacher.send(Server.authoring.add(Sheet { ..pens(), title: "Unfinished" }))
  expect answered(signed_in("bo"), cups_id, 42) == :right(40)
  expect answered(signed_in("ed"), pens_id, 42) == :right(0)
  _ = joined("gus")
  teacher
}

test "the mark book has every student's total, and how they got it" with test_tabs {
  play(() => {
    tab = teacher_of_a_busy_class().open_tab("/scores")
    expect tab.is_visible("The published problems are worth 140 points in all.")
    expect tab.texts(css("thead th")) == ["Student", "Total", "Pens", "Cups"]
    expect tab.texts(css("tbody tr")) == [
      "ann ann@example.com 100 100 –",
      "bo bo@example.com 105 65 2 hints, 1 wrong 40",
      "cy cy@example.com 65 65 2 hints –",
      "di di@example.com 0 Unsolved 1 hint, 2 wrong –",
      "ed ed@example.com 0 0 3 hints –",
      "flo flo@example.com 0 Unsolved 1 wrong –",
      "gus gus@example.com 0 – –",
    ]
  })
}

test "only a teacher can download the scores" {
  play(() => {
    rows = teacher_of_a_busy_class().get("/scores.csv").body.replace("\"", "").lines()
    expect rows.size == 8 and rows[0].ends_with("Student,Email,Total,Pens,Cups")
    expect rows.has("bo,bo@example.com,105,65,40")
    expect rows.has("ed,ed@example.com,0,0,") and rows.has("di,di@example.com,0,,")
    expect signed_in("ann").get("/scores.csv").status() == 403
    expect anonymous().get("/scores.csv").status() == 401
  })
}
