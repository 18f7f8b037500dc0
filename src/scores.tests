import test_tabs { BrowserTab, css }
import server/scenarios { TestClient, anonymous, wait }
import ./authoring { Sheet }
import ./helpers/accounts { joined, signed_in }
import ./helpers/problems { answered, buy_hints, change_status, pens, published, titled, worked_on }
import ./helpers/term { Term, extend, january, planned_term, set_clock }
import ./main { play }
import ./reports

with scenarios

// Beside the class's work on Pens, Bo solves Cups, Ed solves Pens for nothing, and Gus only joins.
fn teacher_of_a_busy_class() -> TestClient {
  teacher = signed_in("admin")
  pens_id = worked_on(teacher)
  cups_id = published(teacher, Sheet { ..pens(), title: "Cups", points: 40 })
  _ = teacher.send(Server.authoring.add(Sheet { ..pens(), title: "Unfinished" }))
  expect answered(signed_in("bo"), cups_id, 42) == :right(40)
  expect answered(signed_in("ed"), pens_id, 42) == :right(0)
  _ = joined("gus")
  teacher
}

test "the mark book has every student's total, and how they got it" with test_tabs {
  play(() => {
    tab = teacher_of_a_busy_class().open_tab("/scores")
    expect tab.is_visible("The published problems are worth 140 points in all.")
    expect tab.texts(css("thead th")) == ["Student", "Total", "Pens", "Cups"]
    expect tab.texts(css("tbody tr")) == [
      "ann ann@example.com 100 100 –",
      "bo bo@example.com 105 65 2 hints, 1 wrong 40",
      "cy cy@example.com 65 65 2 hints –",
      "di di@example.com 0 Unsolved 1 hint, 2 wrong –",
      "ed ed@example.com 0 0 3 hints –",
      "flo flo@example.com 0 Unsolved 1 wrong –",
      "gus gus@example.com 0 – –",
    ]
  })
}

test "only a teacher can download the scores" {
  play(() => {
    rows = teacher_of_a_busy_class().get("/scores.csv").body.replace("\"", "").lines()
    expect rows.size == 8 and rows[0].ends_with("Student,Email,Total,Pens,Cups")
    expect rows.has("bo,bo@example.com,105,65,40")
    expect rows.has("ed,ed@example.com,0,0,") and rows.has("di,di@example.com,0,,")
    expect signed_in("ann").get("/scores.csv").status() == 403
    expect anonymous().get("/scores.csv").status() == 401
  })
}

test "a title can't pass for a formula in the download" {
  play(() => {
    teacher = signed_in("admin")
    _ = published(teacher, titled(`=1+1,"x"`))
    expect teacher.get("/scores.csv").body.lines()[0].ends_with(`,"'=1+1,""x"""`)
  })
}

fn downloaded(teacher: TestClient, tab: BrowserTab) -> List<Text> {
  address = tab.attribute("Download CSV", "href") else panic("there's no link")
  teacher.get(address).body
    .replace("\"", "")
    .replace("\u{feff}", "")
    .lines()
    .map(line => Text(line))
}

test "the scores and their download are for one set or for all, but never an unopened one"
    with test_tabs {
  play(() => {
    Term { teacher, week_1, a, b, l, .. } = planned_term()
    ann = joined("ann")
    set_clock(january(15, "16:00"))
    for id in [a, b] { buy_hints(ann, id, 1) }
    expect answered(ann, a, 42) == :right(90)
    set_clock(january(16, "10:00"))
    extend(teacher, week_1, "ann", january(18, "17:00"))
    buy_hints(ann, b, 1)
    expect answered(ann, b, 42) == :right(65) and answered(ann, l, 42) == :right(100)
    expect teacher.send(Server.reports.one(b)).hints.map(hint => hint.tally.solved) == [0, 1]

    tab = teacher.open_tab("/scores")
    tab.type("Set", "Week 1")
    expect tab.has_text(css("hgroup"), "worth 200 points in all")
    expect tab.texts(css("tr"))
      == ["Student Total A B", "ann ann@example.com 155 90 1 hint 65 2 hints"]
    expect downloaded(teacher, tab) == ["Student,Email,Total,A,B", "ann,ann@example.com,155,90,65"]

    tab.type("Set", "Week 2")
    expect tab.texts(css("tr")) == ["Student Total", "ann ann@example.com 0"]
    expect downloaded(teacher, tab) == ["Student,Email,Total", "ann,ann@example.com,0"]

    tab.type("Set", "Everything")
    expect tab.has_text(css("hgroup"), "worth 300 points in all")
    expect tab.texts(css("tr"))
      == ["Student Total A B L", "ann ann@example.com 255 90 1 hint 65 2 hints 100"]
    expect downloaded(teacher, tab)
      == ["Student,Email,Total,A,B,L", "ann,ann@example.com,255,90,65,100"]

    set_clock(january(25, "09:00"))
    expect scenarios.becomes_true(5s, () => tab.texts(css("thead tr")) == ["Student Total A B D L"])
    expect teacher.get("/scores.csv?set=gone").status() == 404
  })
}

fn more_columns() -> Text {
  css(`nav[aria-label="Problems to show"] [aria-label="Next page"]`)
}

// Drawing takes time for each cell, and thirty problems' columns are known to be quick.
test "however many problems there are, few are drawn at once, and every mark can be reached"
    with test_tabs {
  set_time_limit(5m)
  play(() => {
    (teacher, ann, count) = (signed_in("admin"), joined("ann"), each(2, 20, 21, 40, 41, 300))
    var titles = List<Text>(), ids = List<Text>()
    for number in 1..=count {
      titles.push("P{number}")
      ids.push(published(teacher, titled("P{number}")))
      wait(200ms)  // to keep within the limit on calls
    }

    buy_hints(ann, ids[count - 1], 1)
    expect answered(ann, ids[0], 42) == :right(100)
      and answered(ann, ids[count - 1], 42) == :right(90)

    tab = teacher.open_tab("/scores")
    var headings = List<Text>(), marks = List<Text>()
    loop {
      cells = tab.texts(css("tbody tr > *"))
      expect cells.size <= 2 + 30 and cells[..2] == ["ann ann@example.com", "190"]
      expect tab.has_text(css("hgroup"), "worth {(count * 100).with_commas()} points in all")
      headings.extend(tab.texts(css("thead th"))[2..])
      marks.extend(cells[2..])
      if not tab.is_visible(more_columns()) or tab.is_disabled(more_columns()) { break }
      tab.click(more_columns())
    }

    expect headings == titles
    expect marks == ["100"] + List.filled(count - 2, Text("–")) + ["90 1 hint"]
    expect downloaded(teacher, tab) == [
      "Student,Email,Total,{titles.join(",")}",
      "ann,ann@example.com,190,100{",".repeat(count - 1)}90",
    ]
  })
}

test "later columns keep the rows' order, show new marks, and give way if their problems go"
    with test_tabs {
  play(() => {
    (teacher, ann, bo) = (signed_in("admin"), joined("ann"), joined("bo"))
    ids = List.filled_by(22, i => published(teacher, titled("P{i + 1}")))
    expect answered(ann, ids[0], 42) == :right(100)
    tab = teacher.open_tab("/scores")
    tab.click("Total")
    tab.click(more_columns())
    expect tab.is_visible("Problems 21–22 of 22. The totals cover them all.")
    expect tab.texts(css("tbody tr")) == ["bo bo@example.com 0 – –", "ann ann@example.com 100 – –"]

    expect answered(bo, ids[0], 7) == :wrong and answered(ann, ids[20], 42) == :right(100)
    wait(5s)
    expect tab.texts(css("tbody tr"))
      == ["bo bo@example.com 0 – –", "ann ann@example.com 200 100 –"]

    for id in ids[1..3] { change_status(teacher, id, :draft) }
    wait(5s)
    expect tab.count(css("thead th")) == 22 and not tab.is_visible(more_columns())
  })
}

test "an address beyond either end of the columns shows the nearest ones" with test_tabs {
  play(() => {
    teacher = signed_in("admin")
    for number in 1..=41 {
      _ = published(teacher, titled("P{number}"))
      wait(200ms)  // to keep within the limit on calls
    }

    tab = teacher.open_tab("/scores?part=99")
    expect tab.is_visible("Problems 41–41 of 41. The totals cover them all.")
    tab.visit("/scores?part=0")
    expect tab.is_visible("Problems 1–20 of 41. The totals cover them all.")
  })
}
