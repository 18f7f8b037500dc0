// Long names and addresses, laid out in Chromium.
import test_tabs { BrowserTab, css }
import server/scenarios
import ./extensions
import ./helpers/accounts { id_of, joined, signed_in }
import ./helpers/problems { answered, correct, miss, pens, published }
import ./helpers/term { Term, january, planned_term, set_clock }
import ./main { play }
import ./people

with scenarios, test_tabs

// Scrolls to each cell in the row that shows `text`, and expects all of it to be in view and clear
// of the first, which may be pinned.
fn read_row(tab: BrowserTab, text: Str) {
  (row, window) = (css("tbody tr", showing: text), tab.bounding_box(css("html")))
  index = tab.texts(css("tbody tr")).find_where(it => it.contains(text)) else panic("no such row")
  cells = css("tbody tr:nth-child({index + 1}) > *")
  tab.scroll_by(row, -10_000.0, 0.0)
  for i in 0..tab.bounding_boxes(cells).size {
    (cell, table) = (tab.bounding_boxes(cells)[i], tab.bounding_box(css("div:has(> table)")))
    hidden = cell.x + cell.width - (table.x + table.width)
    if hidden > 0.0 { tab.scroll_by(css("div:has(> table)"), hidden.ceil(), 0.0) }

    boxes = tab.bounding_boxes(cells)
    expect boxes[i].x >= 0.0 and boxes[i].x + boxes[i].width <= window.width
    expect i == 0
      or boxes[i].x >= boxes[0].x + boxes[0].width - 1.0
      or not boxes[i].overlaps(boxes[0])
  }
}

test "one long name or address hides nobody's marks, address or role" {
  set_time_limit(2m)
  play(() => {
    teacher = signed_in("admin")
    expect answered(joined("ann"), published(teacher, pens()), 42) == :right(100)
    _ = joined("bo", full_name: "W".repeat(100))
    _ = joined("w".repeat(60), full_name: "Cy")

    tab = teacher.open_tab(each("/scores", "/people"))
    expect not tab.overflows_horizontally(css("html, div:has(> table)"))
    for width in [1_280, 800, 390] {
      tab.resize(width, 800)
      read_row(tab, "ann@example.com")
    }

    expect teacher.get("/scores.csv").body.contains("W".repeat(100))
  })
}

test "beside a long name, a year's columns can each be scrolled into view" {
  set_time_limit(2m)
  play(() => {
    (teacher, _, _) = (signed_in("admin"), joined("ann"), joined("bo", full_name: "W".repeat(100)))
    for _ in 0..21 { _ = published(teacher, pens()) }
    tab = teacher.open_tab("/scores")
    for width in [1_280, 800, 390] {
      tab.resize(width, 800)
      expect not tab.overflows_horizontally(css("html"))
      read_row(tab, "ann@example.com")
    }
  })
}

// The longest names that the forms allow: one word, many, and those of wide or unbreakable signs.
fn long_names() -> List<Text> {
  ["W", "Mary-Jo Wu", "漢", "\u{fdfd}", "W\u{a0}", "W\u{2003}\u{2003}\u{2003}"].map(
    part => part.repeat(100 / part.char_count())
  )
}

fn longest_address() -> Text {
  "{"w".repeat(64)}@{"w".repeat(63)}.{"w".repeat(63)}.{"w".repeat(57)}.com"
}

test "whatever people are called, each screen fits its window, and each row can be read" {
  set_time_limit(5m)
  play(() => {
    Term { teacher, week_1, a, .. } = planned_term()
    set_clock(january(12, "10:00"))
    miss(joined("ann"), a, [7])
    miss(joined("w".repeat(64)), a, [7])
    for i, name in long_names() { miss(joined("long{i}", full_name: name), a, [7]) }
    teacher.send(Server.people.invite(long_names()[0], longest_address(), :student))
    correct(teacher, a, answer: 7)
    for person in teacher.send(Server.people.list()).filter(it => it.role is :student) {
      teacher.send(Server.extensions.give(week_1, person.id, january(18, "17:00")))
    }

    tess = joined("tess", full_name: long_names()[0])
    _ = teacher.send(Server.people.set_role(id_of(teacher, "tess"), :teacher))
    tab = tess.open_tab("/teach/{a}")
    for width in [390, 660, 800, 1_024, 1_280, 1_920] {
      tab.resize(width, 800)
      tab.visit("/teach/{a}")
      expect tab.count(css(".wronged li")) == 8
      expect not tab.overflows_horizontally(css("html, .wronged, .wronged small"))
      expect not tab.bounding_box("Account menu").overlaps(tab.bounding_box("Student view"))

      for address in ["/scores", "/people", Text("/teach/sets/{week_1}")] {
        tab.visit(address)
        expect tab.has_text(css("tbody"), long_names()[0])
          and tab.has_text(css("tbody"), longest_address())
        expect not tab.overflows_horizontally(css("html"))
        expect width < 1_280 or not tab.overflows_horizontally(css("div:has(> table)"))
        read_row(tab, "ann@example.com")
      }

      for choice in ["Change", "Remove"] {
        tab.click("Extension for long0@example.com")
        tab.click(choice)
        expect not tab.overflows_horizontally(css("dialog[open], dialog[open] h2"))
        tab.click("Cancel")
      }
    }
  })
}
