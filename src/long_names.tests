// Long names and addresses, laid out in Chromium.
import test_tabs { BrowserTab, css }
import server/scenarios
import ./account { joined, signed_in }
import ./answering { answered }
import ./authoring { pens, published }
import ./main { play }

with scenarios, test_tabs

// Scrolls to each cell in the row that shows `text`, and expects all of it to be in view and clear
// of the first, which may be pinned.
fn read_row(tab: BrowserTab, text: Str) {
  (row, window) = (css("tbody tr", showing: text), tab.bounding_box(css("html")))
  index = tab.texts(css("tbody tr")).find_where(it => it.contains(text)) else panic("no such row")
  cells = css("tbody tr:nth-child({index + 1}) > *")
  tab.scroll_by(row, -10_000.0, 0.0)
  for i in 0..tab.bounding_boxes(cells).size {
    (cell, table) = (tab.bounding_boxes(cells)[i], tab.bounding_box(css("div:has(> table)")))
    hidden = cell.x + cell.width - (table.x + table.width)
    if hidden > 0.0 { tab.scroll_by(css("div:has(> table)"), hidden.ceil(), 0.0) }

    boxes = tab.bounding_boxes(cells)
    expect boxes[i].x >= 0.0 and boxes[i].x + boxes[i].width <= window.width
    expect i == 0
      or boxes[i].x >= boxes[0].x + boxes[0].width - 1.0
      or not boxes[i].overlaps(boxes[0])
  }
}

test "one long name or address hides nobody's marks, address or role" {
  set_time_limit(2m)
  play(() => {
    teacher = signed_in("admin")
    expect answered(joined("ann"), published(teacher, pens()), 42) == :right(100)
    _ = joined("bo", full_name: "W".repeat(100))
    _ = joined("w".repeat(60), full_name: "Cy")

    tab = teacher.open_tab(each("/scores", "/people"))
    expect not tab.overflows_horizontally(css("html, div:has(> table)"))
    for width in [1_280, 800, 390] {
      tab.resize(width, 800)
      read_row(tab, "ann@example.com")
    }

    expect teacher.get("/scores.csv").body.contains("W".repeat(100))
  })
}
