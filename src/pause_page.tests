// What a student's screen says about pauses.
import test_tabs { BrowserTab, css, role }
import server/scenarios { wait }
import ./account { joined, signed_in }
import ./answering { answered }
import ./authoring { pens, published }
import ./desk_page { try_answer }
import ./main { play }

with scenarios, test_tabs

fn countdown(tab: BrowserTab) -> Text { tab.texts(role(:timer)).join("") }

test "the page warns of a pause, shows it as it begins, and counts it down until it's gone" {
  play(() => {
    (teacher, ann, bo) = (signed_in("admin"), joined("ann"), joined("bo"))
    (id, other_id) = (published(teacher, pens()), published(teacher, pens()))
    tab = ann.open_tab("/problems/{id}")
    for guess in 1..=3 { try_answer(tab, "{guess}") }
    expect not tab.has_text(css("main"), "pause")
    try_answer(tab, "4")
    expect tab.is_visible("Another wrong answer starts a pause of 30 seconds.")
    try_answer(tab, "5")
    expect countdown(tab) == "You can answer again in 30 seconds."
    expect tab.has_text(css("main"), "5 isn't it.") and not tab.has_text(css("main"), "keep going")
    expect answered(ann, other_id, 6) == :wrong and answered(bo, id, 6) == :wrong

    wait(10s)
    tab.reload()
    phone = ann.open_tab("/problems/{id}", browser: "phone")
    for seconds in reverse 1..=20 {
      expect countdown(tab) == "You can answer again in {seconds.with_noun("second", "seconds")}."
      expect countdown(phone) == countdown(tab)
      wait(1s)
    }

    expect tab.count(css(".alert")) == 0 and phone.count(css(".alert")) == 0
    try_answer(tab, "42")
    expect tab.is_visible("42 is right. You banked 100 points.")
  })
}
