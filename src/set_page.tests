// A teacher's screens for one set.
import test_tabs { css }
import time
import server/scenarios
import ./account { joined, signed_in }
import ./buying { buy_hints }
import ./homework_page { tab_in }
import ./main { play }
import ./sets { Plan }
import ./term { Term, as_planned, january, move_to, planned_term, set_clock, week_1 }

with scenarios, test_tabs

test "a teacher makes a set in their own time zone, with a due time that's after its opening" {
  play(() => {
    tab = tab_in("America/New_York", "admin", "/teach")
    tab.click("New set")
    expect tab.is_visible("Times are in your time zone, America/New York.")
    tab.type("Name", "Week 1")
    for field in ["Opens", "Due"] { tab.type(field, "2027-01-11T04:00") }
    tab.click("Make the set")
    expect tab.has_text(css("form"), "The due time has to be later than the opening time.")

    tab.type("Due", "2027-01-15T12:00")
    tab.click("Make the set")
    expect tab.is_visible("Mon, Jan 11, 2027, 4:00 AM to Fri, Jan 15, 2027, 12:00 PM")
    expect signed_in("admin").send(Server.sets.all()).map(set => set.plan) == [week_1()]
  })
}

test "a teacher renames, moves and deletes a set, and is told why if they can't" {
  play(() => {
    Term { teacher, week_1: id, a, b, .. } = planned_term()
    set_clock(january(12, "10:00"))
    buy_hints(joined("ann"), a, 1)
    tab = tab_in("Europe/London", "admin", "/teach")
    tab.click("Edit or extend Week 1")
    expect tab.value("Due") == "2027-01-15T17:00"
    tab.type("Name", "Fractions")
    tab.type("Opens", "2027-01-13T09:00")
    tab.click("Save")
    expect tab.has_text(css("main"), "Students have started “A”")

    tab.type("Opens", "2027-01-04T09:00")
    tab.type("Due", "2027-01-08T17:00")
    tab.click("Save")
    expect tab.texts(css("hgroup")) == ["Fractions Past"]
    expect as_planned(teacher, id).value.plan
      == Plan { name: "Fractions", opens: january(4, "09:00"), due: january(8, "17:00") }

    for button in ["Delete set", "Delete it"] { tab.click(button) }
    expect tab.has_text(css("body"), "Only an empty set can be deleted.")
    for problem_id in [a, b] { move_to(teacher, problem_id, none) }
    for button in ["Delete set", "Delete it"] { tab.click(button) }
    expect tab.texts(css(".group h2")) == ["Week 2", "In no set"]
  })
}

test "renaming a set keeps a due time that's in the hour which the clocks repeat" {
  play(() => {
    due = time.parse("2027-10-31T0{each(0, 1)}:30:00Z") else panic("that's a time")
    teacher = signed_in("admin")
    id = teacher.send(Server.sets.add(Plan { ..week_1(), due }))
    tab = tab_in("Europe/London", "admin", "/teach/sets/{id}")
    expect tab.value("Due") == "2027-10-31T01:30"
    tab.type("Name", "Late")
    tab.click("Save")
    expect as_planned(teacher, id).value.plan == Plan { ..week_1(), name: "Late", due }
  })
}
