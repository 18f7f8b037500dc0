// A teacher's screens for one set.
import test_tabs { css }
import time
import server/scenarios { becomes_true, wait }
import ./helpers/accounts { joined, signed_in }
import ./helpers/problems { buy_hints }
import ./helpers/screens { tab_in }
import ./helpers/term {
  Term, as_given, as_planned, change_set, extend, january, move_to, planned_term, remove_extension,
  set_clock, time_is_up, week_1,
}
import ./main { play }
import ./sets { Plan }

with scenarios, test_tabs

test "a teacher makes a set in their own time zone, with a due time that's after its opening" {
  play(() => {
    tab = tab_in("America/New_York", "admin", "/teach")
    tab.click("New set")
    expect tab.is_visible("Times are in your time zone, America/New York.")
    tab.type("Name", "Week 1")
    for field in ["Opens", "Due"] { tab.type(field, "2027-01-11T04:00") }
    tab.click("Make the set")
    expect tab.has_text(css("form"), "The due time has to be later than the opening time.")

    tab.type("Due", "2027-01-15T12:00")
    tab.click("Make the set")
    expect tab.is_visible("Mon, Jan 11, 2027, 4:00 AM to Fri, Jan 15, 2027, 12:00 PM")
    expect signed_in("admin").send(Server.sets.all()).map(set => set.plan) == [week_1()]
  })
}

test "a teacher renames, moves and deletes a set, and is told why if they can't" {
  play(() => {
    Term { teacher, week_1: id, a, b, .. } = planned_term()
    set_clock(january(12, "10:00"))
    buy_hints(joined("ann"), a, 1)
    tab = tab_in("Europe/London", "admin", "/teach")
    tab.click("Edit or extend Week 1")
    expect tab.value("Due") == "2027-01-15T17:00"
    tab.type("Name", "Fractions")
    tab.type("Opens", "2027-01-13T09:00")
    tab.click("Save")
    expect tab.has_text(css("main"), "Students have started “A”")

    tab.type("Opens", "2027-01-04T09:00")
    tab.type("Due", "2027-01-08T17:00")
    tab.click("Save")
    expect tab.texts(css("hgroup")) == ["Fractions Past"]
    expect as_planned(teacher, id).value.plan
      == Plan { name: "Fractions", opens: january(4, "09:00"), due: january(8, "17:00") }

    for button in ["Delete set", "Delete it"] { tab.click(button) }
    expect tab.has_text(css("body"), "Only an empty set can be deleted.")
    for problem_id in [a, b] { move_to(teacher, problem_id, none) }
    for button in ["Delete set", "Delete it"] { tab.click(button) }
    expect tab.texts(css(".group h2")) == ["Week 2", "In no set"]
  })
}

test "renaming a set keeps a due time that's in the hour which the clocks repeat" {
  play(() => {
    due = time.parse("2027-10-31T0{each(0, 1)}:30:00Z") else panic("that's a time")
    teacher = signed_in("admin")
    id = teacher.send(Server.sets.add(Plan { ..week_1(), due }))
    tab = tab_in("Europe/London", "admin", "/teach/sets/{id}")
    expect tab.value("Due") == "2027-10-31T01:30"
    tab.type("Name", "Late")
    tab.click("Save")
    expect as_planned(teacher, id).value.plan == Plan { ..week_1(), name: "Late", due }
  })
}

test "a teacher gives, changes and removes an extension, and the student's open page follows" {
  play(() => {
    Term { teacher, week_1: id, b, .. } = planned_term()
    _ = (joined("bo"), joined("ann"))
    set_clock(january(16, "10:00"))
    desk = tab_in("Europe/London", "ann", "/problems/{b}")
    tab = tab_in("America/New_York", "admin", "/teach/sets/{id}")
    expect tab.is_visible("Nobody has an extension.")
    expect tab.texts(css("[name=student_id] option"))
      == ["Choose a student", "ann (ann@example.com)", "bo (bo@example.com)"]

    tab.type("Who", "ann (ann@example.com)")
    tab.type("Until when", "2027-01-15T12:00")
    tab.click("Give extension")
    expect tab.is_visible("An extension has to be later than the set's due time.")
    tab.type("Until when", "2027-01-18T12:00")
    tab.click("Give extension")
    expect tab.texts(css("tbody .lines")) == ["ann ann@example.com", "Mon, Jan 18, 2027, 12:00 PM"]
    expect becomes_true(5s, () => desk.is_visible("Week 1 · Due Mon, Jan 18, 2027, 5:00 PM"))
    expect desk.is_visible("Check answer")

    for button in ["Extension for ann@example.com", "Change"] { tab.click(button) }
    tab.type("New time", "2027-01-17T08:30")
    tab.click("Change it")
    expect as_given(teacher, id, "ann").until == january(17, "13:30")
    for (due, is_overtaken) in [("2027-01-19T12:00", true), ("2027-01-15T12:00", false)] {
      tab.type("Due", due)
      tab.click("Save")
      expect tab.has_text(css("tbody"), "No effect") == is_overtaken
    }

    for button in ["Extension for ann@example.com", "Remove", "Remove it"] { tab.click(button) }
    expect tab.is_visible("Nobody has an extension.")
    expect becomes_true(5s, () => desk.is_visible(time_is_up))
  })
}

test "a set whose years were mistyped is still shown, and can be mended" {
  play(() => {
    teacher = signed_in("admin")
    far = 24h * 365 * 2_000
    id = teacher.send(Server.sets.add(Plan {
      ..week_1(),
      opens: week_1().opens - far,
      due: week_1().due + far * 8,
    }))

    tab = tab_in("America/New_York", "admin", "/teach")
    expect tab.texts(css(".group header .badge")) == ["Running"]
    tab.click("Edit or extend Week 1")
    tab.type("Opens", "2027-01-11T04:00")
    tab.type("Due", "2027-01-15T12:00")
    tab.click("Save")
    expect as_planned(teacher, id).value.plan == week_1()
  })
}

test "another teacher's changes can't cross a set's times, or bring back a dialog" {
  play(() => {
    Term { teacher, week_1: id, .. } = planned_term()
    _ = joined("ann")
    extend(teacher, id, "ann", january(18, "17:00"))
    tab = teacher.open_tab("/teach/sets/{id}")
    for button in ["Extension for ann@example.com", "Change"] { tab.click(button) }
    expect tab.is_visible("Change it")
    remove_extension(teacher, as_given(teacher, id, "ann"))
    expect becomes_true(5s, () => not tab.is_visible("Change it"))
    extend(teacher, id, "ann", january(19, "17:00"))
    expect becomes_true(5s, () => tab.has_text(css("tbody"), "Jan 19"))
    expect not tab.is_visible("Change it")

    tab.type("Due", "2027-01-12T17:00")
    theirs = Plan { ..week_1(), opens: january(14, "09:00") }
    change_set(teacher, id, theirs)
    for _ in 0..2 {
      wait(5s)
      tab.click("Save")
    }

    expect tab.has_text(css("main"), "The due time has to be later than the opening time.")
    expect as_planned(teacher, id).value.plan == theirs
  })
}
