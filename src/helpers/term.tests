// The term that the scenes about sets are played in. Its dates are in January 2027.
import calls { Edit, Seen }
import time
import server/scenarios { TestClient, checkpoint, move_clock }
import ../authoring
import ../extensions { Extension }
import ../homework { Minute, SetName }
import ../problem { Title }
import ../sets { Placement, Plan, Planned }
import ./accounts { id_of, signed_in }
import ./problems { as_written, published, titled }

// A time in UTC, which in January is London's too. The 11th is a Monday.
pub fn january(day: Int, of_day: Str) -> Minute {
  time.parse("2027-01-{day.zero_pad(2)}T{of_day}:00Z") else panic("that isn't a time")
}

// This sets only the server's clock, so a browser's is weeks out.
pub fn set_clock(to: Moment) { move_clock(to - Moment.from_ms(checkpoint().at)) }

pub fn week_1() -> Plan {
  Plan { name: "Week 1", opens: january(11, "09:00"), due: january(15, "17:00") }
}

pub fn week_2() -> Plan {
  Plan { name: "Week 2", opens: january(25, "09:00"), due: january(29, "17:00") }
}

// Week 1 holds A and B, Week 2 holds D, and L is in no set. All four are published.
pub data Term {
  teacher: TestClient,
  week_1: Text,
  week_2: Text,
  a: Text,
  b: Text,
  d: Text,
  l: Text,
}

// This leaves the clock on Sunday the 10th.
pub fn planned_term() -> Term {
  set_clock(january(10, "12:00"))
  teacher = signed_in("admin")
  first = teacher.send(Server.sets.add(week_1()))
  second = teacher.send(Server.sets.add(week_2()))
  (a, b) = (published_in(teacher, first, "A"), published_in(teacher, first, "B"))
  (d, l) = (published_in(teacher, second, "D"), published(teacher, titled("L")))
  Term { teacher, week_1: first, week_2: second, a, b, d, l }
}

pub fn published_in(teacher: TestClient, set_id: Text, title: Title) -> Text {
  id = published(teacher, titled(title))
  move_to(teacher, id, set_id)
  id
}

pub fn drafted_in(teacher: TestClient, set_id: Text, title: Title) -> Text {
  id = teacher.send(Server.authoring.add(titled(title)))
  move_to(teacher, id, set_id)
  id
}

pub fn move_to(teacher: TestClient, problem_id: Str, set_id: Text?) {
  seen = Seen.of(Placement { problem_id, set_id: as_written(teacher, problem_id).set_id })
  teacher.send(Server.sets.move_problem(seen, set_id))
}

pub fn as_planned(teacher: TestClient, id: Str) -> Seen<Planned> {
  Seen.of(teacher.send(Server.sets.one(id)))
}

pub fn change_set(teacher: TestClient, id: Str, edited: Plan) {
  saved = as_planned(teacher, id).value.plan
  _ = teacher.send(Server.sets.update(id, Edit.of(saved, edited)))
}

// Adds a set that opens with Week 1 and has one published problem, and returns the problem's id.
pub fn add_set_due(teacher: TestClient, name: SetName, day: Int) -> Text {
  id = teacher.send(Server.sets.add(Plan { ..week_1(), name, due: january(day, "17:00") }))
  published_in(teacher, id, "X")
}

pub const time_is_up =
  "The time is up, so this problem takes no more answers and sells no more hints."

pub fn extend(teacher: TestClient, set_id: Str, name: Str, until: Minute) {
  teacher.send(Server.extensions.give(set_id, id_of(teacher, name), until))
}

pub fn as_given(teacher: TestClient, set_id: Str, name: Str) -> Extension {
  student_id = id_of(teacher, name)
  extensions_on(teacher, set_id).first_where(it => it.student_id == student_id)
    else panic("they have none")
}

pub fn change_extension(teacher: TestClient, seen: Extension, until: Minute) {
  change = Edit.of(seen.until, until)
  _ = teacher.send(Server.extensions.update(seen.set_id, seen.student_id, change))
}

pub fn remove_extension(teacher: TestClient, seen: Extension) {
  teacher.send(Server.extensions.remove(Seen.of(seen)))
}

pub fn extensions_on(teacher: TestClient, set_id: Str) -> List<Extension> {
  teacher.send(Server.extensions.of_set(set_id))
}
