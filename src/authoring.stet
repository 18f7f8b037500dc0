// Writing, publishing and closing problems. Only a teacher can call these, since each takes
// `Staff`.
import calls { Edit, Seen }
import server/backend { Staff, Tx }
import server/private_rows { Private }
import ../share/limits { max_hints }
import ./access
import ./ordering
import ./problem { Answer, HintId, HintText, Points, Price, Problem, Question, Rung, Status, Title }
import ./rules
import ./state { State }
import ./work { Work }

pub data Hint { key id: HintId, text: HintText, price: Price }

// Everything that a teacher writes for one problem.
pub data Sheet {
  title: Title,
  question: Question,
  answer: Answer,
  points: Points = 100,
  hints: List<Hint> = [],
}

// A problem as a teacher saw it when they chose to publish, close or delete it.
pub data Written { id: Text, sheet: Sheet, status: Status, set_id: Text? = none }

// What students have done that limits an edit. The ladder has to begin with the `bought` hints.
pub data Locks { is_started: Bool = false, bought: List<Hint> = [] }

export query written(staff: Staff, db: State, id: Text) -> Written { read_written(db, staff, id) }

export query locks(staff: Staff, db: State, id: Text) -> Locks {
  class = access.class_work(db, staff, id)
  hints = read_written(db, staff, id).sheet.hints
  Locks { is_started: not class.is_empty(), bought: hints[..most_hints_bought(class)] }
}

export mutation add(staff: Staff, edit db: State, edit tx: Tx, sheet: Sheet) -> Text {
  add_draft(edit db, edit tx, staff, sheet)
}

// Returns the new problem's id.
pub fn add_draft(edit db: State, edit tx: Tx, staff: Staff, sheet: Sheet) -> Text {
  check_ladder(sheet.hints)
  Sheet { title, question, points, .. } = sheet
  (id, position) = (tx.new_id(), ordering.next_position(db, staff))
  db.problems.insert(id, Problem { title, question, points, ladder: ladder_of(sheet), position })
  save_secrets(edit db, id, sheet)
  id
}

export mutation update(
  staff: Staff,
  edit db: State,
  edit tx: Tx,
  id: Text,
  change: Edit<Sheet>,
) -> Sheet {
  saved = access.any_problem(db, staff, id)
  sheet = change.over(read_written(db, staff, id).sheet)
  check_ladder(sheet.hints)

  Sheet { title, question, points, .. } = sheet
  is_corrected = sheet.answer != access.answer(db, staff, id)
  answer_version = if is_corrected { tx.new_id() } else { saved.answer_version }
  edited = Problem { ..saved, title, question, points, ladder: ladder_of(sheet), answer_version }
  check_edit(saved, edited, access.class_work(db, staff, id))

  db.problems.put(id, edited)
  save_secrets(edit db, id, sheet)
  sheet
}

export mutation set_status(staff: Staff, edit db: State, seen: Seen<Written>, status: Status) {
  id = seen.value.id
  saved = access.any_problem(db, staff, id)
  seen.check_unchanged(read_written(db, staff, id))
  if status == :draft and not access.class_work(db, staff, id).is_empty() {
    fail calls.invalid("Students have started this problem, so it can be closed but not hidden.")
  }

  db.problems.put(id, Problem { ..saved, status })
}

export mutation delete(staff: Staff, edit db: State, seen: Seen<Written>) {
  id = seen.value.id
  seen.check_unchanged(read_written(db, staff, id))
  if not access.class_work(db, staff, id).is_empty() {
    fail calls.invalid("Students have started this problem, so it can be closed but not deleted.")
  }

  db.problems.remove(id)
  db.answers.remove(id)
  _ = db.hints.remove_range(:under(id))
}

fn read_written(db: State, staff: Staff, id: Str) -> Written {
  Problem { title, question, points, ladder, status, set_id, .. } =
    access.any_problem(db, staff, id)
  hints = ladder.map(rung => Hint {
    id: rung.hint_id,
    text: access.any_hint(db, staff, id, rung.hint_id),
    price: rung.price,
  })

  answer = access.answer(db, staff, id)
  Written { id, sheet: Sheet { title, question, answer, points, hints }, status, set_id }
}

fn most_hints_bought(class: [Work]) -> Int {
  class.map(work => Int(work.purchases.size)).max() else 0
}

fn check_edit(saved: Problem, edited: Problem, class: [Work]) {
  claim if succeeds and edited.status == saved.status { rules.respects_work(saved, edited, class) }

  if not class.is_empty() and edited.points != saved.points {
    fail calls.invalid(
      "Students have started this problem, so it has to stay worth {saved.points}."
    )
  }

  hints_bought = most_hints_bought(class)
  for i, rung in saved.ladder {
    if i < hints_bought and edited.ladder.get(i)?.hint_id != rung.hint_id {
      fail calls.invalid("Hint {i + 1} has been bought, so it can't be moved or removed.")
    }
  }
}

fn check_ladder(hints: [Hint]) {
  if hints.size > max_hints {
    fail calls.invalid("A problem can have up to {max_hints} hints.")
  }

  if Set.of(hints.map(hint => hint.id)).size < hints.size {
    fail calls.invalid("The same hint is on the ladder twice.")
  }
}

fn ladder_of(sheet: Sheet) -> List<Rung> {
  sheet.hints.map(hint => Rung { hint_id: hint.id, price: hint.price })
}

fn save_secrets(edit db: State, id: Str, sheet: Sheet) {
  Sheet { answer, hints, .. } = sheet
  db.answers.put(id, Private(id, answer))
  _ = db.hints.remove_range(:under(id))
  for hint in hints { db.hints.put((id, hint.id), Private(id, hint.text)) }
}
