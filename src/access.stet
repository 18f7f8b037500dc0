// Who may see and do what. Queries and mutations get their rows from these functions, and don't
// test the user themselves.
import calls
import server/backend { Staff, User }
import server/private_rows
import ./problem { Answer, HintText, Problem }
import ./roles { Role }
import ./state { State }
import ./work { Work }

const no_such_problem = "There's no such problem. It may have been withdrawn."

pub fn is_teacher(user: User) -> Bool { user.role >= Role.teacher.rank() }

// The problems that every user may see, each with its id.
pub fn published_problems(db: State) -> List<(Text, Problem)> {
  db.problems.all().to_list().filter(((_, problem)) => problem.status != :draft)
}

// ## Teachers
// Only the server can make a `Staff`, and it only does that for a teacher.

pub fn any_problem(db: State, _staff: Staff, id: Str) -> Problem {
  db.problems.get(id) else fail calls.not_found(no_such_problem)
}

pub fn any_hint(db: State, _staff: Staff, id: Str, hint_id: Int) -> HintText {
  stored = db.hints.get((id, hint_id)) else panic("a hint is saved with its rung")
  stored.read(private_rows.read_as(id)) else panic("a hint belongs to its problem")
}

pub fn answer(db: State, _staff: Staff, id: Str) -> Answer {
  stored = db.answers.get(id) else panic("an answer is saved with its problem")
  stored.read(private_rows.read_as(id)) else panic("an answer belongs to its problem")
}

// The work of each student who has started the problem.
pub fn class_work(db: State, _staff: Staff, id: Str) -> List<Work> {
  db.work.all().under(id).values()
}
