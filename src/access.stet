// Who may see and do what. Queries and mutations get their rows from these functions, and don't
// test the user themselves.
import calls
import error
import server/backend { Staff, Tx, User }
import server/private_rows { Private }
import ./homework { Homework, Minute, Schedule }
import ./on_record
import ./problem { Answer, HintText, Problem }
import ./roles { Role }
import ./state { State }
import ./work { Work }

const no_such_problem = "There's no such problem. It may have been withdrawn."

fn in_order(problems: [(Text, Problem)]) -> List<(Text, Problem)> {
  problems.sorted_by(((_, problem)) => problem.position)
}

// ## Everyone who is signed in

fn is_visible(db: State, problem: Problem, now: Moment) -> Bool {
  if problem.status is :draft { return false }
  set_id = problem.set_id else return true
  db.sets.get(set_id) is some(set) and set.opens <= now
}

// The problems that every user may see, each with its id.
pub fn visible_problems(db: State, now: Moment) -> List<(Text, Problem)> {
  claim identical(result, in_order(on_record.all_visible(db, now)))

  in_order(db.problems.all().to_list().filter(((_, problem)) => is_visible(db, problem, now)))
}

// A draft, or a problem whose set hasn't opened, gets the same refusal as one that doesn't exist.
pub fn visible_problem(db: State, id: Str, now: Moment) -> Problem {
  if db.problems.get(id) is some(problem) and is_visible(db, problem, now) { return problem }
  fail calls.not_found(no_such_problem)
}

pub fn own_work(db: State, user: User, id: Str) -> Work { db.work.get((id, user.id)) else Work {} }

// The problem's set as it stands for this user, or none if it's in no set.
pub fn own_schedule(db: State, user: User, problem: Problem, now: Moment) -> Schedule? {
  schedule_for(db, user.id, problem, now)
}

fn schedule_for(db: State, user_id: Str, problem: Problem, now: Moment) -> Schedule? {
  set_id = try problem.set_id
  (try db.sets.get(set_id)).schedule(set_id, db.extensions.get((set_id, user_id)), now)
}

// Returns the hint's words if this user has bought it.
pub fn bought_hint(db: State, user: User, id: Str, hint_id: Int) -> Text? {
  spec is_bought = db.work.row((id, user.id)) is some(work)
    and any purchase in work.purchases { purchase.hint_id == hint_id }
  claim if succeeds { (result is not none) == is_bought } else { is_bought }

  if not own_work(db, user, id).has_bought(hint_id) { return none }

  // These fail where they might panic, so that privacy.stet can compare the failures too.
  stored = db.hints.get((id, hint_id)) else fail error.other("a bought hint is missing")
  stored.read(private_rows.read_as(id)) else fail error.other("a hint has the wrong owner")
}

// ## Students

// Returns why someone of this rank may not answer or buy, or none if they may. The page is told
// too, so it offers only what the server would allow.
pub fn work_refusal(rank: Int, problem: Problem, schedule: Schedule?) -> Text? {
  if rank >= Role.teacher.rank() {
    return "This is how students see the problem. Teachers can't answer it or buy hints."
  }

  if problem.status != :open {
    return "This problem is closed, so it takes no more answers and sells no more hints."
  }

  if schedule?.phase == :past {
    return "The time is up, so this problem takes no more answers and sells no more hints."
  }

  none
}

pub fn problem_to_work_on(db: State, tx: Tx, id: Str) -> Problem {
  problem = visible_problem(db, id, tx.now)
  schedule = schedule_for(db, tx.user_id, problem, tx.now)
  if work_refusal(tx.role, problem, schedule) is some(reason) { fail calls.forbidden(reason) }
  problem
}

pub fn work_to_change(db: State, tx: Tx, id: Str) -> Work {
  db.work.get((id, tx.user_id)) else Work {}
}

// This tests a guess without reading the answer.
pub fn is_answer(db: State, id: Str, guess: Answer) -> Bool {
  db.answers.get(id) == Private(id, guess)
}

// ## Teachers
// Only the server can make a `Staff`, and it only does that for a teacher.

pub fn all_problems(db: State, _staff: Staff) -> List<(Text, Problem)> {
  in_order(db.problems.all().to_list())
}

pub fn any_problem(db: State, _staff: Staff, id: Str) -> Problem {
  db.problems.get(id) else fail calls.not_found(no_such_problem)
}

pub fn all_sets(db: State, _staff: Staff) -> List<(Text, Homework)> { db.sets.all().to_list() }

pub fn any_set(db: State, _staff: Staff, id: Str) -> Homework {
  db.sets.get(id) else fail calls.not_found("There's no such set. It may have been deleted.")
}

// The problem's set as it stands for a student who has no extension.
pub fn class_schedule(db: State, _staff: Staff, problem: Problem, now: Moment) -> Schedule? {
  set_id = try problem.set_id
  (try db.sets.get(set_id)).schedule(set_id, none, now)
}

// A set's problems, including its drafts.
pub fn problems_in(db: State, _staff: Staff, set_id: Str) -> List<(Text, Problem)> {
  claim every id: Text {
    if db.problems.row(id)?.set_id == set_id {
      any row in result { row.0 == id }
    }
  }

  db.problems.all().to_list().filter(((_, problem)) => problem.set_id == set_id)
}

// A set's extensions, each with its student's id.
pub fn extensions(db: State, _staff: Staff, set_id: Str) -> List<(Text, Minute)> {
  db.extensions.all().under(set_id).to_list().map(((key, until)) => (key.1, until))
}

pub fn extension(db: State, _staff: Staff, set_id: Str, student_id: Str) -> Minute? {
  db.extensions.get((set_id, student_id))
}

pub fn any_hint(db: State, _staff: Staff, id: Str, hint_id: Int) -> HintText {
  stored = db.hints.get((id, hint_id)) else panic("a hint is saved with its rung")
  stored.read(private_rows.read_as(id)) else panic("a hint belongs to its problem")
}

pub fn answer(db: State, _staff: Staff, id: Str) -> Answer {
  stored = db.answers.get(id) else panic("an answer is saved with its problem")
  stored.read(private_rows.read_as(id)) else panic("an answer belongs to its problem")
}

// The work of each student who has started the problem.
pub fn class_work(db: State, _staff: Staff, id: Str) -> List<Work> {
  claim identical(result, on_record.class(db, id))
  claim identical(result, db.work.all().under(id).values())  // as State.rules reads it

  rows = db.work.all().under(id).to_list()

  // The walk and the filter have the same rows, and both are in the order of their keys.
  spec filtered = db.work.entries().filter(((key, _)) => key.0 == id)
  proof same_members_sorted(rows, filtered, (a, b) => a.0 < b.0)

  var class = List<Work>()
  for (_, work) in take rows { class.push(work) }

  class
}

pub fn student_work(db: State, _staff: Staff, id: Str, student_id: Str) -> Work {
  db.work.get((id, student_id)) else Work {}
}
