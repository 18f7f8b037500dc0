// Checking a student's earlier tries against a corrected answer, with one press.
import calls { Seen }
import server/backend { Tx }
import ./access
import ./problem { Answer, Problem }
import ./state { State }
import ./work { Solve, Work }

// If no try was right, this has those that were checked.
pub type Recheck = right(answer: Answer, earned: Int) | all_wrong(List<Answer>)

// `shown_worth` is what the student's screen said that a right answer would bank.
export mutation check_again(
  edit db: State,
  edit tx: Tx,
  id: Text,
  shown_worth: Seen<Int>,
) -> Recheck {
  problem = access.problem_to_work_on(db, tx, id)
  var work = access.work_to_change(db, tx, id)
  tries = tries_to_check(problem, work, shown_worth.value, tx.now)
  wrong_count = tries.find_where(answer => access.is_answer(db, id, answer)) else tries.size
  for answer in tries[..wrong_count] { work.add_miss(problem, answer, tx.now) }

  var outcome = Recheck.all_wrong(tries)
  if tries.get(wrong_count) is some(answer) {
    earned = work.worth(problem.points)
    work.solve = Solve { answer, answer_version: problem.answer_version, earned, at: tx.now }
    outcome = :right(answer, earned)
  }

  db.save_work(id, tx.user_id, work)
  outcome
}

// The earlier tries that can be checked before a pause. This isn't given the answer, so a refusal
// is no clue to it.
fn tries_to_check(problem: Problem, work: Work, shown_worth: Int, now: Moment) -> List<Answer> {
  if work.solve is not none { fail calls.invalid("You've already solved this problem.") }

  var tries = work.earlier_tries(problem)
  if tries.is_empty() {
    fail calls.invalid("You have no earlier tries left to check.")
  }

  worth = work.worth(problem.points)
  if shown_worth != worth {
    fail calls.invalid(
      "This problem is now worth {worth} to you. Press again to have your earlier tries checked."
    )
  }

  if work.pause_left(problem, now) is not none {
    fail calls.invalid("Nothing was checked, since you pressed during a pause.").with_code("paused")
  }

  tries.truncate(work.checks_in_a_row(problem))
  tries
}
