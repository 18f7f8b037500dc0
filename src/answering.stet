// Trying an answer.
import calls { Seen }
import server/backend { Tx }
import ./access
import ./problem { Answer, Problem }
import ./state { State }
import ./work { Solve, Work }

pub type Outcome = right(earned: Int) | wrong | already_tried

// `shown_worth` is what the student's screen said that a right answer would bank.
export mutation try_answer(
  edit db: State,
  edit tx: Tx,
  id: Text,
  shown_worth: Seen<Int>,
  answer: Answer,
) -> Outcome {
  problem = access.problem_to_work_on(db, tx, id)
  var work = access.work_to_change(db, tx, id)
  attempt = Attempt {
    answer,
    is_right: access.is_answer(db, id, answer),
    shown_worth: shown_worth.value,
    at: tx.now,
  }

  outcome = mark(edit work, problem, attempt)
  db.work.put((id, tx.user_id), work)
  outcome
}

data Attempt { answer: Answer, is_right: Bool, shown_worth: Int, at: Moment }

fn mark(edit work: Work, problem: Problem, attempt: Attempt) -> Outcome {
  // A right answer banks just what the student was shown, and no answer ever costs them anything.
  claim if succeeds and (old work).solve is none {
    if attempt.is_right { work.solve?.earned == attempt.shown_worth } else { work.solve is none }
  }

  claim work.purchases == (old work).purchases

  // Whether an answer is refused doesn't depend on whether it's right, so a refusal is no clue.
  claim if (old work).solve is none {
    succeeds
      == (attempt.shown_worth == (old work).worth(problem.points)
        and (old work).pause_left(attempt.at) is none)
  }

  if work.solve is some(solve) {
    if solve.answer == attempt.answer { return :right(solve.earned) }
    fail calls.invalid("You've already solved this problem.")
  }

  worth = work.worth(problem.points)
  if attempt.shown_worth != worth {
    fail calls.invalid(
      "This problem is now worth {worth} to you. Send your answer again to have it checked."
    )
  }

  if work.pause_left(attempt.at) is some(left) {
    seconds = left.ms().ceil_div(1_000).with_noun("second", "seconds")
    fail calls.invalid("That wasn't checked. Take a moment to think, and try again in {seconds}.")
  }

  if attempt.is_right {
    work.solve = Solve { answer: attempt.answer, earned: worth, at: attempt.at }
    return :right(worth)
  }

  if work.standing_misses(problem).any(miss => miss.answer == attempt.answer) {
    return :already_tried
  }

  work.add_miss(problem, attempt.answer, attempt.at)
  :wrong
}
