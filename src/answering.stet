// Trying an answer.
import calls { Seen }
import server/backend { Tx }
import ./access
import ./checking
import ./on_record { work_of }
import ./problem { Answer, Problem }
import ./state { State }
import ./work { Solve, Work }

pub type Outcome = right(earned: Int) | wrong | already_tried

// `shown_worth` is what the student's screen said that a right answer would bank.
export mutation try_answer(
  edit db: State,
  edit tx: Tx,
  id: Text,
  shown_worth: Seen<Int>,
  answer: Answer,
) -> Outcome {
  spec student_id = (old tx).user_id
  spec before = work_of(old db, id, student_id)
  spec is_right = on_record.is_right(old db, id, answer)

  // A right answer banks just what the student was shown, and they're told that amount.
  claim if succeeds and before.solve is none and is_right {
    result == :right(shown_worth.value)
      and db.problems.row(id) is some(Problem { answer_version, .. })
      and work_of(db, id, student_id) == Work {
        ..before,
        solve: Solve { answer, answer_version, earned: shown_worth.value, at: tx.now },
      }
  }

  // A wrong one costs nothing, and is saved as it was sent, unless it's already on record.
  claim if succeeds and before.solve is none and not is_right {
    db.problems.row(id) is some(saved)
      and if on_record.has_tried(saved, before, answer) {
        result is :already_tried and work_of(db, id, student_id) == before
      } else {
        result is :wrong and adds_only_a_miss(answer, before, work_of(db, id, student_id))
      }
  }

  // Sending the right answer again tells them what they banked the first time, and costs nothing.
  claim if succeeds and before.solve is some(solve) {
    answer == solve.answer
      and result == :right(solve.earned)
      and work_of(db, id, student_id) == before
  }

  claim if fails { identical(work_of(db, id, student_id), before) }
  claim db.work.differs_only_at((old db).work, (id, student_id))

  // Nothing else gets an answer turned away, so a refusal is no clue to whether it's right.
  claim if before.solve is none {
    succeeds
      == (on_record.open_to(student_id, (old tx).role, old db, id, tx.now) is some(saved)
        and shown_worth.value == on_record.worth(saved.points, before)
        and on_record.pause_left(saved, before, tx.now) is none)
  }

  // Nobody is shut out by a wrong answer that's five minutes old, or from before a correction.
  claim if before.solve is none
      and on_record.open_to(student_id, (old tx).role, old db, id, tx.now) is some(saved)
      and shown_worth.value == on_record.worth(saved.points, before)
      and every miss in before.misses {
        tx.now - miss.at >= 5m or miss.answer_version != saved.answer_version
      } {
    succeeds
  }

  problem = access.problem_to_work_on(db, tx, id)
  var work = access.work_to_change(db, tx, id)
  attempt = Attempt {
    answer,
    is_right: access.is_answer(db, id, answer),
    shown_worth: shown_worth.value,
    at: tx.now,
  }

  outcome = mark(edit work, problem, attempt)
  db.save_work(id, tx.user_id, work)
  outcome
}

spec fn adds_only_a_miss(answer: Answer, before: Work, after: Work) -> Bool {
  after.misses.last()?.answer == answer
    and after.miss_count == before.miss_count + 1
    and after.purchases == before.purchases
    and after.solve is none
}

data Attempt { answer: Answer, is_right: Bool, shown_worth: Int, at: Moment }

fn mark(edit work: Work, problem: Problem, attempt: Attempt) -> Outcome {
  // The reply to a solve may have been lost, so sending its answer again isn't refused.
  if work.solve is some(solve) and solve.answer == attempt.answer { return :right(solve.earned) }

  checking.refuse_unless_ready(:typed, problem, work, attempt.shown_worth, attempt.at)
  if attempt.is_right {
    return :right(work.bank(problem, attempt.answer, attempt.at))
  }

  if work.standing_misses(problem).any(miss => miss.answer == attempt.answer) {
    return :already_tried
  }

  work.add_miss(problem, attempt.answer, attempt.at)
  :wrong
}
