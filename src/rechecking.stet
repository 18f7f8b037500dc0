// Checking a student's earlier tries against a corrected answer, with one press.
import calls { Seen }
import server/backend { Tx }
import ./access
import ./checking
import ./on_record { added_between, earlier_tries, work_of }
import ./problem { Answer, Problem }
import ./rules { tries_at_correction }
import ./state { State }
import ./work { Miss, Solve, Work }

// If no try was right, this has those that were checked.
pub type Recheck = right(answer: Answer, earned: Int) | all_wrong(List<Answer>)

// `shown_worth` is what the student's screen said that a right answer would bank.
export mutation check_again(
  edit db: State,
  edit tx: Tx,
  id: Text,
  shown_worth: Seen<Int>,
) -> Recheck {
  spec student_id = (old tx).user_id
  spec before = work_of(old db, id, student_id)

  // A press costs no points, and banks only what the student was shown.
  claim work_of(db, id, student_id).purchases == before.purchases
  claim if succeeds and work_of(db, id, student_id).solve is some(solve) {
    solve.earned == shown_worth.value
  }

  claim if succeeds {
    db.problems.row(id) is some(saved)
      and result.is_true_to(old db, id, saved, before, work_of(db, id, student_id), tx.now)
  }

  claim if fails { identical(work_of(db, id, student_id), before) }
  claim db.work.differs_only_at((old db).work, (id, student_id))

  // Nothing else gets a press turned away, so a refusal is no clue to whether a try is right.
  claim succeeds
    == (on_record.open_to(student_id, (old tx).role, old db, id, tx.now) is some(saved)
      and before.solve is none
      and not earlier_tries(saved, before).is_empty()
      and shown_worth.value == on_record.worth(saved.points, before)
      and on_record.pause_left(saved, before, tx.now) is none)

  // This is a step in the proof of rules.misses_are_true.
  claim if succeeds {
    db.problems.row(id) is some(saved)
      and rules.records_only_new_misses(saved, before, work_of(db, id, student_id), tx.now)
  }

  problem = access.problem_to_work_on(db, tx, id)
  var work = access.work_to_change(db, tx, id)
  tries = tries_to_check(problem, work, shown_worth.value, tx.now)
  wrong_count = tries.find_where(answer => access.is_answer(db, id, answer)) else tries.size
  add_misses(edit work, problem, tries[..wrong_count], tx.now)

  var outcome = Recheck.all_wrong(tries)
  if tries.get(wrong_count) is some(answer) {
    outcome = :right(answer, work.bank(problem, answer, tx.now))
  }

  db.save_work(id, tx.user_id, work)
  outcome
}

// Whether the listed tries were checked in order, and each wrong one counted, until one was right,
// one started a pause or none was left.
spec fn Recheck.is_true_to(
  self,
  db: State,
  id: Str,
  problem: Problem,
  before: Work,
  after: Work,
  now: Moment,
) -> Bool {
  (listed, wrong) = (earlier_tries(problem, before), added_between(before, after))
  starts_pause =
    on_record.pause_after(on_record.standing_misses(problem, before).size + wrong.size) > 0s
  after.miss_count == before.miss_count + wrong.size
    and wrong.size <= listed.size
    and wrong == listed[..wrong.size]
    and every answer in wrong {
      not on_record.is_right(db, id, answer) and on_record.has_tried(problem, after, answer)
    }
    and match self {
      :right(answer, earned) => listed.get(wrong.size) == answer
        and on_record.is_right(db, id, answer)
        and after.solve == Solve { answer, answer_version: problem.answer_version, earned, at: now }
      :all_wrong(checked) => checked == wrong
        and after.solve is none
        and wrong.size > 0
        and (wrong.size == listed.size or starts_pause)
    }
}

// Part of NOTES.md's rule 21, in its own words. Nothing calls this, and it's here to be proved.
pub fn pressing_twice_counts_no_try_twice(
  edit db: State,
  edit first: Tx,
  edit second: Tx,
  id: Text,
  first_worth: Seen<Int>,
  second_worth: Seen<Int>,
  student_id: Str,
) -> ProofOnly<Bool> fails nothing {
  claim result

  spec before = work_of(db, id, student_id)
  _ = check_again(edit db, edit first, id, first_worth) catch _ {}
  spec between = work_of(db, id, student_id)
  _ = check_again(edit db, edit second, id, second_worth) catch _ {}
  spec counted =
    added_between(before, between) + added_between(between, work_of(db, id, student_id))
  proof_only(every i in 0..counted.size { not counted[..i].has(counted[i]) })
}

// The earlier tries that can be checked before a pause. This isn't given the answer, so a refusal
// is no clue to it.
fn tries_to_check(problem: Problem, work: Work, shown_worth: Int, now: Moment) -> List<Answer> {
  // This is a step toward no try being counted twice.
  claim if succeeds {
    every i in 0..result.size { not result[..i].has(result[i]) }
  }

  // This comes first, since the other refusals would invite a press that has nothing to check.
  var tries = work.earlier_tries(problem)
  if work.solve is none and tries.is_empty() {
    fail calls.invalid("You have no earlier tries left to check.")
  }

  checking.refuse_unless_ready(:pressed, problem, work, shown_worth, now)
  tries.truncate(work.checks_in_a_row(problem))
  tries
}

fn add_misses(edit work: Work, problem: Problem, answers: [Answer], now: Moment) {
  proved require answers.size <= 50
  proved require every i in 0..answers.size { not answers[..i].has(answers[i]) }
  proved require every answer in answers {
    not on_record.has_tried(problem, work, answer)
      and any miss in work.misses { miss.answer == answer }
  }

  // These are steps, which carry check_again's proofs and the rules' past the loop.
  claim has_added(old work, work, problem, answers, now)
  claim tries_at_correction(problem, work) == tries_at_correction(problem, old work)
  claim rules.records_only_new_misses(problem, old work, work, now)

  for i, answer in answers {
    invariant has_added(old work, work, problem, answers[..i], now)
    invariant tries_at_correction(problem, work) == tries_at_correction(problem, old work)

    work.add_miss(problem, answer, now)
  }
}

// Whether all that's new is these wrong answers, which may have pushed out the oldest beyond 50.
spec fn has_added(
  before: Work,
  after: Work,
  problem: Problem,
  answers: [Answer],
  now: Moment,
) -> Bool {
  kept = min(before.misses.size, max(50, before.misses.size) - answers.size)
  after.purchases == before.purchases
    and after.solve == before.solve
    and after.miss_count == before.miss_count + answers.size
    and after.misses.size == kept + answers.size
    and after.misses[..kept] == before.misses[before.misses.size - kept..]
    and every i in 0..answers.size {
      after.misses[kept + i] == Miss {
        answer: answers[i],
        answer_version: problem.answer_version,
        hints: before.purchases.size,
        at: now,
      }
    }
}
