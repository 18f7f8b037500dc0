// What a teacher learns about each problem from the class's work.
import server/backend { Now, Staff }
import ./access
import ./homework { Schedule }
import ./insight { Tally, Verdict }
import ./on_record { is_stuck_after, solved_after, was_marked_wrong_after }
import ./problem { Answer, Problem, Status }
import ./state { State }
import ./work { Work }

pub data HintReport {
  key number: Int,
  text: Text,
  price: Int,
  tally: Tally,

  // How many sent the right answer after this hint, but before a correction. The hint helped them
  // either way, so unlike the list in marked_wrong.stet, this includes any who have solved it.
  marked_wrong: Size,

  verdict: Verdict,
}

// `students` is how many have tried this wrong answer.
pub data CommonMiss { key answer: Int, students: Int }

pub data Report {
  key id: Text,
  title: Text,
  status: Status,
  schedule: Schedule?,
  points: Int,
  started: Int,
  solved: Int,
  banked: Int,  // by the whole class
  unaided: Tally,
  hints: List<HintReport>,
  common_misses: List<CommonMiss>,
}

const common_misses_shown = 5

export query all(staff: Staff, db: State, now: Now) -> List<Report> {
  claim succeeds
    and is_permutation(result.map(shown => shown.id), db.problems.entries().map(row => row.0))
  claim succeeds and every shown in result { shown.is_true_to(db, now) }

  problems = access.all_problems(db, staff)
  reports = problems.map(((id, problem)) => report(db, staff, id, problem, now))
  prove identical(reports.map(shown => shown.id), problems.map(row => row.0))
  proof permutation_map(problems, db.problems.entries(), row => row.0)
  reports
}

export query one(staff: Staff, db: State, now: Now, id: Text) -> Report {
  claim succeeds == (db.problems.row(id) is not none)
  claim if succeeds { result.id == id and result.is_true_to(db, now) }

  report(db, staff, id, access.any_problem(db, staff, id), now)
}

// Whether each count is that of the class's saved work, and stands beside the hint that it's about.
spec fn Report.is_true_to(self, db: State, now: Moment) -> Bool {
  problem = db.problems.row(@id) else return false
  answer = on_record.answer_to(db, @id) else return false
  class = on_record.class(db, @id)
  @points == problem.points
    and @started == class.size
    and @solved == class.count(work => work.solve is not none)
    and @banked == class.sum(work => work.solve?.earned else 0)
    and is_tally_of(@unaided, problem, class, 0, now)
    and @hints.size == problem.ladder.size
    and every i in 0..@hints.size { @hints[i].is_true_to(problem, answer, class, i + 1, now) }
    and every i in 0..@hints.size {
      on_record.is_hint(db, @id, problem.ladder[i].hint_id, @hints[i].text)
    }
}

spec fn HintReport.is_true_to(
  self,
  problem: Problem,
  answer: Answer,
  class: [Work],
  number: Int,
  now: Moment,
) -> Bool {
  // So a teacher is never told to rewrite a hint that has brought someone to the right answer.
  has_helped = @marked_wrong > 0 or any work in class { solved_after(work, number) }
  has_let_down = any work in class {
    work.purchases.size > number or is_stuck_after(problem, work, number, now)
  }

  @number == number
    and problem.ladder.get(number - 1)?.price == @price
    and is_tally_of(@tally, problem, class, number, now)
    and @marked_wrong == class.count(work => was_marked_wrong_after(problem, work, number, answer))
    and (@verdict is :helps) == has_helped
    and (@verdict is :helps_nobody) == (has_let_down and not has_helped)
}

spec fn is_tally_of(
  tally: Tally,
  problem: Problem,
  class: [Work],
  hints: Int,
  now: Moment,
) -> Bool {
  tally.solved == class.count(work => solved_after(work, hints))
    and tally.moved_on == class.count(work => work.purchases.size > hints)
    and tally.stuck == class.count(work => is_stuck_after(problem, work, hints, now))
    and tally.solved + tally.moved_on + tally.stuck + tally.thinking
      == class.count(work => work.purchases.size >= hints)
}

fn report(db: State, staff: Staff, id: Str, problem: Problem, now: Moment) -> Report {
  proved require identical(db.problems.row(id), some(problem))
  claim succeeds and result.id == id and result.is_true_to(db, now)

  class = access.class_work(db, staff, id)
  answer = access.answer(db, staff, id)
  var hints = List<HintReport>()
  for i, rung in problem.ladder {
    invariant hints.size == i and every k in 0..i {
      hints[k].is_true_to(problem, answer, on_record.class(db, id), k + 1, now)
    }

    invariant every k in 0..i {
      on_record.is_hint(db, id, problem.ladder[k].hint_id, hints[k].text)
    }

    text = access.any_hint(db, staff, id, rung.hint_id)
    hints.push(hint_report(problem, answer, class, i + 1, text, now))
  }

  Report {
    id,
    title: problem.title,
    status: problem.status,
    schedule: access.class_schedule(db, staff, problem, now),
    points: problem.points,
    started: class.size,
    solved: class.count(work => work.solve is not none),
    banked: class.sum(work => work.solve?.earned else 0),
    unaided: tally_at(problem, class, 0, now),
    hints,
    common_misses: common_misses(problem, class),
  }
}

fn hint_report(
  problem: Problem,
  answer: Answer,
  class: [Work],
  number: Int,
  take text: Text,
  now: Moment,
) -> HintReport {
  claim result.is_true_to(problem, answer, class, number, now)

  tally = tally_at(problem, class, number, now)
  price = problem.ladder[number - 1].price
  marked_wrong = class.count(work => {
    work.remembered_misses(problem).any(miss => miss.hints == number and miss.answer == answer)
  })

  verdict = insight.verdict(tally, marked_wrong)
  HintReport { number, text, price, tally, marked_wrong, verdict }
}

fn tally_at(problem: Problem, class: [Work], rung: Int, now: Moment) -> Tally {
  claim is_tally_of(result, problem, class, rung, now)

  insight.tally(class.map(work => insight.fate(problem, work, rung, now)))
}

fn common_misses(problem: Problem, class: [Work]) -> List<CommonMiss> {
  var counts = Map<Int, Int>()
  for work in class {
    for miss in work.standing_misses(problem) { counts.get_or_insert(miss.answer, 0) += 1 }
  }

  var misses = counts.map((answer, students) => CommonMiss { answer, students })
  misses.sort_by(miss => (-miss.students, miss.answer))
  misses.truncate(common_misses_shown)
  misses
}
