// What a teacher learns about each problem from the class's work.
import server/backend { Now, Staff }
import ./access
import ./insight { Tally, Verdict }
import ./problem { Problem, Status }
import ./state { State }
import ./work { Work }

pub data HintReport { key number: Int, text: Text, price: Int, tally: Tally, verdict: Verdict }

// `students` is how many have tried this wrong answer.
pub data CommonMiss { key answer: Int, students: Int }

pub data Report {
  key id: Text,
  title: Text,
  status: Status,
  points: Int,
  started: Int,
  solved: Int,
  banked: Int,  // by the whole class
  unaided: Tally,
  hints: List<HintReport>,
  common_misses: List<CommonMiss>,
}

const common_misses_shown = 5

export query all(staff: Staff, db: State, now: Now) -> List<Report> {
  access.all_problems(db, staff).map(((id, problem)) => report(db, staff, id, problem, now))
}

export query one(staff: Staff, db: State, now: Now, id: Text) -> Report {
  report(db, staff, id, access.any_problem(db, staff, id), now)
}

fn report(db: State, staff: Staff, id: Str, problem: Problem, now: Moment) -> Report {
  class = access.class_work(db, staff, id)
  var hints = List<HintReport>()
  for i, rung in problem.ladder {
    tally = tally_at(problem, class, i + 1, now)
    text = access.any_hint(db, staff, id, rung.hint_id)
    hints.push(HintReport {
      number: i + 1,
      text,
      price: rung.price,
      tally,
      verdict: insight.verdict(tally),
    })
  }

  Report {
    id,
    title: problem.title,
    status: problem.status,
    points: problem.points,
    started: class.size,
    solved: class.count(work => work.solve is not none),
    banked: class.sum(work => work.solve?.earned else 0),
    unaided: tally_at(problem, class, 0, now),
    hints,
    common_misses: common_misses(problem, class),
  }
}

fn tally_at(problem: Problem, class: [Work], rung: Int, now: Moment) -> Tally {
  insight.tally(class.map(work => insight.fate(problem, work, rung, now)))
}

fn common_misses(problem: Problem, class: [Work]) -> List<CommonMiss> {
  var counts = Map<Int, Int>()
  for work in class {
    for miss in work.standing_misses(problem) { counts.get_or_insert(miss.answer, 0) += 1 }
  }

  var misses = counts.map((answer, students) => CommonMiss { answer, students })
  misses.sort_by(miss => (-miss.students, miss.answer))
  misses.truncate(common_misses_shown)
  misses
}
