// What the saved rows say, in the spec's own terms. Only claims call these functions. They share no
// code with the exports that they judge, so that one slip can't change both. The top of work.stet
// explains the kinds of wrong answer.
import server/private_rows { Private }
import ./problem { Answer, Problem }
import ./roles { Role }
import ./state { State }
import ./work { Miss, Work }

// Whether it's a draft, or in a set that hasn't opened.
pub spec fn is_hidden(db: State, problem: Problem, now: Moment) -> Bool {
  problem.status is :draft or (problem.set_id is some(set_id) and not has_opened(db, set_id, now))
}

pub spec fn has_opened(db: State, set_id: Str, now: Moment) -> Bool {
  db.sets.row(set_id) is some(set) and now >= set.opens
}

// The problem, unless it's hidden.
pub spec fn visible(db: State, id: Str, now: Moment) -> Problem? {
  problem = try db.problems.row(id)
  if is_hidden(db, problem, now) { none } else { problem }
}

// Every problem that isn't hidden, each with its id.
pub spec fn all_visible(db: State, now: Moment) -> [(Text, Problem)] {
  db.problems.entries().filter(((_, problem)) => not is_hidden(db, problem, now))
}

// The later of the set's due time and the student's extension. A problem in no set has none.
pub spec fn due_time(db: State, id: Str, student_id: Str) -> Moment? {
  set_id = try (try db.problems.row(id)).set_id
  set = try db.sets.row(set_id)
  if db.extensions.row((set_id, student_id)) is some(until) and until > set.due { return until }
  set.due
}

pub spec fn is_past_due(db: State, id: Str, student_id: Str, now: Moment) -> Bool {
  due_time(db, id, student_id) is some(due) and now >= due
}

// The problem, if this user may work on it now.
pub spec fn open_to(user_id: Str, rank: Int, db: State, id: Str, now: Moment) -> Problem? {
  problem = try visible(db, id, now)
  if is_past_due(db, id, user_id, now) { return none }
  if rank < Role.teacher.rank() and problem.status is :open { problem } else { none }
}

// A student who hasn't started a problem has an empty Work.
pub spec fn work_of(db: State, id: Str, student_id: Str) -> Work {
  db.work.row((id, student_id)) else Work {}
}

// The work of each student who has started the problem.
pub spec fn class(db: State, id: Str) -> [Work] {
  db.work.entries().filter(((key, _)) => key.0 == id).map(((_, work)) => work)
}

pub spec fn owns(work: Work, hint_id: Int) -> Bool {
  any purchase in work.purchases { purchase.hint_id == hint_id }
}

// The value minus the prices paid, and never less than zero.
pub spec fn worth(points: Int, work: Work) -> Int {
  max(0, points - work.purchases.sum(purchase => Int(purchase.price)))
}

// The wrong answers that count toward a pause, which are those since the last correction.
pub spec fn standing_misses(problem: Problem, work: Work) -> [Miss] {
  work.misses.filter(miss => miss.answer_version == problem.answer_version)
}

// How long no answer is checked after this many wrong ones.
pub spec fn pause_after(count: Int) -> Duration {
  if count < 5 { 0s } else { [30s, 1m, 2m, 4m].get(count - 5) else 5m }
}

pub spec fn pause_left(problem: Problem, work: Work, now: Moment) -> Duration? {
  misses = standing_misses(problem, work)
  (waited, pause) = (now - (try misses.last()).at, pause_after(misses.size))
  if 0s <= waited < pause { pause - waited } else { none }
}

pub spec fn is_hint(db: State, id: Str, hint_id: Int, text: Text) -> Bool {
  db.hints.row((id, hint_id)) is some(stored)
    and stored.read(private_rows.read_as(id)) is some(words)
    and words == text
}

pub spec fn answer_to(db: State, id: Str) -> Answer? {
  stored = try db.answers.row(id)
  answer = try stored.read(private_rows.read_as(id))
  answer
}

pub spec fn is_right(db: State, id: Str, answer: Answer) -> Bool {
  db.answers.row(id) == Private(id, answer)
}

// Whether this answer is on record as wrong, and the problem's hasn't been corrected since.
pub spec fn has_tried(problem: Problem, work: Work, answer: Int) -> Bool {
  any miss in work.misses {
    miss.answer == answer and miss.answer_version == problem.answer_version
  }
}

// The wrong answers from before a correction that haven't been checked since, each in the place
// where it was first sent.
pub spec fn earlier_tries(problem: Problem, work: Work) -> [Answer] {
  first_sent(work.misses).filter(answer => not has_tried(problem, work, answer))
}

pub spec fn first_sent(misses: [Miss]) -> [Answer] {
  claim every i in 0..result.size { not result[..i].has(result[i]) }
  claim every answer in result {
    any miss in misses { miss.answer == answer }
  }

  latest = misses.last() else return []
  earlier = first_sent(misses[..misses.size - 1])
  if earlier.has(latest.answer) { earlier } else { earlier + [latest.answer] }
}

// The wrong answers that have been added between these two states of a student's work.
pub spec fn added_between(before: Work, after: Work) -> [Answer] {
  count = after.miss_count - before.miss_count
  if not (0 <= count <= after.misses.size) { return [] }
  after.misses[after.misses.size - count..].map(miss => miss.answer)
}

// Either the answer has never been corrected, or the solve or a wrong answer was checked against
// the present one. No wrong answer follows a solve.
pub spec fn is_solve_current(problem: Problem, work: Work) -> Bool {
  problem.answer_version == ""
    or work.solve?.answer_version == problem.answer_version
    or any miss in work.misses { miss.answer_version == problem.answer_version }
}

pub spec fn solved_after(work: Work, hints: Int) -> Bool {
  work.solve is not none and work.purchases.size == hints
}

// The wrong answers that are on record, or were at the last correction.
pub spec fn remembered_misses(problem: Problem, work: Work) -> [Miss] {
  if work.pushed_out is some(older) and older.answer_version == problem.answer_version {
    return older.misses + work.misses
  }

  work.misses
}

// While they had this many hints, they sent this answer, and were told that it was wrong.
pub spec fn was_marked_wrong_after(
  problem: Problem,
  work: Work,
  hints: Int,
  answer: Answer,
) -> Bool {
  any miss in remembered_misses(problem, work) { miss.hints == hints and miss.answer == answer }
}

// They've gone no further, and have answered wrongly since their last hint, or had it for a day.
pub spec fn is_stuck_after(problem: Problem, work: Work, hints: Int, now: Moment) -> Bool {
  has_missed = any miss in work.misses {
    miss.hints == hints and miss.answer_version == problem.answer_version
  }

  has_waited =
    hints > 0 and work.purchases.get(hints - 1) is some(purchase) and now - purchase.at >= 24h
  work.solve is none and work.purchases.size == hints and (has_missed or has_waited)
}
