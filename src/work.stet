// One student's work on one problem, and what that leaves the problem worth.
//
// A wrong answer is a `Miss`. Every one is counted, in `miss_count`, but only some are saved:
// - The *newest* 50 are in `misses`. Claims call these "on record". Each is standing or earlier.
// - A *standing* one was checked against the problem's present answer. These are shown as "Not
//   right", and count toward a pause and against a hint.
// - An *earlier* one is from before the last correction. Its number is an *earlier try* until it's
//   checked again, which either solves the problem or adds a new, standing miss.
// - A *pushed-out* one is an earlier one that has left the newest 50 since that correction. It's
//   kept in `pushed_out` until the next, and the student no longer sees it. A standing one that
//   leaves the newest 50 is forgotten.
// - The *remembered* ones are the pushed-out and the newest together. The reports look among them
//   for a right answer that was marked wrong.
import ./on_record
import ./problem { Answer, Points, Price, Problem }
import ./rules { tries_at_correction }

// So that guessing can't fill the server. As many again may be kept as pushed out.
const newest_kept = 50

// `price` is what the student was shown, whatever the hint costs now.
pub data Purchase { hint_id: Int, price: Price, at: Moment }

// A wrong answer. `hints` is how many the student had at the time.
pub data Miss { answer: Answer, answer_version: Text, hints: Int, at: Moment }

// A solve that was saved before they had an `answer_version` has none.
pub data Solve { answer: Answer, earned: Int, at: Moment, answer_version: Text? = none }

// What has been pushed out since the correction that made `answer_version`. Only a try that the
// correction made right is needed, but the wrong ones are kept too. Picking it out would test the
// student's tries against the answer outside any pause, and leave a clue to it in their work.
pub data PushedOut { answer_version: Text, misses: List<Miss> }

pub data Work {
  purchases: List<Purchase> = [],  // in the ladder's order
  misses: List<Miss> = [],         // the newest, oldest first
  miss_count: Int = 0,             // including those that weren't kept
  solve: Solve? = none,
  pushed_out: PushedOut? = none,
}

fn Work.spent(self) -> Int { @purchases.sum(purchase => Int(purchase.price)) }

// What a right answer would bank, on a problem whose value is `points`.
pub fn Work.worth(self, points: Points) -> Int {
  spec paid = @purchases.sum(purchase => Int(purchase.price))
  claim if paid <= points { result == points - paid } else { result == 0 }

  // Hints never put a student in debt, or earn them more than the problem's value.
  claim 0 <= result <= points

  max(0, points - @spent())
}

// Saves a right answer, and returns what it earned.
pub fn Work.bank(edit self, problem: Problem, answer: Answer, at: Moment) -> Int {
  earned = @worth(problem.points)
  @solve = Solve { answer, answer_version: problem.answer_version, earned, at }
  earned
}

pub fn Work.has_bought(self, hint_id: Int) -> Bool {
  @purchases.any(purchase => purchase.hint_id == hint_id)
}

pub fn Work.standing_misses(self, problem: Problem) -> List<Miss> {
  @misses.filter(miss => miss.answer_version == problem.answer_version)
}

// A solve with no version counts as before the last correction, unless a wrong answer came between.
pub fn Work.is_solve_outdated(self, problem: Problem) -> Bool {
  solve = @solve else return false
  is_corrected = problem.answer_version != ""
  is_corrected
    and solve.answer_version != problem.answer_version
    and @standing_misses(problem).is_empty()
}

// These are oldest first. One that was sent again between two corrections is listed once.
pub fn Work.earlier_tries(self, problem: Problem) -> List<Answer> {
  claim result == on_record.earlier_tries(problem, self)

  standing = @standing_misses(problem).map(miss => miss.answer)
  var tries = List<Answer>()
  for i, miss in @misses {
    invariant tries == on_record.first_sent(@misses[..i])
      .filter(answer => not on_record.has_tried(problem, self, answer))

    if not standing.has(miss.answer) and not tries.has(miss.answer) { tries.push(miss.answer) }
  }

  tries
}

pub fn Work.remembered_misses(self, problem: Problem) -> List<Miss> {
  @pushed_out_since_correction(problem) + @misses
}

fn Work.pushed_out_since_correction(self, problem: Problem) -> List<Miss> {
  pushed_out = @pushed_out else return []
  if pushed_out.answer_version == problem.answer_version { pushed_out.misses } else { [] }
}

pub fn Work.add_miss(edit self, problem: Problem, answer: Answer, at: Moment) {
  // This is a step in the proof of rules.tries_at_correction_stay.
  claim tries_at_correction(problem, self) == tries_at_correction(problem, old self)

  if @misses.size >= newest_kept {
    oldest = @misses.remove(0)
    if oldest.answer_version != problem.answer_version {
      misses = @pushed_out_since_correction(problem) + [oldest]
      @pushed_out = PushedOut { answer_version: problem.answer_version, misses }
    }
  }

  @misses.push(Miss { answer, answer_version: problem.answer_version, hints: @purchases.size, at })
  @miss_count += 1
}

// Wrong answers are free, so without a pause that grows, a student could simply count upward.
const misses_before_pause = 5

table pause_length(earlier_pauses: Int) -> Duration {
  0    => 30s
  1    => 1m
  2    => 2m
  3    => 4m
  else => 5m
}

fn pause_after(standing_misses: Int) -> Duration {
  if standing_misses < misses_before_pause { return 0s }
  pause_length(standing_misses - misses_before_pause)
}

// How many answers can be checked one straight after another, if there's no pause now. The last of
// them starts one if it's wrong.
pub fn Work.checks_in_a_row(self, problem: Problem) -> Int {
  max(1, misses_before_pause - @standing_misses(problem).size)
}

// How long until another answer will be checked, or none if one would be now.
pub fn Work.pause_left(self, problem: Problem, now: Moment) -> Duration? {
  // Nobody is locked out for long, even if the server's clock has been set back.
  claim if result is some(left) { left <= 5m }

  standing = @standing_misses(problem)
  (waited, pause) = (now - (try standing.last()).at, pause_after(standing.size))
  if 0s <= waited < pause { pause - waited } else { none }
}

// The pause that one more wrong answer would start, which may be no time at all.
pub fn Work.next_pause(self, problem: Problem) -> Duration {
  pause_after(@standing_misses(problem).size + 1)
}
