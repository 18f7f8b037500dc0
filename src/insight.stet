// What a class's work says about one rung of a ladder. Rungs are numbered from 1, and rung 0 stands
// for the question by itself.
import ./on_record
import ./problem { Problem }
import ./work { Work }

// How long a student may think about a hint before their silence counts against it.
const patience = 24h

// What became of one student at one rung.
pub type Fate = not_reached | solved | moved_on | stuck | thinking

pub fn fate(problem: Problem, work: Work, rung: Int, now: Moment) -> Fate {
  // A solve is credited to the last hint that was bought before it, and to no other.
  claim (result is :solved) == (work.solve is not none and work.purchases.size == rung)
  claim (result is :stuck) == on_record.is_stuck_after(problem, work, rung, now)

  if work.purchases.size < rung { return :not_reached }
  if work.purchases.size > rung { return :moved_on }
  if work.solve is not none { return :solved }

  has_missed = work.standing_misses(problem).any(miss => miss.hints == rung)
  has_waited = work.purchases.last() is some(purchase) and now - purchase.at >= patience
  if has_missed or has_waited { :stuck } else { :thinking }
}

// How many students met each fate at one rung.
pub data Tally { solved: Size, moved_on: Size, stuck: Size, thinking: Size }

pub fn tally(fates: [Fate]) -> Tally {
  claim result.solved == fates.count(it => it is :solved)

  // Everyone who reached the rung is counted once.
  claim result.solved + result.moved_on + result.stuck + result.thinking
    == fates.count(it => it is not :not_reached)

  Tally {
    solved: fates.count(it => it is :solved),
    moved_on: fates.count(it => it is :moved_on),
    stuck: fates.count(it => it is :stuck),
    thinking: fates.count(it => it is :thinking),
  }
}

pub type Verdict = not_bought | too_early | helps | helps_nobody

// `marked_wrong` is how many students sent the right answer from this rung while the teacher's own
// was mistaken, whether or not they've solved the problem.
pub fn verdict(counts: Tally, marked_wrong: Size) -> Verdict {
  // A teacher is told to rewrite a hint just when it has let someone down, and has never worked.
  spec has_worked = counts.solved + marked_wrong > 0
  claim (result is :helps_nobody) == (not has_worked and counts.moved_on + counts.stuck > 0)
  claim (result is :helps) == has_worked
  claim (result is :not_bought)
    == (not has_worked and counts.moved_on + counts.stuck + counts.thinking == 0)

  if counts.solved > 0 or marked_wrong > 0 { return :helps }
  if counts.moved_on > 0 or counts.stuck > 0 { return :helps_nobody }
  if counts.thinking > 0 { :too_early } else { :not_bought }
}
