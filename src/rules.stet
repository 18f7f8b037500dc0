// The tests that State.rules makes of each row that changes. They share no code with the mutations
// that they check. A student who hasn't started a problem has an empty Work.
import server/members { Member }
import ./problem { Problem }
import ./roles { Role }
import ./work { Miss, Work }

// A teacher may invite students, and an admin anyone.
pub fn could_still_invite(sender: Member?, invitee: Member?) -> Bool {
  (some(from), some(to)) = (sender, invitee) else return false
  may_give_role = from.role >= Role.admin.rank()
    or (from.role >= Role.teacher.rank() and to.role == Role.student.rank())
  to.invited and not from.disabled and may_give_role
}

// Either the purchases are as they were, or the ladder's next hint was added at its listed price.
pub fn buys_at_most_the_next_hint(problem: Problem, before: Work, after: Work) -> Bool {
  if after.purchases == before.purchases { return true }
  next = before.purchases.size
  rung = problem.ladder.get(next) else return false
  after.purchases.size == next + 1
    and after.purchases[..next] == before.purchases
    and after.purchases[next].hint_id == rung.hint_id
    and after.purchases[next].price == rung.price
}

pub fn earns_value_minus_prices(problem: Problem, work: Work) -> Bool {
  solve = work.solve else return true
  paid = work.purchases.sum(purchase => Int(purchase.price))
  if paid > problem.points { solve.earned == 0 } else { solve.earned == problem.points - paid }
}

// The wrong answers that a change has added to the count, or none if the count can't be true.
pub fn added_misses(before: Work, after: Work) -> List<Miss>? {
  added = try after.miss_count.checked_sub(before.miss_count)
  if not (0 <= added <= after.misses.size) { return none }
  after.misses[after.misses.size - added..]
}

// The wrong answers are as they were, apart from new ones at the end, which may push out the oldest
// beyond 50. A change only adds several if the student had tried each of them before.
pub fn records_only_new_misses(problem: Problem, before: Work, after: Work, now: Moment) -> Bool {
  added = added_misses(before, after) else return false
  pushed_out = max(0, before.misses.size + added.size - max(50, before.misses.size))
  are_true = added.all(miss => {
    miss.answer_version == problem.answer_version
      and miss.hints == before.purchases.size
      and miss.at == now
  })

  has_repeat = any i in 0..added.size {
    added[..i].any(other => other.answer == added[i].answer) or before.misses.any(other => {
      other.answer == added[i].answer and other.answer_version == added[i].answer_version
    })
  }

  were_tried = added.all(miss => before.misses.any(other => other.answer == miss.answer))
  pushed_out <= before.misses.size
    and after.misses[..after.misses.size - added.size] == before.misses[pushed_out..]
    and are_true
    and not has_repeat
    and (added.size <= 1 or were_tried)
}

// The wrong answers that were on record at the last correction, which may have made one right.
pub fn tries_at_correction(problem: Problem, work: Work) -> List<Miss> {
  newest = work.misses.filter(miss => miss.answer_version != problem.answer_version)
  if work.pushed_out is some(older) and older.answer_version == problem.answer_version {
    return older.misses + newest
  }

  newest
}

// No answer is checked in the pause that follows the fifth wrong one since the last correction, or
// any later one. So if a change checks several, only the last of them may start a pause.
pub fn respects_the_pause(problem: Problem, before: Work, after: Work, now: Moment) -> Bool {
  added = added_misses(before, after) else return false
  checked = added.size + if after.solve == before.solve { 0 } else { 1 }
  if checked == 0 { return true }
  counted = before.misses.filter(miss => miss.answer_version == problem.answer_version)
  if checked > 1 { return counted.size + checked <= 5 }
  latest = counted.last() else return true
  counted.size < 5 or not (0s <= now - latest.at < [30s, 1m, 2m, 4m, 5m][min(counted.size, 9) - 5])
}

// Whether an edit is fair to the students in `class`, who have all started the problem.
pub fn respects_work(before: Problem, after: Problem, class: [Work]) -> Bool {
  class.all(work => {
    after.points == before.points
      and (after.status != :draft or before.status == :draft)
      and keeps_first_hints(before, after, work.purchases.size)
  })
}

fn keeps_first_hints(before: Problem, after: Problem, count: Int) -> Bool {
  claim result == every i in 0..min(before.ladder.size, count) {
    i < after.ladder.size and after.ladder[i].hint_id == before.ladder[i].hint_id
  }

  for i, rung in before.ladder {
    if i < count and after.ladder.get(i)?.hint_id != rung.hint_id { return false }
  }

  true
}
