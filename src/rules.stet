// The tests that State.rules makes of each row that changes. They share no code with the mutations
// that they check. A student who hasn't started a problem has an empty Work.
import server/members { Member }
import ./problem { Problem }
import ./roles { Role }
import ./work { Work }

// A teacher may invite students, and an admin anyone.
pub fn could_still_invite(sender: Member?, invitee: Member?) -> Bool {
  (some(from), some(to)) = (sender, invitee) else return false
  may_give_role = from.role >= Role.admin.rank()
    or (from.role >= Role.teacher.rank() and to.role == Role.student.rank())
  to.invited and not from.disabled and may_give_role
}

// Either the purchases are as they were, or the ladder's next hint was added at its listed price.
pub fn buys_at_most_the_next_hint(problem: Problem, before: Work, after: Work) -> Bool {
  if after.purchases == before.purchases { return true }
  next = before.purchases.size
  rung = problem.ladder.get(next) else return false
  after.purchases.size == next + 1
    and after.purchases[..next] == before.purchases
    and after.purchases[next].hint_id == rung.hint_id
    and after.purchases[next].price == rung.price
}

pub fn earns_value_minus_prices(problem: Problem, work: Work) -> Bool {
  solve = work.solve else return true
  paid = work.purchases.sum(purchase => Int(purchase.price))
  if paid > problem.points { solve.earned == 0 } else { solve.earned == problem.points - paid }
}

// Either the wrong answers and their count are as they were, or a new one was added and counted.
// That may push out the oldest of 50.
pub fn records_at_most_one_miss(problem: Problem, before: Work, after: Work, now: Moment) -> Bool {
  if after.miss_count == before.miss_count { return after.misses == before.misses }
  newest = after.misses.last() else return false
  pushed_out = if before.misses.size < 50 { 0 } else { 1 }
  is_repeat = before.misses.any(miss => {
    miss.answer == newest.answer and miss.answer_version == newest.answer_version
  })

  before.miss_count.checked_add(1) == after.miss_count
    and after.misses[..after.misses.size - 1] == before.misses[pushed_out..]
    and newest.answer_version == problem.answer_version
    and newest.hints == before.purchases.size
    and newest.at == now
    and not is_repeat
}

// No answer is checked in the pause that follows the fifth wrong one since the last correction, or
// any later one.
pub fn respects_the_pause(problem: Problem, before: Work, after: Work, now: Moment) -> Bool {
  if after.miss_count == before.miss_count and after.solve == before.solve { return true }
  counted = before.misses.filter(miss => miss.answer_version == problem.answer_version)
  latest = counted.last() else return true
  counted.size < 5 or not (0s <= now - latest.at < [30s, 1m, 2m, 4m, 5m][min(counted.size, 9) - 5])
}

// Whether an edit is fair to the students in `class`, who have all started the problem.
pub fn respects_work(before: Problem, after: Problem, class: [Work]) -> Bool {
  class.all(work => {
    after.points == before.points
      and (after.status != :draft or before.status == :draft)
      and keeps_first_hints(before, after, work.purchases.size)
  })
}

fn keeps_first_hints(before: Problem, after: Problem, count: Int) -> Bool {
  claim result == every i in 0..min(before.ladder.size, count) {
    i < after.ladder.size and after.ladder[i].hint_id == before.ladder[i].hint_id
  }

  for i, rung in before.ladder {
    if i < count and after.ladder.get(i)?.hint_id != rung.hint_id { return false }
  }

  true
}
