// The rules that every change has to pass, under the headings that NOTES.md gives them. Each is one
// function, which State.rules calls, and any helper of its own comes right after it. They share no
// code with the mutations that they check.
//
// Nothing is saved if a rule is broken. A `proved require` also has `stet prove` show that no
// mutation can break it. No rule can see a request or a reply, so what a student is shown is left
// to access.stet, and to the claims on each export. Rule 10 is about all the rows, and not about a
// change, so it's in State.invariants and in the types.
import server/members { Member }
import server/private_rows { Private }
import server/saved_state { Tx }
import server/store
import ./problem { Problem }
import ./roles { Role }
import ./state { State }
import ./work { Miss, Work }

// ## People

pub fn only_teachers_set_joining(before: State, after: State, edit tx: Tx) {
  holds = is_teacher(tx) or after.is_joining_open == before.is_joining_open
  kept = tx.keeps_rule("only a teacher can open or close joining", holds)
  proved require kept
}

pub fn only_teachers_name_others(before: State, after: State, edit tx: Tx) {
  is_own = after.names.all_changes(before.names, (member_id, _, _) => member_id == tx.user_id)
  tx.guard_rule("only a teacher can set someone else's name", is_own or is_teacher(tx))
}

// Rule 4 needs to know each invitation's sender.
pub fn invitations_have_senders(after: State, edit tx: Tx) {
  holds = tx.members.new_roles().all(given => {
    tx.members.get(given.id)?.invited != true or after.invited_by.get(given.id) == tx.user_id
  })

  tx.guard_rule("whoever gives an invited person a role is the invitation's sender", holds)
}

// Rule 4.
pub fn invitations_lapse(after: State, edit tx: Tx) {
  // Only teachers change accounts, so a student's change is spared this walk.
  holds = not is_teacher(tx) or after.invited_by.all().to_list().all(((id, sender_id)) => {
    could_still_invite(tx.members.get(sender_id), tx.members.get(id))
  })

  tx.guard_rule("an invitation lasts only while its sender could still send it", holds)
}

// A teacher may invite students, and an admin anyone.
fn could_still_invite(sender: Member?, invitee: Member?) -> Bool {
  (some(from), some(to)) = (sender, invitee) else return false
  may_give_role = from.role >= Role.admin.rank()
    or (from.role >= Role.teacher.rank() and to.role == Role.student.rank())
  to.invited and not from.disabled and may_give_role
}

// ## Problems and sets

// Rule 7.
pub fn only_teachers_change_problems(before: State, after: State, edit tx: Tx) {
  holds = is_teacher(tx) or are_problems_unchanged(before, after)
  kept = tx.keeps_rule("only a teacher can change a problem", holds)
  proved require kept
}

// Rule 8, and the hint's place in rule 15.
pub fn edits_respect_work(before: State, after: State, edit tx: Tx) {
  holds = after.problems.all_changes(before.problems, (id, old_problem, new_problem) => {
    previous = old_problem else return true
    class = after.work.all().under(id).values()
    edited = new_problem else return class.is_empty()
    respects_work(previous, edited, class)
  })

  kept = tx.keeps_rule(
    "a started problem keeps its value and its bought hints, and stays visible",
    holds,
  )
  proved require kept
}

// Whether an edit is fair to the students in `class`, who have all started the problem.
pub fn respects_work(before: Problem, after: Problem, class: [Work]) -> Bool {
  class.all(work => {
    after.points == before.points
      and (after.status != :draft or before.status == :draft)
      and keeps_first_hints(before, after, work.purchases.size)
  })
}

fn keeps_first_hints(before: Problem, after: Problem, count: Int) -> Bool {
  claim result == every i in 0..min(before.ladder.size, count) {
    i < after.ladder.size and after.ladder[i].hint_id == before.ladder[i].hint_id
  }

  for i, rung in before.ladder {
    if i < count and after.ladder.get(i)?.hint_id != rung.hint_id { return false }
  }

  true
}

// Rule 9.
pub fn only_teachers_change_sets(before: State, after: State, edit tx: Tx) {
  holds = is_teacher(tx) or is_unchanged(before.sets, after.sets)
  kept = tx.keeps_rule("only a teacher can change a set", holds)
  proved require kept
}

// Rule 9.
pub fn only_teachers_change_extensions(before: State, after: State, edit tx: Tx) {
  holds = is_teacher(tx) or is_unchanged(before.extensions, after.extensions)
  kept = tx.keeps_rule("only a teacher can change an extension", holds)
  proved require kept
}

pub fn extensions_are_later(before: State, after: State, edit tx: Tx) {
  holds = after.extensions.all_changes(before.extensions, (key, _, given) => {
    until = given else return true
    after.sets.get(key.0) is some(set) and until > set.due
  })

  kept = tx.keeps_rule("an extension is given for after the set's due time", holds)
  proved require kept
}

// Rules 8 and 9.
pub fn sets_hide_no_work(before: State, after: State, edit tx: Tx) {
  // A change that moves nothing, such as a student's, is spared the walk.
  holds = (are_problems_unchanged(before, after) and is_unchanged(before.sets, after.sets))
    or before.problems.all().keys().all(id => {
      is_out(after, id, tx.now)
        or not is_out(before, id, tx.now)
        or after.work.all().under(id).values().is_empty()
    })

  kept = tx.keeps_rule("no move or new opening time hides a started problem", holds)
  proved require kept
}

// Whether the problem is in no set, or in one that has opened.
fn is_out(db: State, id: Str, now: Moment) -> Bool {
  problem = db.problems.get(id) else return false
  set_id = problem.set_id else return true
  db.sets.get(set_id) is some(set) and set.opens <= now
}

// ## Who can work, and when

// Rule 11.
pub fn work_is_own_and_open(before: State, after: State, edit tx: Tx) {
  holds = after.work.all_changes(before.work, (key, _, new_work) => {
    new_work is not none and key.1 == tx.user_id and before.problems.get(key.0)?.status == :open
  })

  kept = tx.keeps_rule("only its student can change work, while the problem is open", holds)
  proved require kept
}

// Rule 11, and why no change to a set alters anyone's work in rule 9.
pub fn teachers_do_no_work(before: State, after: State, edit tx: Tx) {
  holds = not is_teacher(tx) or is_unchanged(before.work, after.work)
  kept = tx.keeps_rule("a teacher can't answer or buy", holds)
  proved require kept
}

// Rule 12.
pub fn work_is_in_time(before: State, after: State, edit tx: Tx) {
  holds = after.work.all_changes(before.work, (key, _, _) => {
    problem = before.problems.get(key.0) else return false
    set_id = problem.set_id else return true
    set = before.sets.get(set_id) else return false
    is_extended = before.extensions.get((set_id, key.1)) is some(until) and tx.now < until
    set.opens <= tx.now and (tx.now < set.due or is_extended)
  })

  kept = tx.keeps_rule("work is only done within its set's times, or an extension", holds)
  proved require kept
}

// ## Buying and solving

// Rules 14 and 15. Either the purchases are as they were, or the ladder's next hint was added at
// its listed price.
pub fn purchases_are_fair(before: State, after: State, edit tx: Tx) {
  holds = all_changed_work(before, after, (_, problem, previous, work) => {
    if work.purchases == previous.purchases { return true }
    next = previous.purchases.size
    rung = problem.ladder.get(next) else return false
    work.purchases.size == next + 1
      and work.purchases[..next] == previous.purchases
      and work.purchases[next].hint_id == rung.hint_id
      and work.purchases[next].price == rung.price
  })

  kept = tx.keeps_rule("hints are bought one at a time, in order, at their price, for good", holds)
  proved require kept
}

// Rules 16 and 17.
pub fn solves_are_fair(before: State, after: State, edit tx: Tx) {
  holds = all_changed_work(before, after, (id, problem, _, work) => {
    solve = work.solve else return true
    before.answers.get(id) == Private(id, solve.answer) and earns_value_minus_prices(problem, work)
  })

  kept =
    tx.keeps_rule("only the right answer earns, and it earns the value minus the prices", holds)
  proved require kept
}

pub fn earns_value_minus_prices(problem: Problem, work: Work) -> Bool {
  solve = work.solve else return true
  paid = work.purchases.sum(purchase => Int(purchase.price))
  if paid > problem.points { solve.earned == 0 } else { solve.earned == problem.points - paid }
}

// Rule 18.
pub fn solves_are_final(before: State, after: State, edit tx: Tx) {
  holds = after.work.all_old_rows(before.work, previous => previous.solve is none)
  kept = tx.keeps_rule("solved work never changes", holds)
  proved require kept
}

// ## Wrong answers

// Rule 19.
pub fn misses_are_true(before: State, after: State, edit tx: Tx) {
  holds = all_changed_work(before, after, (id, problem, previous, work) => {
    added = added_misses(previous, work) else return false
    are_wrong = added.all(miss => before.answers.get(id) != Private(id, miss.answer))
    records_only_new_misses(problem, previous, work, tx.now) and are_wrong
  })

  kept =
    tx.keeps_rule("wrong answers are saved and counted as they come, and never rewritten", holds)
  proved require kept
}

// The wrong answers are as they were, apart from new ones at the end, which may push out the oldest
// beyond 50. A change only adds several if the student had tried each of them before.
pub fn records_only_new_misses(problem: Problem, before: Work, after: Work, now: Moment) -> Bool {
  added = added_misses(before, after) else return false
  pushed_out = max(0, before.misses.size + added.size - max(50, before.misses.size))
  are_true = added.all(miss => {
    miss.answer_version == problem.answer_version
      and miss.hints == before.purchases.size
      and miss.at == now
  })

  has_repeat = any i in 0..added.size {
    added[..i].any(other => other.answer == added[i].answer) or before.misses.any(other => {
      other.answer == added[i].answer and other.answer_version == added[i].answer_version
    })
  }

  were_tried = added.all(miss => before.misses.any(other => other.answer == miss.answer))
  pushed_out <= before.misses.size
    and after.misses[..after.misses.size - added.size] == before.misses[pushed_out..]
    and are_true
    and not has_repeat
    and (added.size <= 1 or were_tried)
}

// Rule 19. This doesn't ask which try is right, so what's saved for a student is no clue to that.
pub fn tries_at_correction_stay(before: State, after: State, edit tx: Tx) {
  holds = all_changed_work(before, after, (_, problem, previous, work) => {
    tries_at_correction(problem, work) == tries_at_correction(problem, previous)
  })

  kept = tx.keeps_rule("the tries that a correction found are kept until the next one", holds)
  proved require kept
}

// The wrong answers that were on record at the last correction, which may have made one right.
pub fn tries_at_correction(problem: Problem, work: Work) -> List<Miss> {
  newest = work.misses.filter(miss => miss.answer_version != problem.answer_version)
  if work.pushed_out is some(older) and older.answer_version == problem.answer_version {
    return older.misses + newest
  }

  newest
}

// Rule 20. No answer is checked in the pause that follows the fifth wrong one since the last
// correction, or any later one. So if a change checks several, only the last may start a pause.
pub fn pauses_are_kept(before: State, after: State, edit tx: Tx) {
  holds = all_changed_work(before, after, (_, problem, previous, work) => {
    added = added_misses(previous, work) else return false
    checked = added.size + if work.solve == previous.solve { 0 } else { 1 }
    if checked == 0 { return true }
    standing = previous.misses.filter(miss => miss.answer_version == problem.answer_version)
    if checked > 1 { return standing.size + checked <= 5 }
    latest = standing.last() else return true
    standing.size < 5
      or not (0s <= tx.now - latest.at < [30s, 1m, 2m, 4m, 5m][min(standing.size, 9) - 5])
  })

  kept = tx.keeps_rule("no answer is checked during a pause", holds)
  proved require kept
}

// Rule 21. A new version sets aside the whole class's wrong answers, and so lists them again.
pub fn only_corrections_set_misses_aside(before: State, after: State, edit tx: Tx) {
  holds = after.problems.all_changes(before.problems, (id, old_problem, new_problem) => {
    previous = old_problem else return true
    edited = new_problem else return true
    edited.answer_version == previous.answer_version
      or after.answers.get(id) != before.answers.get(id)
  })

  kept = tx.keeps_rule("only a correction sets wrong answers aside", holds)
  proved require kept
}

// ## What several rules use

fn is_teacher(tx: Tx) -> Bool { tx.role >= Role.teacher.rank() }

// Whether no row was added, edited or removed.
inline fn is_unchanged<K: store.SavedKey, V: Equal + Copy + Owned>(
  before: store.Table<K, V>,
  after: store.Table<K, V>,
) -> Bool {
  after.all_changes(before, (_, _, _) => false)
}

fn are_problems_unchanged(before: State, after: State) -> Bool {
  is_unchanged(before.problems, after.problems)
    and is_unchanged(before.answers, after.answers)
    and is_unchanged(before.hints, after.hints)
}

// Whether each row of work that changed is on a problem that exists, and passes `test`. That's
// given the problem's id, the problem, and the work before and after, which is empty if it had no
// row.
inline fn all_changed_work(
  before: State,
  after: State,
  test: fn(Str, Problem, Work, Work) -> Bool,
) -> Bool {
  after.work.all_changes(before.work, (key, old_work, new_work) => {
    problem = before.problems.get(key.0) else return false
    test(key.0, problem, old_work else Work {}, new_work else Work {})
  })
}

// The wrong answers that a change has added to the count, or none if the count can't be true.
fn added_misses(before: Work, after: Work) -> List<Miss>? {
  added = try after.miss_count.checked_sub(before.miss_count)
  if not (0 <= added <= after.misses.size) { return none }
  after.misses[after.misses.size - added..]
}
