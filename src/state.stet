// What the server saves, and the rules that it follows. Rows are held in memory, and each change is
// synced to a log on disk before the reply is sent.
import server/members
import server/private_rows { Private }
import server/saved_state
import server/store
import ./homework { Homework, Minute }
import ./problem { Answer, HintText, Problem }
import ./roles { Role }
import ./rules
import ./work { Work }

// A form shows the message that follows each `where`.
pub type UserName = Text
  where not it.is_blank() and it.char_count() <= 100, "Enter a name of up to 100 characters."

pub type State {
  // A student with a second account could read hints for nothing, so a teacher can turn this off.
  pub is_joining_open: Bool = true,

  pub names: store.Table<Text, UserName> = store.Table(),    // by user id
  pub problems: store.Table<Text, Problem> = store.Table(),  // by id
  pub sets: store.Table<Text, Homework> = store.Table(),     // by id

  // By set and student, the time that the student has been given until.
  pub extensions: store.Table<(Text, Text), Minute> = store.Table(),

  // By the id of someone who's invited and hasn't accepted, the id of whoever last sent the
  // invitation or set its role. Invitations from before this table have no row.
  pub invited_by: store.Table<Text, Text> = store.Table(),

  // The secrets. Each row's owner is its problem's id, and only access.stet can look inside one.
  pub answers: store.Table<Text, Private<Answer>> = store.Table(),         // by problem
  pub hints: store.Table<(Text, Int), Private<HintText>> = store.Table(),  // by problem and hint

  // By problem and student. A student has a row once they've tried an answer or bought a hint.
  pub readonly work: store.Table<(Text, Text), Work> = store.Table(),
}

pub State is store.Tables

// Other modules have no other way to change `work`, and main.stet lists who may call this.
pub fn State.save_work(edit self, id: Str, student_id: Str, take work: Work) {
  @work.put((id, student_id), work)
}

pub const database = saved_state.Database<State>.new()

// Users sign in with an email address that they've shown is theirs. Their session is in a cookie.
pub const store_options: saved_state.Options = saved_state.Options {
  members: members.Options {
    token_transport: :cookie,
    names: :confirmed_emails,
    // So that an admin who leaves can be removed by another. Any admin can then demote or disable
    // the rest.
    top_role: Role.admin.rank(),
  },
}

pub State is saved_state.Stored {
  keeps_members = true
  keeps_jobs = true
  staff_role = Role.teacher.rank()  // The lowest rank for an export that takes `Staff`.

  // This runs after every change, and nothing is saved if a rule is broken. Each `proved require`
  // has `stet prove` show that no mutation can break that rule.
  fn rules(before: State, after: State, edit tx: saved_state.Tx) {
    State { is_joining_open, names, problems, sets, extensions, invited_by, answers, hints, work } =
      after
    is_teacher = tx.role >= Role.teacher.rank()

    same_joining = is_joining_open == before.is_joining_open
    kept_joining =
      tx.keeps_rule("only a teacher can open or close joining", is_teacher or same_joining)
    proved require kept_joining

    only_own_name = names.all_changes(before.names, (member_id, _, _) => member_id == tx.user_id)
    tx.guard_rule("only a teacher can set someone else's name", only_own_name or is_teacher)

    has_senders = tx.members.new_roles().all(given => {
      tx.members.get(given.id)?.invited != true or invited_by.get(given.id) == tx.user_id
    })

    tx.guard_rule("whoever gives an invited person a role is the invitation's sender", has_senders)

    // Only teachers change accounts, so a student's change is spared this walk.
    are_backed = not is_teacher or invited_by.all().to_list().all(((id, sender_id)) => {
      rules.could_still_invite(tx.members.get(sender_id), tx.members.get(id))
    })

    tx.guard_rule("an invitation lasts only while its sender could still send it", are_backed)

    same_problems = problems.all_changes(before.problems, (_, _, _) => false)
      and answers.all_changes(before.answers, (_, _, _) => false)
      and hints.all_changes(before.hints, (_, _, _) => false)
    kept_problems =
      tx.keeps_rule("only a teacher can change a problem", is_teacher or same_problems)
    proved require kept_problems

    same_sets = sets.all_changes(before.sets, (_, _, _) => false)
    kept_sets = tx.keeps_rule("only a teacher can change a set", is_teacher or same_sets)
    proved require kept_sets

    same_extensions = extensions.all_changes(before.extensions, (_, _, _) => false)
    kept_extensions =
      tx.keeps_rule("only a teacher can change an extension", is_teacher or same_extensions)
    proved require kept_extensions

    are_later = extensions.all_changes(before.extensions, (key, _, given) => {
      until = given else return true
      sets.get(key.0) is some(set) and until > set.due
    })

    kept_later = tx.keeps_rule("an extension is given for after the set's due time", are_later)
    proved require kept_later

    only_own_work = work.all_changes(before.work, (key, _, new_work) => {
      new_work is not none and key.1 == tx.user_id and before.problems.get(key.0)?.status == :open
    })

    kept_own_work =
      tx.keeps_rule("only its student can change work, while the problem is open", only_own_work)
    proved require kept_own_work

    kept_times = tx.keeps_rule(
      "work is only done within its set's times, or an extension",
      work_is_in_time(before, after, tx.now),
    )
    proved require kept_times

    same_work = work.all_changes(before.work, (_, _, _) => false)
    kept_students_only = tx.keeps_rule("a teacher can't answer or buy", not is_teacher or same_work)
    proved require kept_students_only

    kept_purchases = tx.keeps_rule(
      "hints are bought one at a time, in order, at their price, for good",
      purchases_are_fair(before, after),
    )
    proved require kept_purchases

    kept_solves = tx.keeps_rule(
      "only the right answer earns, and it earns the value minus the prices",
      solves_are_fair(before, after),
    )
    proved require kept_solves

    kept_misses = tx.keeps_rule(
      "wrong answers are saved and counted as they come, and never rewritten",
      misses_are_true(before, after, tx.now),
    )
    proved require kept_misses

    // This doesn't ask which try is right, so what's saved for a student is no clue to that.
    same_tries = work.all_changes(before.work, (key, old_work, new_work) => {
      problem = before.problems.get(key.0) else return false
      rules.tries_at_correction(problem, new_work else Work {})
        == rules.tries_at_correction(problem, old_work else Work {})
    })

    kept_tries =
      tx.keeps_rule("the tries that a correction found are kept until the next one", same_tries)
    proved require kept_tries

    // A new version sets aside the whole class's wrong answers.
    only_corrections = problems.all_changes(before.problems, (id, old_problem, new_problem) => {
      previous = old_problem else return true
      edited = new_problem else return true
      edited.answer_version == previous.answer_version or answers.get(id) != before.answers.get(id)
    })

    kept_version = tx.keeps_rule("only a correction sets wrong answers aside", only_corrections)
    proved require kept_version

    are_patient = work.all_changes(before.work, (key, old_work, new_work) => {
      problem = before.problems.get(key.0) else return false
      rules.respects_the_pause(problem, old_work else Work {}, new_work else Work {}, tx.now)
    })

    kept_pause = tx.keeps_rule("no answer is checked during a pause", are_patient)
    proved require kept_pause

    only_unsolved = work.all_old_rows(before.work, old_work => old_work.solve is none)
    kept_banked = tx.keeps_rule("solved work never changes", only_unsolved)
    proved require kept_banked

    kept_started = tx.keeps_rule(
      "a started problem keeps its value and its bought hints, and stays visible",
      edits_are_fair(before, after),
    )
    proved require kept_started

    kept_in_view = tx.keeps_rule(
      "no move or new opening time hides a started problem",
      (same_problems and same_sets) or sets_hide_no_work(before, after, tx.now),
    )
    proved require kept_in_view
  }

  // These run after every change too, and a new release tests them on the rows that it starts with.
  fn invariants(before: State, after: State, edit checks: saved_state.Checks) {
    are_complete = after.problems.all_changes(before.problems, (id, _, _) => after.is_complete(id))
      and after.answers.all_changes(before.answers, (id, _, _) => after.is_complete(id))
      and after.hints.all_changes(before.hints, (key, _, _) => after.is_complete(key.0))
    checks.guard_rule("a problem has its answer, and a hint for each rung", are_complete)

    // Otherwise one purchase would open two rungs.
    are_distinct = after.problems.all_new_values(
      before.problems,
      problem => problem.ladder,
      ladder => {
        ladder.all(rung => ladder.count(other => other.hint_id == rung.hint_id) == 1)
      },
    )

    checks.guard_rule("no hint is on a ladder twice", are_distinct)

    have_sets = after.problems.all_new_values(
      before.problems,
      problem => problem.set_id,
      set_id => set_id is not some(id) or after.sets.has(id),
    )

    checks.guard_rule("a problem's set exists", have_sets)

    were_empty = after.sets.all_changes(before.sets, (id, _, set) => {
      set is not none or after.problems.all().values().all(problem => problem.set_id != id)
    })

    checks.guard_rule("only an empty set is deleted", were_empty)
  }
}

fn State.is_complete(self, id: Str) -> Bool {
  problem = @problems.get(id) else return true
  @answers.has(id) and problem.ladder.all(rung => @hints.has((id, rung.hint_id)))
}

// Whether the problem is in no set, or in one that has opened.
fn State.is_out(self, id: Str, now: Moment) -> Bool {
  problem = @problems.get(id) else return false
  set_id = problem.set_id else return true
  @sets.get(set_id) is some(set) and set.opens <= now
}

fn sets_hide_no_work(before: State, after: State, now: Moment) -> Bool {
  before.problems.all().keys().all(id => {
    after.is_out(id, now)
      or not before.is_out(id, now)
      or after.work.all().under(id).values().is_empty()
  })
}

fn work_is_in_time(before: State, after: State, now: Moment) -> Bool {
  after.work.all_changes(before.work, (key, _, _) => {
    problem = before.problems.get(key.0) else return false
    set_id = problem.set_id else return true
    set = before.sets.get(set_id) else return false
    is_extended = before.extensions.get((set_id, key.1)) is some(until) and now < until
    set.opens <= now and (now < set.due or is_extended)
  })
}

fn purchases_are_fair(before: State, after: State) -> Bool {
  after.work.all_changes(before.work, (key, old_work, new_work) => {
    problem = before.problems.get(key.0) else return false
    rules.buys_at_most_the_next_hint(problem, old_work else Work {}, new_work else Work {})
  })
}

fn solves_are_fair(before: State, after: State) -> Bool {
  after.work.all_changes(before.work, (key, _, new_work) => {
    work = new_work else return true
    solve = work.solve else return true
    problem = before.problems.get(key.0) else return false
    before.answers.get(key.0) == Private(key.0, solve.answer)
      and rules.earns_value_minus_prices(problem, work)
  })
}

fn misses_are_true(before: State, after: State, now: Moment) -> Bool {
  after.work.all_changes(before.work, (key, old_work, new_work) => {
    problem = before.problems.get(key.0) else return false
    (previous, work) = (old_work else Work {}, new_work else Work {})
    added = rules.added_misses(previous, work) else return false
    are_wrong = added.all(miss => before.answers.get(key.0) != Private(key.0, miss.answer))
    rules.records_only_new_misses(problem, previous, work, now) and are_wrong
  })
}

fn edits_are_fair(before: State, after: State) -> Bool {
  after.problems.all_changes(before.problems, (id, old_problem, new_problem) => {
    previous = old_problem else return true
    class = after.work.all().under(id).values()
    edited = new_problem else return class.is_empty()
    rules.respects_work(previous, edited, class)
  })
}
