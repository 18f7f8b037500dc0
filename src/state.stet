// What the server saves, and which rules it follows. Rows are held in memory, and each change is
// synced to a log on disk before the reply is sent.
import server/members
import server/private_rows { Private }
import server/saved_state
import server/store
import ./homework { Homework, Minute }
import ./problem { Answer, HintText, Problem }
import ./roles { Role }
import ./rules
import ./work { Work }

// A form shows the message that follows each `where`.
pub type UserName = Text
  where not it.is_blank() and it.char_count() <= 100, "Enter a name of up to 100 characters."

pub type State {
  // A student with a second account could read hints for nothing, so a teacher can turn this off.
  pub is_joining_open: Bool = true,

  pub names: store.Table<Text, UserName> = store.Table(),    // by user id
  pub problems: store.Table<Text, Problem> = store.Table(),  // by id
  pub sets: store.Table<Text, Homework> = store.Table(),     // by id

  // By set and student, the time that the student has been given until.
  pub extensions: store.Table<(Text, Text), Minute> = store.Table(),

  // By the id of someone who's invited and hasn't accepted, the id of whoever last sent the
  // invitation or set its role. Invitations from before this table have no row.
  pub invited_by: store.Table<Text, Text> = store.Table(),

  // The secrets. Each row's owner is its problem's id, and only access.stet can look inside one.
  pub answers: store.Table<Text, Private<Answer>> = store.Table(),         // by problem
  pub hints: store.Table<(Text, Int), Private<HintText>> = store.Table(),  // by problem and hint

  // By problem and student. A student has a row once they've tried an answer or bought a hint.
  pub readonly work: store.Table<(Text, Text), Work> = store.Table(),
}

pub State is store.Tables

// Other modules have no other way to change `work`, and main.stet lists who may call this.
pub fn State.save_work(edit self, id: Str, student_id: Str, take work: Work) {
  @work.put((id, student_id), work)
}

pub const database = saved_state.Database<State>.new()

// Users sign in with an email address that they've shown is theirs. Their session is in a cookie.
pub const store_options: saved_state.Options = saved_state.Options {
  members: members.Options {
    token_transport: :cookie,
    names: :confirmed_emails,
    // So that an admin who leaves can be removed by another. Any admin can then demote or disable
    // the rest.
    top_role: Role.admin.rank(),
  },
}

pub State is saved_state.Stored {
  keeps_members = true
  keeps_jobs = true
  staff_role = Role.teacher.rank()  // The lowest rank for an export that takes `Staff`.

  // This runs after every change, and nothing is saved if a rule is broken.
  fn rules(before: State, after: State, edit tx: saved_state.Tx) {
    // A new table won't compile until it's listed here, as a reminder to give it rules.
    State {
      is_joining_open: _,
      names: _,
      problems: _,
      sets: _,
      extensions: _,
      invited_by: _,
      answers: _,
      hints: _,
      work: _,
    } = after

    // People
    rules.only_teachers_set_joining(before, after, edit tx)
    rules.only_teachers_name_others(before, after, edit tx)
    rules.invitations_have_senders(after, edit tx)
    rules.invitations_lapse(after, edit tx)

    // Problems and sets
    rules.only_teachers_change_problems(before, after, edit tx)
    rules.edits_respect_work(before, after, edit tx)
    rules.only_teachers_change_sets(before, after, edit tx)
    rules.only_teachers_change_extensions(before, after, edit tx)
    rules.extensions_are_later(before, after, edit tx)
    rules.sets_hide_no_work(before, after, edit tx)

    // Who can work, and when
    rules.work_is_own_and_open(before, after, edit tx)
    rules.teachers_do_no_work(before, after, edit tx)
    rules.work_is_in_time(before, after, edit tx)

    // Buying and solving
    rules.purchases_are_fair(before, after, edit tx)
    rules.solves_are_fair(before, after, edit tx)
    rules.solves_are_final(before, after, edit tx)

    // Wrong answers
    rules.misses_are_true(before, after, edit tx)
    rules.tries_at_correction_stay(before, after, edit tx)
    rules.pauses_are_kept(before, after, edit tx)
    rules.only_corrections_set_misses_aside(before, after, edit tx)

    // A function only passes those rules' `proved require` lines on to the mutations if it has one
    // of its own (stet doc SPEC.18.2).
    proved require true
  }

  // These run after every change too, and a new release tests them on the rows that it starts with.
  fn invariants(before: State, after: State, edit checks: saved_state.Checks) {
    are_complete = after.problems.all_changes(before.problems, (id, _, _) => after.is_complete(id))
      and after.answers.all_changes(before.answers, (id, _, _) => after.is_complete(id))
      and after.hints.all_changes(before.hints, (key, _, _) => after.is_complete(key.0))
    checks.guard_rule("a problem has its answer, and a hint for each rung", are_complete)

    // Otherwise one purchase would open two rungs.
    are_distinct = after.problems.all_new_values(
      before.problems,
      problem => problem.ladder,
      ladder => {
        ladder.all(rung => ladder.count(other => other.hint_id == rung.hint_id) == 1)
      },
    )

    checks.guard_rule("no hint is on a ladder twice", are_distinct)

    have_sets = after.problems.all_new_values(
      before.problems,
      problem => problem.set_id,
      set_id => set_id is not some(id) or after.sets.has(id),
    )

    checks.guard_rule("a problem's set exists", have_sets)

    were_empty = after.sets.all_changes(before.sets, (id, _, set) => {
      set is not none or after.problems.all().values().all(problem => problem.set_id != id)
    })

    checks.guard_rule("only an empty set is deleted", were_empty)
  }
}

fn State.is_complete(self, id: Str) -> Bool {
  problem = @problems.get(id) else return true
  @answers.has(id) and problem.ladder.all(rung => @hints.has((id, rung.hint_id)))
}
