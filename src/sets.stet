// Making, changing and filling homework sets. Only a teacher can call these.
import calls { Edit, Seen }
import server/backend { Now, Staff, Tx }
import ./access
import ./homework { Homework, Minute, Phase, SetName }
import ./problem { Problem }
import ./state { State }

// What a teacher enters for a set.
pub data Plan { name: SetName, opens: Minute, due: Minute }
  where opens < due, "The due time has to be later than the opening time."

// A set as a teacher saw it when they chose to publish its drafts, or to delete it.
pub data Planned { key id: Text, plan: Plan, phase: Phase, draft_ids: List<Text> }

// Where a teacher saw a problem when they chose to move it.
pub data Placement { problem_id: Text, set_id: Text? }

export query all(staff: Staff, db: State, now: Now) -> List<Planned> {
  problems = access.all_problems(db, staff)
  access.all_sets(db, staff).map(((id, set)) => planned(id, set, problems, now))
}

export query one(staff: Staff, db: State, now: Now, id: Text) -> Planned {
  read_planned(db, staff, id, now)
}

// Returns the new set's id.
export mutation add(_staff: Staff, edit db: State, edit tx: Tx, plan: Plan) -> Text {
  id = tx.new_id()
  db.sets.insert(id, plan.homework())
  id
}

export mutation update(
  staff: Staff,
  edit db: State,
  now: Now,
  id: Text,
  change: Edit<Plan>,
) -> Plan {
  saved = access.any_set(db, staff, id)
  edited = change.over(plan_of(saved))
  if edited.opens > now and edited.opens > saved.opens { check_unstarted(db, staff, id) }
  db.sets.put(id, edited.homework())
  edited
}

export mutation delete(staff: Staff, edit db: State, now: Now, seen: Seen<Planned>) {
  id = seen.value.id
  seen.check_unchanged(read_planned(db, staff, id, now))
  if not access.problems_in(db, staff, id).is_empty() {
    fail calls.invalid("Only an empty set can be deleted. Move its problems out first.")
  }

  db.sets.remove(id)
  _ = db.extensions.remove_range(:under(id))
}

export mutation publish_drafts(staff: Staff, edit db: State, now: Now, seen: Seen<Planned>) {
  set = read_planned(db, staff, seen.value.id, now)
  seen.check_unchanged(set)
  publish(edit db, set.draft_ids)
}

fn publish(edit db: State, ids: [Text]) {
  for id in ids {
    // Nothing changes, except that some problems become open.
    invariant every other: Text {
      if (old db).problems.row(other) is some(was) {
        db.problems.row(other) is some(now)
          and (identical(now, was) or identical(now, Problem { ..was, status: :open }))
      }
    }

    _ = db.problems.update(id, problem => { problem.status = :open })
  }
}

// Moves a problem to a set, or to none.
export mutation move_problem(
  staff: Staff,
  edit db: State,
  now: Now,
  seen: Seen<Placement>,
  set_id: Text?,
) {
  problem_id = seen.value.problem_id
  saved = access.any_problem(db, staff, problem_id)
  seen.check_unchanged(Placement { problem_id, set_id: saved.set_id })
  if set_id is some(id) {
    set = access.any_set(db, staff, id)
    if set.opens > now and is_started(db, staff, problem_id) {
      fail calls.invalid(
        "Students have started “{saved.title}”, and “{set.name}” hasn't opened, so that would hide it."
      )
    }
  }

  db.problems.put(problem_id, Problem { ..saved, set_id })
}

fn check_unstarted(db: State, staff: Staff, set_id: Str) {
  claim if succeeds {
    every id: Text {
      if db.problems.row(id)?.set_id == set_id { db.work.all().under(id).values().is_empty() }
    }
  }

  for (id, problem) in access.problems_in(db, staff, set_id) {
    if is_started(db, staff, id) {
      fail calls.invalid(
        "Students have started “{problem.title}”, and an opening time in the future would hide it."
      )
    }
  }
}

fn is_started(db: State, staff: Staff, problem_id: Str) -> Bool {
  not access.class_work(db, staff, problem_id).is_empty()
}

fn read_planned(db: State, staff: Staff, id: Str, now: Moment) -> Planned {
  planned(id, access.any_set(db, staff, id), access.problems_in(db, staff, id), now)
}

// The ids are sorted, so that putting the drafts in another order doesn't count as a change.
fn planned(id: Str, set: Homework, problems: [(Text, Problem)], now: Moment) -> Planned {
  drafts = problems.filter(((_, problem)) => problem.set_id == id and problem.status is :draft)
  Planned {
    id,
    plan: plan_of(set),
    phase: set.schedule(id, none, now).phase,
    draft_ids: drafts.map(row => row.0).sorted(),
  }
}

fn plan_of(set: Homework) -> Plan { Plan { name: set.name, opens: set.opens, due: set.due } }

fn Plan.homework(self) -> Homework { Homework { name: @name, opens: @opens, due: @due } }
