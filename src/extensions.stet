// Giving one student longer on a set. Only a teacher can call these.
import calls { Edit, Seen }
import server/backend { Staff, Tx }
import ./access
import ./homework { Homework, Minute }
import ./roles
import ./state { State }

pub data Extension { set_id: Text, key student_id: Text, until: Minute }

export query of_set(staff: Staff, db: State, set_id: Text) -> List<Extension> {
  access.extensions(db, staff, set_id)
    .map(((student_id, until)) => Extension { set_id, student_id, until })
}

export mutation give(
  staff: Staff,
  edit db: State,
  edit tx: Tx,
  set_id: Text,
  student_id: Text,
  until: Minute,
) {
  check_later(access.any_set(db, staff, set_id), until)
  if tx.members.get(student_id).map(member => roles.with_rank(member.role)) != :student {
    fail calls.invalid("Choose one of the students.", field: "student_id")
  }

  // Another teacher may have just given them longer than this.
  if access.extension(db, staff, set_id, student_id) is not none {
    fail calls.invalid("They already have an extension, so change that one.", field: "student_id")
  }

  db.extensions.insert((set_id, student_id), until)
}

export mutation update(
  staff: Staff,
  edit db: State,
  set_id: Text,
  student_id: Text,
  change: Edit<Minute>,
) -> Minute {
  until = change.over(read_extension(db, staff, set_id, student_id).until)
  check_later(access.any_set(db, staff, set_id), until)
  db.extensions.put((set_id, student_id), until)
  until
}

export mutation remove(staff: Staff, edit db: State, seen: Seen<Extension>) {
  Extension { set_id, student_id, .. } = seen.value
  seen.check_unchanged(read_extension(db, staff, set_id, student_id))
  db.extensions.remove((set_id, student_id))
}

fn read_extension(db: State, staff: Staff, set_id: Str, student_id: Str) -> Extension {
  until = access.extension(db, staff, set_id, student_id)
    else fail calls.not_found("That extension has been removed.")
  Extension { set_id, student_id, until }
}

fn check_later(set: Homework, until: Moment) {
  if until <= set.due {
    fail calls.invalid("An extension has to be later than the set's due time.")
  }
}
