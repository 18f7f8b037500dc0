// The order of the problems. There's one for all of them, which each set's follow.
import calls
import server/backend { Staff }
import ./access
import ./problem { Problem }
import ./state { State }

// Puts a problem just ahead of another, or else last among those that are listed with it.
export mutation move(staff: Staff, edit db: State, id: Text, ahead_of: Text?) {
  set_id = access.any_problem(db, staff, id).set_id
  problems = access.all_problems(db, staff)
  var ids = problems.map(row => row.0).filter(other => other != id)
  if ahead_of is some(next) {
    place = ids.find(next)
      else fail calls.invalid("The list has changed, so nothing was moved. Try again.")
    ids.insert(place, id)
  } else {
    // The very end would part it from the rest of its set in the scores.
    place =
      problems.find_last_where(row => row.1.set_id == set_id) else panic("it's in its own set")
    ids.insert(place, id)
  }

  renumber(edit db, ids)
}

fn renumber(edit db: State, ids: [Text]) {
  for position, placed in ids {
    // Nothing changes but the positions.
    invariant every id: Text {
      if (old db).problems.row(id) is some(was) {
        db.problems.row(id) is some(now)
          and identical(now, Problem { ..was, position: now.position })
      }
    }

    _ = db.problems.update(placed, problem => { problem.position = position })
  }
}

pub fn next_position(db: State, staff: Staff) -> Int {
  (access.all_problems(db, staff).map(row => row.1.position).max() else 0) + 1
}
