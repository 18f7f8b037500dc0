// A student was *marked wrong* if they sent a problem's right answer while the teacher's own was
// mistaken, and is *wronged* for as long as they haven't solved it. This lists only the wronged,
// and keeps its name because that's part of its route. HintReport.marked_wrong counts the rest too.
import server/backend { Staff }
import server/members { Member }
import ./access
import ./account
import ./on_record
import ./problem { Answer }
import ./roles { Role }
import ./state { database, State }

pub data Student { key id: Text, name: Text, email: Text }

export query students(staff: Staff, id: Text) -> List<Student> {
  students_among(database.state(), staff, database.members().list().items, id)
}

fn students_among(db: State, staff: Staff, everyone: [Member], id: Str) -> List<Student> {
  claim succeeds == (db.problems.row(id) is not none)
  claim if succeeds {
    result.map(student => student.id)
      == everyone.filter(member => is_wronged(db, id, member)).map(member => member.id)
  }

  problem = access.any_problem(db, staff, id)
  answer = access.answer(db, staff, id)
  wronged = everyone.filter(member => {
    work = access.student_work(db, staff, id, member.id)
    roles.with_rank(member.role) is :student
      and work.solve is none
      and work.remembered_misses(problem).any(miss => miss.answer == answer)
  })

  listed = wronged.map(member => Student {
    id: member.id,
    name: account.name_of(db, member.id),
    email: member.name,
  })

  prove every other: Answer { on_record.is_right(db, id, other) == (other == answer) }
  prove identical(wronged, everyone.filter(member => is_wronged(db, id, member)))
  prove identical(listed.map(student => student.id), wronged.map(member => member.id))
  listed
}

spec fn is_wronged(db: State, id: Str, member: Member) -> Bool {
  problem = db.problems.row(id) else return false
  work = on_record.work_of(db, id, member.id)
  member.role < Role.teacher.rank()
    and work.solve is none
    and any miss in on_record.remembered_misses(problem, work) {
      on_record.is_right(db, id, miss.answer)
    }
}
