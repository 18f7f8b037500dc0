// The teacher's mark book, with a row for each student and a column for each visible problem.
import calls
import csv
import error
import fields
import server/backend { Now, Staff }
import server/http
import server/members { Member }
import server/sheets
import ./access
import ./account
import ./on_record { work_of }
import ./roles { Role }
import ./state { database, State }
import ./work { Work }

pub data Heading { id: Text, title: Text, points: Int }

// One student's result on one problem. `earned` is none until they've solved it.
pub data Mark { earned: Int?, hints: Int, misses: Int }

pub data Score { id: Text, name: Text, email: Text, banked: Int, marks: List<Mark> }
pub Score is fields.Fields
pub Mark is fields.Fields

pub data MarkBook { headings: List<Heading>, scores: List<Score> }

// With no set, it's the book of everything.
export query mark_book(staff: Staff, now: Now, set_id: Text?) -> MarkBook {
  read_book(staff, set_id, now)
}

pub data Choice is http.Query { set: Text? }

pub fn download(staff: Staff, now: Now, choice: Choice) -> http.Response {
  book = read_book(staff, choice.set, now) catch calls.CallError(_) {
    fail error.not_found("There's no such set.")
  }

  var sheet = csv.Writer.for_people(',', [:words, :words])
  sheet.write_row(["Student", "Email", "Total"] + book.headings.map(heading => heading.title))
  for score in book.scores {
    earnings = score.marks.map(mark => mark.earned.map(earned => "{earned}") else "")
    sheet.write_row([score.name, score.email, "{score.banked}"] + earnings)
  }

  sheets.download("scores.csv", sheet)
}

fn read_book(staff: Staff, set_id: Text?, now: Moment) -> MarkBook {
  db = database.state()
  if set_id is some(id) { _ = access.any_set(db, staff, id) }
  book_for(db, staff, database.members().list().items, set_id, now)
}

fn book_for(db: State, staff: Staff, everyone: [Member], set_id: Text?, now: Moment) -> MarkBook {
  spec chosen =
    on_record.all_visible(db, now).filter(row => set_id is none or row.1.set_id == set_id)

  // There's one column for each chosen problem, and one row for each student.
  claim succeeds
    and is_permutation(result.headings.map(heading => heading.id), chosen.map(row => row.0))
  claim succeeds and every heading in result.headings {
    db.problems.row(heading.id) is some(saved)
      and heading.title == saved.title
      and heading.points == saved.points
  }

  claim succeeds
    and result.scores.map(row => row.id)
      == everyone.filter(member => member.role < Role.teacher.rank()).map(member => member.id)

  claim succeeds and every row in result.scores { row.is_true_to(db, result.headings) }

  problems =
    access.visible_problems(db, now).filter(row => set_id is none or row.1.set_id == set_id)
  headings =
    problems.map(((id, problem)) => Heading { id, title: problem.title, points: problem.points })
  prove identical(headings.map(heading => heading.id), problems.map(row => row.0))
  proof permutation_map(problems, chosen, row => row.0)

  students = everyone.filter(member => roles.with_rank(member.role) is :student)
  scores = students.map(student => score_of(db, staff, student, headings))
  prove identical(students, everyone.filter(member => member.role < Role.teacher.rank()))
  prove identical(scores.map(row => row.id), students.map(member => member.id))
  MarkBook { headings, scores }
}

// Whether each mark is this student's work on its column's problem, and the total is what they've
// banked on those.
spec fn Score.is_true_to(self, db: State, headings: [Heading]) -> Bool {
  @banked == headings.sum(heading => work_of(db, heading.id, @id).solve?.earned else 0)
    and @marks.size == headings.size
    and every i in 0..headings.size {
      work = work_of(db, headings[i].id, @id)
      @marks[i].earned == work.solve?.earned
        and @marks[i].hints == work.purchases.size
        and @marks[i].misses == work.miss_count
    }
}

fn score_of(db: State, staff: Staff, student: Member, headings: [Heading]) -> Score {
  claim succeeds and result.id == student.id and result.is_true_to(db, headings)

  marks = headings.map(heading => mark(access.student_work(db, staff, heading.id, student.id)))
  banked = marks.sum(it => it.earned else 0)
  Score {
    id: student.id,
    name: account.name_of(db, student.id),
    email: student.name,
    banked,
    marks,
  }
}

fn mark(work: Work) -> Mark {
  Mark { earned: work.solve?.earned, hints: work.purchases.size, misses: work.miss_count }
}
