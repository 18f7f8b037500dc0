// The teacher's mark book, with a row for each student and a column for each published problem.
import csv
import fields
import server/backend { Staff }
import server/http
import server/sheets
import ./access
import ./account
import ./roles
import ./state { database, State }
import ./work { Work }

pub data Heading { id: Text, title: Text, points: Int }

// One student's result on one problem. `earned` is none until they've solved it.
pub data Mark { earned: Int?, hints: Int, misses: Int }

pub data Score { id: Text, name: Text, email: Text, banked: Int, marks: List<Mark> }
pub Score is fields.Fields
pub Mark is fields.Fields

pub data MarkBook { headings: List<Heading>, scores: List<Score> }

export query mark_book(staff: Staff) -> MarkBook { read_book(staff) }

pub fn download(staff: Staff) -> http.Response {
  book = read_book(staff)
  var sheet = csv.Writer.for_people(',', [:words, :words])
  sheet.write_row(["Student", "Email", "Total"] + book.headings.map(heading => heading.title))
  for score in book.scores {
    earnings = score.marks.map(mark => mark.earned.map(earned => "{earned}") else "")
    sheet.write_row([score.name, score.email, "{score.banked}"] + earnings)
  }

  sheets.download("scores.csv", sheet)
}

fn read_book(staff: Staff) -> MarkBook {
  db = database.state()
  problems = access.published_problems(db)
  var scores = List<Score>()
  for member in database.members().list().items {
    if roles.with_rank(member.role) != :student { continue }
    marks = problems.map(((id, _)) => mark(access.student_work(db, staff, id, member.id)))
    banked = marks.sum(it => it.earned else 0)
    name = account.name_of(db, member.id)
    scores.push(Score { id: member.id, name, email: member.name, banked, marks })
  }

  headings =
    problems.map(((id, problem)) => Heading { id, title: problem.title, points: problem.points })
  MarkBook { headings, scores }
}

fn mark(work: Work) -> Mark {
  Mark { earned: work.solve?.earned, hints: work.purchases.size, misses: work.miss_count }
}
