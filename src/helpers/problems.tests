// What teachers and students do with a problem in a scene, by calling the server as the page would.
import calls { Edit, Seen }
import server/scenarios { TestClient, wait }
import ../answering { Outcome }
import ../authoring { Hint, Sheet, Written }
import ../buying { Offer }
import ../problem { Answer, Status, Title }
import ../rechecking { Recheck }
import ../scores { Mark }
import ../study { Desk }
import ./accounts { joined }

// ## Teachers

// It's worth 100 and its answer is 42. Its hints cost 10, 25 and 80, which is more than that.
pub fn pens() -> Sheet {
  Sheet {
    title: "Pens",
    question: "Six boxes hold seven pens each. How many pens are there?",
    answer: 42,
    points: 100,
    hints: [
      Hint { id: 31, text: "Draw the boxes.", price: 10 },
      Hint { id: 12, text: "Count in sevens.", price: 25 },
      Hint { id: 23, text: "Multiply six by seven.", price: 80 },
    ],
  }
}

// It's worth 100, its answer is 42, and its hints cost 10 and 25.
pub fn titled(title: Title) -> Sheet { Sheet { ..pens(), title, hints: pens().hints[..2] } }

// Adds a problem and opens it, and returns its id.
pub fn published(teacher: TestClient, sheet: Sheet) -> Text {
  id = teacher.send(Server.authoring.add(sheet))
  change_status(teacher, id, :open)
  id
}

// It's worth 100, and its hints cost 10 and 25. Its answer is saved as 24, and should be 42.
pub fn mistaken(teacher: TestClient) -> Text {
  published(teacher, Sheet { ..titled("Pens"), answer: 24 })
}

pub fn as_written(teacher: TestClient, id: Str) -> Written {
  teacher.send(Server.authoring.written(id))
}

pub fn change_status(teacher: TestClient, id: Str, status: Status) {
  teacher.send(Server.authoring.set_status(Seen.of(as_written(teacher, id)), status))
}

pub fn revise(teacher: TestClient, id: Str, change: fn(edit Sheet)) {
  saved = as_written(teacher, id).sheet
  var sheet = copy saved
  change(edit sheet)
  _ = teacher.send(Server.authoring.update(id, Edit.of(saved, sheet)))
}

pub fn correct(teacher: TestClient, id: Str, answer: Answer = 42) {
  revise(teacher, id, sheet => { sheet.answer = answer })
}

// What the scores give this student on the first problem.
pub fn mark_of(teacher: TestClient, name: Str) -> Mark {
  book = teacher.send(Server.scores.mark_book(none))
  (book.scores.first_where(score => score.name == name) else panic("they have no row")).marks[0]
}

// ## Students

pub fn titles_shown_to(student: TestClient) -> List<Text> {
  student.send(Server.study.problem_set()).map(card => card.title)
}

pub fn desk_of(student: TestClient, id: Str) -> Desk { student.send(Server.study.desk(id)) }

pub fn offered(student: TestClient, id: Str) -> Seen<Offer> {
  Seen.of(desk_of(student, id).offer else panic("there's no hint to buy"))
}

pub fn buy_hints(student: TestClient, id: Str, count: Int) {
  for _ in 0..count {
    student.send(Server.buying.buy_hint(id, offered(student, id)))
  }
}

// Answers from a screen that's up to date.
pub fn answered(student: TestClient, id: Str, answer: Answer) -> Outcome {
  student.send(Server.answering.try_answer(id, Seen.of(desk_of(student, id).worth), answer))
}

pub fn miss(student: TestClient, id: Str, answers: [Answer]) {
  for answer in answers { expect answered(student, id, answer) == :wrong }
}

// Presses on a screen that's up to date.
pub fn rechecked(student: TestClient, id: Str) -> Recheck {
  student.send(Server.rechecking.check_again(id, Seen.of(desk_of(student, id).worth)))
}

// Sends each number from `first` to `last` as soon as it may be sent. All of them are wrong.
// `standing` is how many wrong answers already count toward a pause, the latest of them just now.
pub fn count_up(student: TestClient, id: Str, last: Answer, first: Answer = 1, standing: Int = 0) {
  for guess in first..=last {
    pause = pause_for(standing + guess - first)
    if pause > 0s { sit_out(student, id, guess, pause) }
    miss(student, id, [guess])
  }
}

// Waits out a pause, and expects the guess to be refused a second before its end.
pub fn sit_out(student: TestClient, id: Str, guess: Answer, pause: Duration) {
  wait(pause - 1s)
  expect answered(student, id, guess) fails e and e.message.ends_with("try again in 1 second.")
  wait(1s)
}

// The pauses that README.md gives, by how many wrong answers there have been.
fn pause_for(count: Int) -> Duration { [0s, 0s, 0s, 0s, 0s, 30s, 1m, 2m, 4m].get(count) else 5m }

// ## A class

// Publishes Pens, has six students work on it, and returns its id.
pub fn worked_on(teacher: TestClient) -> Text {
  id = published(teacher, pens())
  work_on(id, "ann", hints: 0, answers: [42])
  work_on(id, "bo", hints: 2, answers: [49, 42])
  work_on(id, "cy", hints: 2, answers: [42])
  work_on(id, "di", hints: 1, answers: [13, 49])
  work_on(id, "ed", hints: 3, answers: [])
  work_on(id, "flo", hints: 0, answers: [49])
  id
}

pub fn work_on(id: Str, name: Str, hints: Int, answers: [Int]) {
  student = joined(name)
  buy_hints(student, id, hints)
  for answer in answers { _ = answered(student, id, answer) }
}
