// Proves that a student's queries give away no secret. Nothing calls this code. Each proof asks,
// changes a secret, asks again, and gets the same reply or the same refusal.
import calls { CallError }
import error
import server/backend { Now, User }
import server/private_rows { Private }
import ./homework { Homework, Minute }
import ./on_record
import ./problem { Answer, HintText, Problem }
import ./state { State }
import ./study { Card, Desk, Pauses }
import ./work { Work }

// The queries in study.stet. Add a case for each new one.
pub type Query = problem_set | desk(id: Text) | pauses(id: Text)

type Reply =
  | cards(List<Card>)
  | desk(Desk)
  | pauses(Pauses)
  | refused(CallError)
  | failed(error.Error)

fn reply_to(db: State, user: User, now: Now, query: Query) -> Reply {
  ask(db, user, now, query) catch failure {
    match failure {
      CallError(refusal) => Reply.refused(refusal)
      error.Error(fault) => Reply.failed(fault)
    }
  }
}

fn ask(db: State, user: User, now: Now, query: Query) -> Reply {
  match query {
    :problem_set => :cards(study.problem_set(user, db, now))
    :desk(id) => :desk(study.desk(user, db, now, id))
    :pauses(id) => :pauses(study.pauses(user, db, now, id))
  }
}

pub fn unbought_hint_changes_no_reply(
  edit db: State,
  user: User,
  now: Now,
  query: Query,
  id: Str,
  hint_id: Int,
  other_text: HintText,
) -> ProofOnly<Bool> fails nothing {
  claim result

  // This doesn't call `has_bought`, or a mistake there would change the rule along with the code.
  if db.work.get((id, user.id)) is some(work)
      and work.purchases.any(purchase => purchase.hint_id == hint_id) {
    return proof_only(true)
  }

  before = reply_to(db, user, now, query)
  db.hints.put((id, hint_id), Private(id, other_text))
  after = reply_to(db, user, now, query)
  prove if query is :desk(_) { identical(before, after) }
  prove if query is :problem_set { identical(before, after) }
  proof_only(identical(before, after))
}

pub fn answer_changes_no_reply(
  edit db: State,
  user: User,
  now: Now,
  query: Query,
  id: Str,
  other_answer: Answer,
) -> ProofOnly<Bool> fails nothing {
  claim result

  before = reply_to(db, user, now, query)
  db.answers.put(id, Private(id, other_answer))
  proof_only(identical(before, reply_to(db, user, now, query)))
}

pub fn others_work_changes_no_reply(
  edit db: State,
  user: User,
  now: Now,
  query: Query,
  id: Str,
  student_id: Str,
  other_work: Work,
) -> ProofOnly<Bool> fails nothing {
  claim result

  if student_id == user.id { return proof_only(true) }
  before = reply_to(db, user, now, query)
  db.save_work(id, student_id, other_work)
  after = reply_to(db, user, now, query)
  prove if query is :desk(_) { identical(before, after) }
  prove if query is :problem_set { identical(before, after) }
  proof_only(identical(before, after))
}

// This adds or rewrites a draft, or a problem in a set that hasn't opened. Read backward, it
// deletes one.
pub fn hidden_problem_changes_no_reply(
  edit db: State,
  user: User,
  now: Now,
  query: Query,
  id: Str,
  hidden: Problem,
) -> ProofOnly<Bool> fails nothing {
  proved require on_record.is_hidden(db, hidden, now) and on_record.visible(db, id, now) is none
  claim result

  before = reply_to(db, user, now, query)
  db.problems.put(id, hidden)
  after = reply_to(db, user, now, query)
  prove identical(on_record.all_visible(db, now), on_record.all_visible(old db, now))
  prove if query is :desk(_) { identical(before, after) }
  prove if query is :problem_set { identical(before, after) }
  proof_only(identical(before, after))
}

// This adds, changes or deletes a set that hasn't opened, in the same way.
pub fn unopened_set_changes_no_reply(
  edit db: State,
  user: User,
  now: Now,
  query: Query,
  set_id: Str,
  unopened: Homework,
) -> ProofOnly<Bool> fails nothing {
  proved require now < unopened.opens and not on_record.has_opened(db, set_id, now)
  claim result

  before = reply_to(db, user, now, query)
  db.sets.put(set_id, unopened)
  after = reply_to(db, user, now, query)
  prove identical(on_record.all_visible(db, now), on_record.all_visible(old db, now))
  prove if query is :problem_set { identical(before, after) }
  proof_only(identical(before, after))
}

// The same for another student's extension, or their own on a set that hasn't opened.
pub fn secret_extension_changes_no_reply(
  edit db: State,
  user: User,
  now: Now,
  query: Query,
  set_id: Str,
  student_id: Str,
  until: Minute,
) -> ProofOnly<Bool> fails nothing {
  proved require student_id != user.id or not on_record.has_opened(db, set_id, now)
  claim result

  before = reply_to(db, user, now, query)
  db.extensions.put((set_id, student_id), until)
  after = reply_to(db, user, now, query)
  prove if query is :problem_set { identical(before, after) }
  proof_only(identical(before, after))
}
