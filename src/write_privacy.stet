// Proves that a student's mutations give away no secret. Nothing calls this code. Each proof sends
// one request to two servers, which may differ in everything but the problem as students see it,
// whether it's past due for this one, and their own work on it. Both reply or refuse alike, and
// leave that work alike, so no secret is copied into it either.
import calls { Seen }
import server/backend { Tx }
import ./answering
import ./buying { Offer }
import ./on_record { earlier_tries, is_past_due, visible, work_of }
import ./problem { Answer }
import ./rechecking
import ./state { State }

type Reply<T, E> = replied(T) | refused(E)

fn reply_to<T, E>(request: fn() -> T fails E) -> Reply<T, E> {
  :replied(request() catch refusal { return :refused(refusal) })
}

spec fn is_same_caller(a: Tx, b: Tx) -> Bool {
  a.user_id == b.user_id and a.role == b.role and a.now == b.now
}

// A draft, or a problem whose set hasn't opened, looks just like one that doesn't exist.
spec fn look_alike(a: State, b: State, id: Str, student_id: Str, now: Moment) -> Bool {
  identical(visible(a, id, now), visible(b, id, now))
    and is_past_due(a, id, student_id, now) == is_past_due(b, id, student_id, now)
    and identical(work_of(a, id, student_id), work_of(b, id, student_id))
}

pub fn buying_tells_no_secret(
  edit db: State,
  edit tx: Tx,
  edit other_db: State,
  edit other_tx: Tx,
  id: Text,
  shown: Seen<Offer>,
) -> ProofOnly<Bool> fails nothing {
  proved require is_same_caller(tx, other_tx) and look_alike(db, other_db, id, tx.user_id, tx.now)
  claim result

  reply = reply_to(() => buying.buy_hint(edit db, edit tx, id, shown))
  other_reply = reply_to(() => buying.buy_hint(edit other_db, edit other_tx, id, shown))
  proof_only(identical(reply, other_reply) and look_alike(db, other_db, id, tx.user_id, tx.now))
}

pub fn answering_only_tells_if_it_is_right(
  edit db: State,
  edit tx: Tx,
  edit other_db: State,
  edit other_tx: Tx,
  id: Text,
  worth: Seen<Int>,
  guess: Answer,
) -> ProofOnly<Bool> fails nothing {
  proved require is_same_caller(tx, other_tx) and look_alike(db, other_db, id, tx.user_id, tx.now)
  claim result

  spec is_marked_alike =
    on_record.is_right(db, id, guess) == on_record.is_right(other_db, id, guess)
  reply = reply_to(() => answering.try_answer(edit db, edit tx, id, worth, guess))
  other_reply = reply_to(() => answering.try_answer(edit other_db, edit other_tx, id, worth, guess))

  // A refusal doesn't tell even that.
  proof_only(
    if is_marked_alike or reply is :refused(_) {
      identical(reply, other_reply) and look_alike(db, other_db, id, tx.user_id, tx.now)
    }
  )
}

pub fn checking_again_only_tells_if_a_try_is_right(
  edit db: State,
  edit tx: Tx,
  edit other_db: State,
  edit other_tx: Tx,
  id: Text,
  worth: Seen<Int>,
) -> ProofOnly<Bool> fails nothing {
  proved require is_same_caller(tx, other_tx) and look_alike(db, other_db, id, tx.user_id, tx.now)
  claim result

  // It tells nothing of a try that would come after a pause.
  spec before = work_of(db, id, tx.user_id)
  spec are_marked_alike = if visible(db, id, tx.now) is some(problem) {
    tries = earlier_tries(problem, before)
    every i in 0..tries.size {
      if i == 0 or on_record.standing_misses(problem, before).size + i < 5 {
        on_record.is_right(db, id, tries[i]) == on_record.is_right(other_db, id, tries[i])
      }
    }
  }

  reply = reply_to(() => rechecking.check_again(edit db, edit tx, id, worth))
  other_reply = reply_to(() => rechecking.check_again(edit other_db, edit other_tx, id, worth))
  proof_only(
    if are_marked_alike or reply is :refused(_) {
      identical(reply, other_reply) and look_alike(db, other_db, id, tx.user_id, tx.now)
    }
  )
}
