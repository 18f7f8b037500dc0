// Buying a hint. A student never asks for "the next hint", but accepts an offer that names one, so
// a second press, a second tab or a late request has nothing more to buy.
import calls { Seen }
import server/backend { Tx }
import ./access
import ./on_record { work_of }
import ./problem { Problem }
import ./state { State }
import ./work { Purchase, Work }

// What a student is shown before they buy. `leaves` is what the problem would then be worth.
pub data Offer { hint_id: Int, price: Int, leaves: Int }

pub fn offer_for(problem: Problem, work: Work) -> Offer? {
  claim (result is not none) == (work.solve is none and work.purchases.size < problem.ladder.size)
  claim if result is some(offer) {
    offer.hint_id == problem.ladder[work.purchases.size].hint_id
      and offer.price == problem.ladder[work.purchases.size].price
      and offer.leaves == on_record.worth(problem.points - offer.price, work)
  }

  if work.solve is not none { return none }
  rung = try problem.ladder.get(work.purchases.size)
  Offer {
    hint_id: rung.hint_id,
    price: rung.price,
    leaves: max(0, work.worth(problem.points) - rung.price),
  }
}

export mutation buy_hint(edit db: State, edit tx: Tx, id: Text, shown: Seen<Offer>) {
  spec student_id = (old tx).user_id
  spec before = work_of(old db, id, student_id)
  spec was_owned = on_record.owns(before, shown.value.hint_id)

  // The first press leaves the hint owned, and State.rules keeps it so. A later press then changes
  // nothing, whatever has happened in between.
  claim if succeeds {
    on_record.owns(work_of(db, id, student_id), shown.value.hint_id)
  }

  claim if fails or was_owned { identical(work_of(db, id, student_id), before) }

  claim if succeeds and not was_owned {
    db.problems.row(id) is some(saved)
      and is_sold_as_shown(shown.value, saved, before, work_of(db, id, student_id), tx.now)
  }

  claim db.work.differs_only_at((old db).work, (id, student_id))

  // Nothing is sold early, late or while the problem is closed by hand.
  claim if on_record.open_to(student_id, (old tx).role, old db, id, tx.now) is none { fails }

  // An offer that still stands is honored.
  claim if on_record.open_to(student_id, (old tx).role, old db, id, tx.now) is some(saved)
      and offer_for(saved, before) == shown.value {
    succeeds
  }

  problem = access.problem_to_work_on(db, tx, id)
  var work = access.work_to_change(db, tx, id)
  buy(edit work, problem, shown.value, tx.now)
  db.save_work(id, tx.user_id, work)
}

// Whether all that's new is the hint that was shown, at its price, which leaves the promised worth.
spec fn is_sold_as_shown(
  shown: Offer,
  problem: Problem,
  before: Work,
  after: Work,
  now: Moment,
) -> Bool {
  bought = after.purchases.last() else return false
  after.purchases == before.purchases + [bought]
    and identical(after, Work { ..before, purchases: after.purchases })
    and bought.hint_id == shown.hint_id
    and bought.price == shown.price
    and bought.at == now
    and on_record.worth(problem.points, after) == shown.leaves
}

// The spec's rule in its own words. Nothing calls this, and it's here to be proved.
pub fn pressing_twice_never_buys_two(
  edit db: State,
  edit first: Tx,
  edit second: Tx,
  id: Text,
  shown: Seen<Offer>,
  student_id: Str,
) -> ProofOnly<Bool> fails nothing {
  claim result

  spec owned = on_record.work_of(db, id, student_id).purchases.size
  _ = buy_hint(edit db, edit first, id, shown) catch _ {}
  _ = buy_hint(edit db, edit second, id, shown) catch _ {}
  proof_only(on_record.work_of(db, id, student_id).purchases.size <= owned + 1)
}

fn buy(edit work: Work, problem: Problem, shown: Offer, now: Moment) {
  if work.has_bought(shown.hint_id) { return }
  if work.solve is not none {
    fail calls.invalid("You've already solved this problem, so nothing was bought.")
  }

  if offer_for(problem, work) != shown {
    fail calls.invalid(
      "That offer has changed, so nothing was bought. Check the price and try again."
    )
  }

  rung = problem.ladder[work.purchases.size]
  work.purchases.push(Purchase { hint_id: rung.hint_id, price: rung.price, at: now })
}
