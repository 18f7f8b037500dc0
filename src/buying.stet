// Buying a hint. A student never asks for "the next hint", but accepts an offer that names one, so
// a second press, a second tab or a late request has nothing more to buy.
import calls { Seen }
import server/backend { Tx }
import ./access
import ./problem { Problem }
import ./state { State }
import ./work { Purchase, Work }

// What a student is shown before they buy. `leaves` is what the problem would then be worth.
pub data Offer { hint_id: Int, price: Int, leaves: Int }

pub fn offer_for(problem: Problem, work: Work) -> Offer? {
  claim (result is not none) == (work.solve is none and work.purchases.size < problem.ladder.size)

  if work.solve is not none { return none }
  rung = try problem.ladder.get(work.purchases.size)
  Offer {
    hint_id: rung.hint_id,
    price: rung.price,
    leaves: max(0, work.worth(problem.points) - rung.price),
  }
}

export mutation buy_hint(edit db: State, edit tx: Tx, id: Text, shown: Seen<Offer>) {
  problem = access.problem_to_work_on(db, tx, id)
  var work = access.work_to_change(db, tx, id)
  buy(edit work, problem, shown.value, tx.now)
  db.work.put((id, tx.user_id), work)
}

fn buy(edit work: Work, problem: Problem, shown: Offer, now: Moment) {
  spec is_owned = (old work).has_bought(shown.hint_id)

  // Pressing twice never buys two: the first press leaves the hint owned, so the second does
  // nothing.
  claim if succeeds { work.has_bought(shown.hint_id) }
  claim if fails or is_owned { identical(work, old work) }

  // Nobody is charged anything but what they were shown, and an offer that stands is honored.
  claim if succeeds and not is_owned {
    work.spent() == (old work).spent() + shown.price and work.worth(problem.points) == shown.leaves
  }

  claim if offer_for(problem, old work) == shown { succeeds }

  if work.has_bought(shown.hint_id) { return }
  if work.solve is not none {
    fail calls.invalid("You've already solved this problem, so nothing was bought.")
  }

  if offer_for(problem, work) != shown {
    fail calls.invalid(
      "That offer has changed, so nothing was bought. Check the price and try again."
    )
  }

  rung = problem.ladder[work.purchases.size]
  work.purchases.push(Purchase { hint_id: rung.hint_id, price: rung.price, at: now })
}
