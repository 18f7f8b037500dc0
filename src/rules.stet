// The tests that State.rules makes of each row that changes. They share no code with the mutations
// that they check. A student who hasn't started a problem has an empty Work.
import ./problem { Problem }
import ./work { Work }

// Either the purchases are as they were, or the ladder's next hint was added at its listed price.
pub fn buys_at_most_the_next_hint(problem: Problem, before: Work, after: Work) -> Bool {
  if after.purchases == before.purchases { return true }
  next = before.purchases.size
  rung = problem.ladder.get(next) else return false
  after.purchases.size == next + 1
    and after.purchases[..next] == before.purchases
    and after.purchases[next].hint_id == rung.hint_id
    and after.purchases[next].price == rung.price
}

pub fn earns_value_minus_prices(problem: Problem, work: Work) -> Bool {
  solve = work.solve else return true
  paid = work.purchases.sum(purchase => Int(purchase.price))
  if paid > problem.points { solve.earned == 0 } else { solve.earned == problem.points - paid }
}

// The hints that this student has bought are where they were on the ladder.
pub fn keeps_bought_hints(before: Problem, after: Problem, work: Work) -> Bool {
  for i, rung in before.ladder {
    if i < work.purchases.size and after.ladder.get(i)?.hint_id != rung.hint_id { return false }
  }

  true
}
