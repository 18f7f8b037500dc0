// One student's work on one problem, and what that leaves the problem worth.
import ./problem { Answer, Points, Price }

// `price` is what the student was shown, whatever the hint costs now.
pub data Purchase { hint_id: Int, price: Price, at: Moment }

pub data Solve { answer: Answer, earned: Int, at: Moment }

pub data Work {
  purchases: List<Purchase> = [],  // in the ladder's order
  solve: Solve? = none,
}

pub fn Work.spent(self) -> Int { @purchases.sum(purchase => Int(purchase.price)) }

// What a right answer would bank, on a problem whose value is `points`.
pub fn Work.worth(self, points: Points) -> Int {
  spec paid = @purchases.sum(purchase => Int(purchase.price))
  claim if paid <= points { result == points - paid } else { result == 0 }

  // Hints never put a student in debt, or earn them more than the problem's value.
  claim 0 <= result <= points

  max(0, points - @spent())
}

pub fn Work.has_bought(self, hint_id: Int) -> Bool {
  @purchases.any(purchase => purchase.hint_id == hint_id)
}
