// Rows as they're saved, for the tests that start no server.
import ../problem { Answer, Price, Problem, Rung }
import ../work { Purchase, Solve, Work }

// It's worth 100, and its hints cost 10, 25 and 80.
pub fn saved_problem() -> Problem {
  ladder: List<Rung> = [
    Rung { hint_id: 1, price: 10 },
    Rung { hint_id: 2, price: 25 },
    Rung { hint_id: 3, price: 80 },
  ]
  Problem { title: "Pens", question: "How many?", points: 100, ladder, status: :open }
}

// Work in which hints 1, 2 and so on were bought at these prices.
pub fn paid(prices: [Price]) -> Work {
  var work = Work {}
  for i, price in prices {
    work.purchases.push(Purchase { hint_id: i + 1, price, at: Moment.epoch() })
  }

  work
}

pub fn solved(prices: [Price], earned: Int, answer: Answer = 42) -> Work {
  Work { ..paid(prices), solve: Solve { answer, earned, at: Moment.epoch() } }
}
