// What a student sees of the problem set. A teacher can look too, and sees what a new student
// would.
import server/backend { User }
import ./access
import ./buying { Offer }
import ./problem { Problem }
import ./state { State }
import ./work { Solve, Work }

// A problem that a student has solved stays `solved` when it's closed.
pub type Stage = fresh | started | solved | closed

pub data Card {
  key id: Text,
  title: Text,
  stage: Stage,
  points: Int,
  amount: Int,  // what they've banked, or else what it's worth to them
  hints_bought: Int,
  hint_count: Int,
}

// One rung of the ladder. If the student has bought it, it has its `text`, and `price` is what they
// paid.
pub data Step { key hint_id: Int, price: Int, text: Text? }

// One problem, as one student sees it.
pub data Desk {
  title: Text,
  question: Text,
  points: Int,
  worth: Int,
  steps: List<Step>,
  offer: Offer?,
  solve: Solve?,
  misses: List<Int>,
  outdated_misses: List<Int>,  // those from before the answer was corrected
  refusal: Text?,              // why they can't answer or buy, if they can't
}

export query problem_set(user: User, db: State) -> List<Card> {
  access.published_problems(db)
    .map(((id, problem)) => card(id, problem, access.own_work(db, user, id)))
}

fn card(id: Str, problem: Problem, work: Work) -> Card {
  Card {
    id,
    title: problem.title,
    stage: stage(problem, work),
    points: problem.points,
    amount: work.solve?.earned else work.worth(problem.points),
    hints_bought: work.purchases.size,
    hint_count: problem.ladder.size,
  }
}

fn stage(problem: Problem, work: Work) -> Stage {
  if work.solve is not none { return :solved }
  if problem.status is :closed { return :closed }
  if work.purchases.is_empty() and work.misses.is_empty() { :fresh } else { :started }
}

export query desk(user: User, db: State, id: Text) -> Desk {
  problem = access.published_problem(db, id)
  work = access.own_work(db, user, id)
  refusal = access.work_refusal(user.role, problem)
  misses = work.standing_misses(problem).map(miss => Int(miss.answer))
  Desk {
    title: problem.title,
    question: problem.question,
    points: problem.points,
    worth: work.worth(problem.points),
    steps: steps(db, user, id, problem, work),
    offer: if refusal is none { buying.offer_for(problem, work) } else { none },
    solve: work.solve,
    misses,
    outdated_misses: work.misses.map(miss => Int(miss.answer)).filter(it => not misses.has(it)),
    refusal,
  }
}

fn steps(db: State, user: User, id: Str, problem: Problem, work: Work) -> List<Step> {
  problem.ladder.map(rung => Step {
    hint_id: rung.hint_id,
    price: work.purchases.first_where(purchase => purchase.hint_id == rung.hint_id)?.price
      else rung.price,
    text: access.bought_hint(db, user, id, rung.hint_id),
  })
}
