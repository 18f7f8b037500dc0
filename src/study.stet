// What a student sees of the problem set. A teacher can look too, and sees what a new student
// would.
import time
import server/backend { Now, User }
import ./access
import ./buying { Offer }
import ./homework { Schedule }
import ./on_record
import ./problem { Problem, Rung }
import ./state { State }
import ./work { Solve, Work }

// A problem that a student has solved stays `solved` when it's closed, by hand or by the clock.
pub type Stage = fresh | started | solved | closed

pub data Card {
  key id: Text,
  title: Text,
  stage: Stage,
  points: Int,
  amount: Int,  // what they've banked, or else what it's worth to them
  hints_bought: Int,
  hint_count: Int,
  schedule: Schedule?,
}

// One rung of the ladder. If the student has bought it, it has its `text`, and `price` is what they
// paid.
pub data Step { key hint_id: Int, price: Int, text: Text? }

// One problem, as one student sees it.
pub data Desk {
  title: Text,
  question: Text,
  stage: Stage,
  points: Int,
  worth: Int,
  steps: List<Step>,
  offer: Offer?,
  solve: Solve?,
  is_solve_outdated: Bool,     // whether the answer may have been corrected since
  misses: List<Int>,           // the standing ones
  outdated_misses: List<Int>,  // Work.earlier_tries, under the name that replies have always had
  refusal: Text?,              // why they can't answer or buy, if they can't
  schedule: Schedule?,
}

export query problem_set(user: User, db: State, now: Now) -> List<Card> {
  // Each visible problem has one card, so the page's totals miss none and count none twice.
  claim succeeds
    and is_permutation(
      result.map(shown => shown.id),
      on_record.all_visible(db, now).map(row => row.0),
    )

  claim succeeds and every shown in result {
    on_record.visible(db, shown.id, now) is some(saved)
      and shown.is_true_to(
        saved,
        on_record.work_of(db, shown.id, user.id),
        on_record.is_past_due(db, shown.id, user.id, now),
      )
  }

  claim succeeds
    and every shown in result { is_own_schedule(shown.schedule, db, shown.id, user.id, now) }

  problems = access.visible_problems(db, now)
  cards = problems.map(((id, problem)) => {
    card(id, problem, access.own_work(db, user, id), access.own_schedule(db, user, problem, now))
  })

  prove identical(cards.map(shown => shown.id), problems.map(row => row.0))
  proof permutation_map(problems, on_record.all_visible(db, now), row => row.0)
  cards
}

// Whether this is the problem's set, with the due time that `buy_hint` and `try_answer` go by.
spec fn is_own_schedule(shown: Schedule?, db: State, id: Str, user_id: Str, now: Moment) -> Bool {
  shown?.set_id == db.problems.row(id)?.set_id
    and shown?.due == on_record.due_time(db, id, user_id)
    and (shown?.phase == :past) == on_record.is_past_due(db, id, user_id, now)
}

spec fn Card.is_true_to(self, problem: Problem, work: Work, is_past_due: Bool) -> Bool {
  @points == problem.points
    and @amount == (work.solve?.earned else on_record.worth(problem.points, work))
    and @hints_bought == work.purchases.size
    and @hint_count == problem.ladder.size
    and @stage.is_true_to(problem, work, is_past_due)
}

spec fn Stage.is_true_to(self, problem: Problem, work: Work, is_past_due: Bool) -> Bool {
  (self is :solved) == (work.solve is not none)
    and (self is :closed) == (work.solve is none and (problem.status is :closed or is_past_due))
}

fn card(id: Str, problem: Problem, work: Work, schedule: Schedule?) -> Card {
  Card {
    id,
    title: problem.title,
    stage: stage(problem, work, schedule),
    points: problem.points,
    amount: work.solve?.earned else work.worth(problem.points),
    hints_bought: work.purchases.size,
    hint_count: problem.ladder.size,
    schedule,
  }
}

fn stage(problem: Problem, work: Work, schedule: Schedule?) -> Stage {
  if work.solve is not none { return :solved }
  if problem.status is :closed or schedule?.phase == :past { return :closed }
  if work.purchases.is_empty() and work.misses.is_empty() { :fresh } else { :started }
}

export query desk(user: User, db: State, now: Now, id: Text) -> Desk {
  spec visible = on_record.visible(db, id, now)
  spec saved_work = on_record.work_of(db, id, user.id)

  claim if succeeds {
    visible is some(saved)
      and result.points == saved.points
      and result.worth == on_record.worth(saved.points, saved_work)
      and result.solve == saved_work.solve
      and result.stage.is_true_to(saved, saved_work, on_record.is_past_due(db, id, user.id, now))
  }

  claim if succeeds and visible is some(saved) {
    result.steps.size == saved.ladder.size and every i in 0..saved.ladder.size {
      result.steps[i].is_true_to(db, id, saved.ladder[i], saved_work)
    }
  }

  // A solve is called right just if it's known that no correction has followed it.
  claim if succeeds and visible is some(saved) and saved_work.solve is not none {
    result.is_solve_outdated != on_record.is_solve_current(saved, saved_work)
  }

  claim if succeeds { is_own_schedule(result.schedule, db, id, user.id, now) }

  // They're given a reason just when they can't work on it.
  claim if succeeds {
    (result.refusal is none) == (on_record.open_to(user.id, user.role, db, id, now) is not none)
  }

  // A student is offered just what `buy_hint` would honor.
  claim if succeeds {
    if on_record.open_to(user.id, user.role, db, id, now) is some(saved) {
      result.offer == buying.offer_for(saved, saved_work)
    } else {
      result.offer is none
    }
  }

  claim if succeeds and visible is some(saved) {
    every answer: Int {
      result.misses.has(answer) == on_record.has_tried(saved, saved_work, answer)
    }
  }

  // The earlier tries that they're shown are those that `check_again` would check, in its order.
  claim if succeeds and visible is some(saved) {
    result.outdated_misses == on_record.earlier_tries(saved, saved_work).map(answer => Int(answer))
  }

  claim if visible is some(saved)
      and every rung in saved.ladder { db.hints.row((id, rung.hint_id))?.owner == id } {
    succeeds
  }

  problem = access.visible_problem(db, id, now)
  work = access.own_work(db, user, id)
  schedule = access.own_schedule(db, user, problem, now)
  refusal = access.work_refusal(user.role, problem, schedule)
  Desk {
    title: problem.title,
    question: problem.question,
    stage: stage(problem, work, schedule),
    points: problem.points,
    worth: work.worth(problem.points),
    steps: steps(db, user, id, problem, work),
    offer: if refusal is none { buying.offer_for(problem, work) } else { none },
    solve: work.solve,
    is_solve_outdated: work.is_solve_outdated(problem),
    misses: work.standing_misses(problem).map(miss => Int(miss.answer)),
    outdated_misses: work.earlier_tries(problem).map(answer => Int(answer)),
    refusal,
    schedule,
  }
}

spec fn Step.is_true_to(self, db: State, id: Str, rung: Rung, work: Work) -> Bool {
  @hint_id == rung.hint_id
    and if @text is some(text) {
      on_record.is_hint(db, id, rung.hint_id, text) and any purchase in work.purchases {
        purchase.hint_id == rung.hint_id and purchase.price == @price
      }
    } else {
      @price == rung.price and not on_record.owns(work, rung.hint_id)
    }
}

fn steps(db: State, user: User, id: Str, problem: Problem, work: Work) -> List<Step> {
  problem.ladder.map(rung => Step {
    hint_id: rung.hint_id,
    price: work.purchases.first_where(purchase => purchase.hint_id == rung.hint_id)?.price
      else rung.price,
    text: access.bought_hint(db, user, id, rung.hint_id),
  })
}

// What's `left` of a student's pause, and the `next` one that a wrong answer would start. Each is
// 0s if there's none.
pub data Pauses { left: time.Milliseconds, next: time.Milliseconds }

// This is apart from the desk, which would otherwise be sent again every two seconds of a pause.
export query pauses(user: User, db: State, now: Now, id: Text) -> Pauses {
  spec saved_work = on_record.work_of(db, id, user.id)

  // A student is told of just the pause that `try_answer` would hold them to.
  claim if on_record.visible(db, id, now) is some(saved) {
    succeeds
      and result.left == (on_record.pause_left(saved, saved_work, now) else 0s)
      and result.next
        == on_record.pause_after(on_record.standing_misses(saved, saved_work).size + 1)
  }

  problem = access.visible_problem(db, id, now)
  work = access.own_work(db, user, id)
  Pauses { left: work.pause_left(problem, now) else 0s, next: work.next_pause(problem) }
}
