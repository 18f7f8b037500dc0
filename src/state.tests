// These tests break each rule in `State.rules` on purpose. The mutations never do, so nothing else
// would notice if a rule were weakened or removed.
import ./problem { Price, Rung }
import ./work { Solve, paid }

// It's worth 100, and its hints cost 10, 25 and 80.
pub fn pens() -> Problem {
  ladder: List<Rung> = [
    Rung { hint_id: 1, price: 10 },
    Rung { hint_id: 2, price: 25 },
    Rung { hint_id: 3, price: 80 },
  ]
  Problem { title: "Pens", question: "How many?", points: 100, ladder, status: :open }
}

pub fn solved(prices: [Price], earned: Int, answer: Answer = 42) -> Work {
  Work { ..paid(prices), solve: Solve { answer, earned, at: Moment.epoch() } }
}

fn add_problem(edit current: State, id: Str, problem: Problem) {
  current.problems.insert(id, problem)
  current.answers.insert(id, Private(id, 42))
  for rung in problem.ladder {
    current.hints.insert((id, rung.hint_id), Private(id, "Count."))
  }
}

// On the open problem, Ann has bought one hint, and Bo has bought one and solved it. Nobody has
// started the closed one.
fn sample_state() -> State {
  var sample = State {}
  add_problem(edit sample, "pens", pens())
  add_problem(edit sample, "closed", Problem { ..pens(), status: :closed })
  sample.work.insert(("pens", "ann"), paid([10]))
  sample.work.insert(("pens", "bo"), solved([10], 90))
  sample
}

// Returns whether the rules let `user_id` make this edit. Tess is the only teacher.
fn is_allowed(user_id: Str, make_edit: fn(edit State)) -> Bool {
  before = sample_state()
  role = if user_id == "tess" { Role.teacher } else { Role.student }
  var after = copy before, tx = saved_state.fake_tx(user_id, Moment.epoch(), role.rank())
  make_edit(edit after)
  saved_state.run_rules(before, after, edit tx)
  tx.broken_rule is none
}

fn may_save(student: Str, work: Work) -> Bool {
  is_allowed(student, current => current.work.put(("pens", student), work))
}

fn may_edit(id: Str, change: fn(edit Problem)) -> Bool {
  is_allowed("tess", current => { _ = current.problems.update(id, change) })
}

test "only a teacher can open or close joining" {
  expect is_allowed("tess", current => { current.is_joining_open = false })
  expect not is_allowed("ann", current => { current.is_joining_open = false })
}

test "only a teacher can set someone else's name" {
  expect is_allowed(each("ann", "tess"), current => current.names.put("ann", "Ann"))
  expect not is_allowed("bo", current => current.names.put("ann", "Ann"))
}

test "only a teacher can change a problem" {
  who = each("tess", "ann")
  may = who == "tess"
  expect is_allowed(who, current => current.problems.remove("closed")) == may
  expect is_allowed(who, current => add_problem(edit current, "more", pens())) == may
  expect is_allowed(who, current => current.answers.put("pens", Private("pens", 7))) == may
  expect is_allowed(who, current => current.hints.put(("pens", 1), Private("pens", "Add."))) == may
}

test "only its student can change work, while the problem is open" {
  expect may_save("cy", paid([10]))
  expect not is_allowed(each("ann", "tess"), current => current.work.put(("pens", "cy"), paid([
    10,
  ])))
  expect not is_allowed("cy", current => current.work.put(("closed", "cy"), paid([10])))
  expect not is_allowed("ann", current => current.work.remove(("pens", "ann")))
}

test "hints are bought one at a time, in order, at their price, for good" {
  expect may_save("ann", paid([10, 25]))
  expect not may_save(
    "ann",
    each(paid([10, 25, 80]), paid([10, 24]), paid([9, 25]), paid([9]), paid([])),
  )

  var same_hint_again = paid([10, 25])
  same_hint_again.purchases[1].hint_id = 1
  expect not may_save("ann", same_hint_again)
}

test "only the right answer earns, and it earns the value minus the prices" {
  expect may_save("ann", solved([10], 90))
  expect not may_save("ann", solved([10], each(100, 89, 0)))
  expect not may_save("ann", solved([10], 90, answer: 41))
  expect rules.earns_value_minus_prices(pens(), solved([10, 25, 80], 0))
  expect not rules.earns_value_minus_prices(pens(), solved([10, 25, 80], -15))
}

test "solved work never changes" {
  expect not may_save("bo", each(paid([10]), solved([10, 25], 65)))
}

test "a started problem keeps its value and its bought hints, and stays visible" {
  id = each("pens", "closed")
  is_untouched = id == "closed"
  expect may_edit(id, problem => { problem.points = 50 }) == is_untouched
  expect may_edit(id, problem => { problem.status = :draft }) == is_untouched
  expect may_edit(id, problem => problem.ladder.swap(0, 1)) == is_untouched
  expect may_edit(id, problem => problem.ladder.clear()) == is_untouched
  expect is_allowed("tess", current => current.problems.remove(id)) == is_untouched

  expect may_edit(id, problem => problem.ladder.swap(1, 2))
  expect may_edit(id, problem => { problem.ladder[0].price = 5 })
}

test "a problem has its answer, and a hint for each rung" {
  expect not is_allowed("tess", current => current.answers.remove("pens"))
  expect not is_allowed("tess", current => current.hints.remove(("pens", 2)))
  expect not may_edit("pens", problem => problem.ladder.push(Rung { hint_id: 4, price: 1 }))
}
