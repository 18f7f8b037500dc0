// These tests break each rule in `State.rules` on purpose. The mutations never do, so nothing else
// would notice if a rule were weakened or removed.

fn pens() -> Problem {
  Problem { title: "Pens", question: "How many?", points: 100, ladder: [], status: :open }
}

// Returns whether the rules let `user_id` make this edit. Tess is the only teacher.
fn is_allowed(user_id: Str, make_edit: fn(edit State)) -> Bool {
  var before = State {}
  before.problems.insert("pens", pens())
  role = if user_id == "tess" { Role.teacher } else { Role.student }
  var after = copy before, tx = saved_state.fake_tx(user_id, Moment.epoch(), role.rank())
  make_edit(edit after)
  saved_state.run_rules(before, after, edit tx)
  tx.broken_rule is none
}

test "only a teacher can set someone else's name" {
  expect is_allowed(each("ann", "tess"), current => current.names.put("ann", "Ann"))
  expect not is_allowed("bo", current => current.names.put("ann", "Ann"))
}

test "only a teacher can change a problem" {
  expect is_allowed("tess", current => current.problems.remove("pens"))
  expect not is_allowed("ann", current => current.problems.remove("pens"))
  expect not is_allowed("ann", current => current.problems.put("more", pens()))
}
