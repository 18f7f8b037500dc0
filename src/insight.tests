import ./helpers/rows { paid, saved_problem, solved }

// The verdict on each of the three hints, this long after they were bought.
fn verdicts(class: [Work], elapsed: Duration = 1h) -> List<Verdict> {
  [1, 2, 3].map(
    rung => verdict(
      tally(class.map(work => fate(saved_problem(), work, rung, Moment.epoch() + elapsed))),
      0,
    )
  )
}

test "a hint helps if it was the last one before somebody's solve" {
  expect verdicts([]) == [:not_bought, :not_bought, :not_bought]
  expect verdicts([solved([], 100)]) == [:not_bought, :not_bought, :not_bought]
  expect verdicts([solved([10, 25], 65)]) == [:helps_nobody, :helps, :not_bought]
  expect verdicts([solved([10, 25], 65), solved([10], 90)]) == [:helps, :helps, :not_bought]
}

test "a student has a day to think before their hint is blamed" {
  expect verdicts([paid([10])], elapsed: 24h - 1s)[0] == :too_early
  expect verdicts([paid([10])], elapsed: 24h)[0] == :helps_nobody
}

test "a wrong answer only counts against the hint that it followed" {
  var work = paid([10])
  work.add_miss(saved_problem(), 41, Moment.epoch())
  expect verdicts([work]) == [:helps_nobody, :not_bought, :not_bought]
  work.purchases = paid([10, 25]).purchases
  expect verdicts([work]) == [:helps_nobody, :too_early, :not_bought]
}

test "a try from before the answer was corrected doesn't count against a hint" {
  var work = paid([10])
  work.add_miss(Problem { ..saved_problem(), answer_version: "mistaken" }, 42, Moment.epoch())
  expect verdicts([work])[0] == :too_early
}
