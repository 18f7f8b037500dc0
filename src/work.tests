import ./helpers/rows { paid, saved_problem }

test "a problem is worth its value minus what was paid, and never less than zero" {
  expect paid([]).worth(100) == 100
  expect paid([10, 0, 25]).worth(100) == 65
  expect paid([60, 40]).worth(100) == 0
  expect paid([60, 41]).worth(100) == 0
}

test "every wrong answer is counted, and the newest fifty are kept" {
  var work = Work {}
  for guess in 1..=60 { work.add_miss(saved_problem(), guess, Moment.epoch()) }
  expect work.miss_count == 60 and work.misses.size == 50
  expect work.misses[0].answer == 11 and work.misses[49].answer == 60
}

// Each round is some wrong answers and then a correction, and more wrong answers follow the last.
type Count = Int where 0 <= it <= 120
type Rounds = List<Count> where it.size <= 4

test "just the newest fifty tries, now and at the last correction, are remembered" (
  rounds: Rounds,
  since: Count,
) {
  var work = Work {}, problem = saved_problem(), at_correction = 0
  for round, count in rounds + [since] {
    problem.answer_version = "{round}"
    at_correction = work.miss_count
    for _ in 0..count { work.add_miss(problem, work.miss_count, Moment.epoch()) }
  }

  expected = List
    .filled_by(work.miss_count, i => i)
    .filter(i => at_correction - 50 <= i < at_correction or i >= work.miss_count - 50)
  expect work.remembered_misses(problem).map(miss => Int(miss.answer)) == expected
}
