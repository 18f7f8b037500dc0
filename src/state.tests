// These tests break each rule in `State.rules` on purpose. The mutations never do, so nothing else
// would notice if a rule were weakened or removed.
import system { FakeDisk }
import server/password_reset
import ./helpers/rows { paid, saved_problem, solved }
import ./problem { Rung }
import ./work { Miss, PushedOut }

// Work with one hint, and then the wrong answers 101, 102 and so on.
fn missed(count: Int) -> Work {
  var work = paid([10])
  for i in 1..=count { work.add_miss(saved_problem(), 100 + i, Moment.epoch()) }
  work
}

// Work with one hint, and these wrong answers from before a correction.
fn tried_earlier(answers: [Answer]) -> Work {
  var work = paid([10])
  for answer in answers {
    work.add_miss(Problem { ..saved_problem(), answer_version: "mistaken" }, answer, Moment.epoch())
  }

  work
}

fn with_misses(take work: Work, answers: [Answer]) -> Work {
  for answer in answers { work.add_miss(saved_problem(), answer, Moment.epoch()) }
  work
}

// The rules are tried at the epoch, unless a test says otherwise.
fn week(opens_in: Duration, due_in: Duration) -> Homework {
  Homework { name: "Week", opens: Moment.epoch() + opens_in, due: Moment.epoch() + due_in }
}

fn add_problem(edit current: State, id: Str, problem: Problem) {
  current.problems.insert(id, problem)
  current.answers.insert(id, Private(id, 42))
  for rung in problem.ladder {
    current.hints.insert((id, rung.hint_id), Private(id, "Count."))
  }
}

// On the open problem, Ann has bought one hint, and Bo has bought one and solved it. Nobody has
// started the closed one, or the one that's in Week 1. Week 2 is empty.
// On Week 1, Cy has an extension, and Di has one that the due time has been moved beyond.
fn sample_state() -> State {
  var sample = State {}
  add_problem(edit sample, "pens", saved_problem())
  add_problem(edit sample, "closed", Problem { ..saved_problem(), status: :closed })
  sample.sets.insert("week 1", week(-1h, 1h))
  sample.sets.insert("week 2", week(5h, 6h))
  add_problem(edit sample, "homework", Problem { ..saved_problem(), set_id: "week 1" })
  sample.extensions.insert(("week 1", "cy"), Moment.epoch() + 2h)
  sample.extensions.insert(("week 1", "di"), Moment.epoch())
  sample.work.insert(("pens", "ann"), paid([10]))
  sample.work.insert(("pens", "bo"), solved([10], 90))
  sample
}

// Returns whether the rules let `user_id` make this edit. Tess is the only teacher.
fn is_allowed(user_id: Str, make_edit: fn(edit State)) -> Bool {
  before = sample_state()
  role = if user_id == "tess" { Role.teacher } else { Role.student }
  var after = copy before, tx = saved_state.fake_tx(user_id, Moment.epoch(), role.rank())
  make_edit(edit after)
  saved_state.run_rules(before, after, edit tx)
  tx.broken_rule is none
}

fn may_save(student: Str, work: Work) -> Bool {
  is_allowed(student, current => current.work.put(("pens", student), work))
}

// Whether the rules let Cy's work go from one state to the other, this long after the epoch.
fn may_go(from: Work, to: Work, elapsed: Duration = 0s) -> Bool {
  var before = sample_state()
  before.work.insert(("pens", "cy"), from)
  var after = copy before
  var tx = saved_state.fake_tx("cy", Moment.epoch() + elapsed, Role.student.rank())
  after.work.put(("pens", "cy"), to)
  saved_state.run_rules(before, after, edit tx)
  tx.broken_rule is none
}

fn altered(take work: Work, change: fn(edit Work)) -> Work {
  change(edit work)
  work
}

fn may_edit(id: Str, change: fn(edit Problem)) -> Bool {
  is_allowed("tess", current => { _ = current.problems.update(id, change) })
}

test "only a teacher can open or close joining" {
  expect is_allowed("tess", current => { current.is_joining_open = false })
  expect not is_allowed("ann", current => { current.is_joining_open = false })
}

test "only a teacher can set someone else's name" {
  expect is_allowed(each("ann", "tess"), current => current.names.put("ann", "Ann"))
  expect not is_allowed("bo", current => current.names.put("ann", "Ann"))
}

// Whether the rules let Al invite Xan, if the same change then does `more` with their two ids.
fn may_invite(
  sender: Role,
  offered: Role,
  more: fn(edit State, edit saved_state.Tx, Str, Str),
) -> Bool {
  var setup = saved_state.fake_tx("", Moment.epoch())
  password = members.hash_password("a-password", database)
  al = members.add_account(edit setup, "al@example.com", password, database).id
  xan = password_reset.invite(edit setup, "xan@example.com", members.allowed_by_app(), database).id
  members.set_role(edit setup, al, sender.rank(), members.allowed_by_app(), database)
  members.set_role(edit setup, xan, offered.rank(), members.allowed_by_app(), database)

  var after = State {}, tx = saved_state.fake_tx(al, Moment.epoch(), Role.teacher.rank())
  tx.members = setup.members
  after.invited_by.put(xan, al)
  more(edit after, edit tx, al, xan)
  saved_state.run_rules(State {}, after, edit tx)
  tx.broken_rule is none
}

test "whoever gives an invited person a role is the invitation's sender"
    with Fs, Disk, FileInfo, FileControl = FakeDisk.new(),
      saved_state.Store = database.open_in("data", store_options) {
  expect not may_invite(:admin, :student, (current, _, _, xan) => current.invited_by.remove(xan))
}

test "an invitation lasts only while its sender could still send it"
    with Fs, Disk, FileInfo, FileControl = FakeDisk.new(),
      saved_state.Store = database.open_in("data", store_options) {
  offered = each(Role.student, Role.teacher, Role.admin)
  expect may_invite(:admin, offered, (_, _, _, _) => {})
  expect may_invite(:teacher, offered, (_, _, _, _) => {}) == (offered is :student)
  expect not may_invite(:student, offered, (_, _, _, _) => {})
  expect not may_invite(:admin, offered, (_, tx, al, _) => {
    members.disable(edit tx, al, members.allowed_by_app(), database)
  })
}

test "only a teacher can change a problem" {
  who = each("tess", "ann")
  may = who == "tess"
  expect is_allowed(who, current => current.problems.remove("closed")) == may
  expect is_allowed(who, current => add_problem(edit current, "more", saved_problem())) == may
  expect is_allowed(who, current => current.answers.put("pens", Private("pens", 7))) == may
  expect is_allowed(who, current => current.hints.put(("pens", 1), Private("pens", "Add."))) == may
}

test "only a teacher can change a set" {
  who = each("tess", "ann")
  may = who == "tess"
  expect is_allowed(who, current => current.sets.put(each("week 1", "new"), week(5h, 6h))) == may
  expect is_allowed(who, current => current.sets.remove("week 2")) == may
  expect is_allowed(who, current => current.problems.put("homework", saved_problem())) == may
}

test "only a teacher can change an extension" {
  (who, until) = (each("tess", "cy"), Moment.epoch() + 3h)
  may = who == "tess"
  expect is_allowed(who, current => current.extensions.put(("week 1", "cy"), until)) == may
  expect is_allowed(who, current => current.extensions.remove(("week 1", "di"))) == may
}

test "an extension is given for after the set's due time" {
  (set_id, later, may) = each(("week 1", 61m, true), ("week 1", 60m, false), ("week 3", 61m, false))
  until = Moment.epoch() + later
  expect is_allowed("tess", current => current.extensions.put((set_id, "ann"), until)) == may
}

test "only its student can change work, while the problem is open" {
  expect may_save("cy", paid([10]))
  expect not is_allowed(each("ann", "tess"), current => current.work.put(("pens", "cy"), paid([
    10,
  ])))
  expect not is_allowed("cy", current => current.work.put(("closed", "cy"), paid([10])))
  expect not is_allowed("ann", current => current.work.remove(("pens", "ann")))
}

// Whether the rules let this student buy a hint in Week 1, this long after the epoch.
fn may_do_homework(student: Str, elapsed: Duration) -> Bool {
  before = sample_state()
  var after = copy before
  var tx = saved_state.fake_tx(student, Moment.epoch() + elapsed, Role.student.rank())
  after.work.put(("homework", student), paid([10]))
  saved_state.run_rules(before, after, edit tx)
  tx.broken_rule is none
}

test "work is only done within its set's times, or an extension" {
  expect may_do_homework("ann", -1h) and not may_do_homework("ann", -1h - 1ms)
  expect may_do_homework("ann", 1h - 1ms) and not may_do_homework("ann", 1h)
  expect may_do_homework("cy", 2h - 1ms) and not may_do_homework("cy", each(2h, -1h - 1ms))
  expect may_do_homework("di", 1h - 1ms) and not may_do_homework("di", 1h)
}

test "no move or new opening time hides a started problem" {
  var before = sample_state()
  is_started = each(false, true)
  if is_started { before.work.insert(("homework", "ann"), paid([10])) }

  var after = copy before, tx = saved_state.fake_tx("tess", Moment.epoch(), Role.teacher.rank())
  (set_id, opens_in, hides) =
    each(("week 1", 0s, false), ("week 1", 1m, true), ("week 2", -1h, true))
  after.sets.put("week 1", week(opens_in, 1h))
  after.problems.put("homework", Problem { ..saved_problem(), set_id })
  saved_state.run_rules(before, after, edit tx)
  expect (tx.broken_rule is not none) == (is_started and hides)
}

test "a teacher can't answer or buy" {
  work = each(paid([10]), solved([], 100))
  expect may_save("cy", work) and not may_save("tess", work)
}

test "hints are bought one at a time, in order, at their price, for good" {
  expect may_save("ann", paid([10, 25]))
  expect not may_save(
    "ann",
    each(paid([10, 25, 80]), paid([10, 24]), paid([9, 25]), paid([9]), paid([])),
  )

  var same_hint_again = paid([10, 25])
  same_hint_again.purchases[1].hint_id = 1
  expect not may_save("ann", same_hint_again)
}

test "only the right answer earns, and it earns the value minus the prices" {
  expect may_save("ann", solved([10], 90))
  expect not may_save("ann", solved([10], each(100, 89, 0)))
  expect not may_save("ann", solved([10], 90, answer: 41))
  expect rules.earns_value_minus_prices(saved_problem(), solved([10, 25, 80], 0))
  expect not rules.earns_value_minus_prices(saved_problem(), solved([10, 25, 80], -15))
}

test "wrong answers and their count can't be dropped or rewritten" {
  // That holds whether or not the change also adds one.
  count = each(2, 3)
  expect may_go(missed(2), missed(count))
  expect not may_go(
    missed(2),
    each(
      missed(0),
      missed(1),
      altered(missed(count), work => { work.miss_count -= 1 }),
      altered(missed(count), work => { work.miss_count += 1 }),
      altered(missed(count), work => { _ = work.misses.remove(0) }),
      altered(missed(count), work => { work.misses[0].answer = 7 }),
      altered(missed(count), work => work.misses.swap(0, 1)),
    ),
  )
}

test "a wrong answer is saved as it happened, one at a time, and only if it's wrong and new" {
  expect may_go(missed(2), altered(missed(3), work => { work.misses[2].answer = 41 }))
  expect not may_go(
    missed(2),
    each(
      missed(4),
      altered(missed(3), work => { work.misses[2].answer = 42 }),
      altered(missed(3), work => { work.misses[2].answer = 101 }),
      altered(missed(3), work => { work.misses[2].hints = 0 }),
      altered(missed(3), work => { work.misses[2].answer_version = "other" }),
      altered(missed(3), work => { work.misses[2].at = Moment.epoch() - 1m }),
    ),
  )
}

test "a wrong answer is only forgotten to make room for the fifty-first" {
  count = each(49, 50)
  added = altered(missed(count), work => {
    work.misses.push(Miss { answer: 7, answer_version: "", hints: 1, at: Moment.epoch() + 5m })
    work.miss_count += 1
  })

  trimmed = altered(added, work => { _ = work.misses.remove(0) })
  expect may_go(missed(count), added, elapsed: 5m) == (count == 49)
  expect may_go(missed(count), trimmed, elapsed: 5m) == (count == 50)
}

test "several wrong answers are only saved at once if each was tried before, and is wrong and new" {
  before = with_misses(tried_earlier([7, 8, 9, 42]), [9])
  after = with_misses(before, [7, 8])
  expect may_go(before, after)
  expect not may_go(
    before,
    each(
      with_misses(before, [6, 8]),
      with_misses(before, [7, 7]),
      with_misses(before, [9, 8]),
      with_misses(before, [42, 8]),
      altered(after, work => { work.miss_count -= 1 }),
      altered(after, work => { work.miss_count += 1 }),
      altered(after, work => { _ = work.misses.remove(0) }),
      altered(after, work => { work.misses[5].hints = 0 }),
      altered(after, work => { work.misses[5].answer_version = "other" }),
      altered(after, work => { work.misses[5].at = Moment.epoch() - 1m }),
    ),
  )
}

test "several wrong answers at once push out just those beyond the newest fifty" {
  before = tried_earlier(List.filled_by(each(47, 48, 50), i => 100 + i))
  after = with_misses(before, [100, 101, 102])
  expect after.misses.size == 50 and may_go(before, after)
  expect not may_go(before, altered(after, work => { _ = work.misses.remove(0) }))
  expect not may_go(before, altered(after, work => work.misses.insert(0, before.misses[0])))
}

test "of several answers that are checked at once, only the last may start a pause" {
  tries: List<Answer> = [1, 2, 3, 4, 5, 6]
  (standing, wrong, is_solved, may) = each(
    (0, 5, false, true),
    (0, 6, false, false),
    (0, 4, true, true),
    (0, 5, true, false),
    (3, 2, false, true),
    (3, 2, true, false),
    (4, 2, false, false),
    (4, 1, true, false),
  )
  before = with_misses(tried_earlier(tries + [42]), tries[..standing])
  var after = with_misses(before, tries[standing..standing + wrong])
  if is_solved { after.solve = solved([10], 90).solve }
  expect may_go(before, after) == may
}

test "the tries that a correction found are kept until the next one" {
  before = with_misses(tried_earlier(List.filled_by(50, i => 100 + i)), [7])
  after = with_misses(before, [8])
  expect may_go(before, after)
  expect not may_go(
    before,
    each(
      Work { ..after, pushed_out: before.pushed_out },
      Work { ..before, pushed_out: none },
      Work { ..before, pushed_out: after.pushed_out },
      Work {
        ..after,
        pushed_out: after.pushed_out.map(it => PushedOut { ..it, answer_version: "other" }),
      },
    ),
  )
}

test "only a correction sets wrong answers aside" {
  answer = each(42, 43)
  may = is_allowed("tess", current => {
    current.answers.put("pens", Private("pens", answer))
    current.problems.put("pens", Problem { ..saved_problem(), answer_version: "second" })
  })

  expect may == (answer != 42)
}

test "no answer is checked during a pause, though a hint can be bought" {
  (count, elapsed, may) = each(
    (4, 0s, true),
    (5, 0s, false),
    (5, 30s, true),
    (6, 59s, false),
    (6, 1m, true),
    (7, 119s, false),
    (7, 2m, true),
    (8, 239s, false),
    (8, 4m, true),
    (9, 299s, false),
    (60, 299s, false),
    (60, 5m, true),
  )
  wrong =
    altered(missed(count), work => work.add_miss(saved_problem(), 7, Moment.epoch() + elapsed))
  right = Work { ..missed(count), solve: solved([10], 90).solve }
  hinted = Work { ..missed(count), purchases: paid([10, 25]).purchases }
  expect may_go(missed(count), each(wrong, right), elapsed: elapsed) == may
  expect may_go(missed(count), hinted, elapsed: elapsed)
}

test "solved work never changes" {
  expect not may_save("bo", each(paid([10]), solved([10, 25], 65)))
}

test "a started problem keeps its value and its bought hints, and stays visible" {
  id = each("pens", "closed")
  is_untouched = id == "closed"
  expect may_edit(id, problem => { problem.points = 50 }) == is_untouched
  expect may_edit(id, problem => { problem.status = :draft }) == is_untouched
  expect may_edit(id, problem => problem.ladder.swap(0, 1)) == is_untouched
  expect may_edit(id, problem => problem.ladder.clear()) == is_untouched
  expect is_allowed("tess", current => current.problems.remove(id)) == is_untouched

  expect may_edit(id, problem => problem.ladder.swap(1, 2))
  expect may_edit(id, problem => { problem.ladder[0].price = 5 })
}

test "a problem has its answer, and a hint for each rung" {
  expect not is_allowed("tess", current => current.answers.remove("pens"))
  expect not is_allowed("tess", current => current.hints.remove(("pens", 2)))
  expect not may_edit("pens", problem => problem.ladder.push(Rung { hint_id: 4, price: 1 }))
}

test "no hint is on a ladder twice" {
  expect not may_edit("closed", problem => { problem.ladder[2].hint_id = 1 })
}

test "a problem's set exists" {
  expect may_edit("closed", problem => { problem.set_id = "week 2" })
  expect not may_edit("closed", problem => { problem.set_id = "week 3" })
}

test "only an empty set is deleted" {
  expect not is_allowed("tess", current => current.sets.remove("week 1"))
}
