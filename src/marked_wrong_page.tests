// What a report says of right answers that were marked wrong: who is still wronged, and which hints
// get the credit.
import test_tabs { css }
import server/scenarios { TestClient, becomes_true, kill, start, wait }
import ./helpers/accounts { id_of, joined, signed_in }
import ./helpers/problems {
  answered, buy_hints, change_status, correct, count_up, desk_of, mark_of, miss, mistaken,
  rechecked, revise,
}
import ./helpers/screens { entries, named_in }
import ./helpers/term { Term, extend, january, move_to, planned_term, set_clock }
import ./main { play }
import ./marked_wrong
import ./people
import ./reports

with scenarios, test_tabs

fn named(teacher: TestClient, id: Str) -> List<Text> {
  tab = teacher.open_tab("/teach/{id}")
  found = named_in(tab)
  tab.close()
  found
}

test "a report names those who were marked wrong by mistake, until they solve the problem" {
  play(() => {
    teacher = signed_in("admin")
    (di, cy, bo, ann) = (joined("di"), joined("cy"), joined("bo"), joined("ann"))
    id = mistaken(teacher)
    miss(ann, id, [42])
    miss(bo, id, [7])
    buy_hints(cy, id, 1)
    miss(cy, id, [42])
    miss(di, id, [42])
    expect answered(di, id, 24) == :right(100)
    expect named(teacher, id).is_empty()

    change_status(teacher, id, :closed)
    correct(teacher, id)
    tab = teacher.open_tab("/teach/{id}")
    expect named_in(tab) == entries(["ann", "cy"])
    expect mark_of(teacher, "ann").earned is none and mark_of(teacher, "cy").earned is none

    change_status(teacher, id, :open)
    expect rechecked(ann, id) == :right(42, 100)
    expect becomes_true(15s, () => named_in(tab) == entries(["cy"]))
  })
}

test "the list follows each correction, and names a student once" {
  play(() => {
    (teacher, ann, bo) = (signed_in("admin"), joined("ann"), joined("bo"))
    id = mistaken(teacher)
    miss(ann, id, [42])
    miss(bo, id, [7])
    correct(teacher, id, answer: 25)
    expect named(teacher, id).is_empty()
    miss(ann, id, [42])
    correct(teacher, id)
    expect named(teacher, id) == entries(["ann"])
    correct(teacher, id, answer: 7)
    expect named(teacher, id) == entries(["bo"])
    for student in [ann, bo] {
      expect student.send(Server.marked_wrong.students(id)) fails e and e.kind is :forbidden
    }

    // Bo's try is now right and Ann's isn't, but nothing else tells their pages apart.
    (anns, bos) = (ann.open_tab("/problems/{id}").screen(), bo.open_tab("/problems/{id}").screen())
    expect anns.cut_text("Problem set").1 is some(hers)
      and hers.contains("worth sending again: 42.")
      and bos.cut_text("Problem set").1 == hers.replace("42", "7")[..]
  })
}

test "a right try that pauses held back past the due time is named, so its student can get longer" {
  play(() => {
    Term { teacher, week_1, .. } = planned_term()
    (id, ann) = (mistaken(teacher), joined("ann"))
    move_to(teacher, id, week_1)
    set_clock(january(15, "12:00"))
    count_up(ann, id, 9)
    wait(5m)
    miss(ann, id, [42])

    set_clock(january(15, "16:50"))
    correct(teacher, id)
    expect rechecked(ann, id) == :all_wrong([1, 2, 3, 4, 5])
    for i, pause in [30s, 1m, 2m, 4m] {
      wait(pause)
      expect rechecked(ann, id) == :all_wrong([6 + i])
    }

    wait(5m)
    expect rechecked(ann, id) fails e and e.message.starts_with("The time is up")
    expect named(teacher, id) == entries(["ann"])

    extend(teacher, week_1, "ann", january(18, "17:00"))
    set_clock(january(16, "10:00"))
    expect rechecked(ann, id) == :right(42, 100) and named(teacher, id).is_empty()
  })
}

test "the list has just those who are on the scores, in alphabetical order" {
  play(() => {
    teacher = signed_in("admin")
    id = mistaken(teacher)
    for name in ["Di", "cy", "Bo", "ann"] { miss(joined(name), id, [42]) }
    correct(teacher, id)
    _ = teacher.send(Server.people.set_disabled(id_of(teacher, "Bo"), true))
    _ = teacher.send(Server.people.set_role(id_of(teacher, "cy"), :teacher))
    expect named(teacher, id) == entries(["ann", "Bo", "Di"])
  })
}

fn first_outcome(teacher: TestClient, id: Str) -> Text {
  tab = teacher.open_tab("/teach/{id}")
  outcome = tab.texts(css(".outcome"))[0]
  tab.close()
  outcome
}

test "a right try that was among the newest fifty at the correction counts, whatever follows" {
  set_time_limit(2m)
  play(() => {
    (teacher, ann) = (signed_in("admin"), joined("ann"))
    id = mistaken(teacher)
    buy_hints(ann, id, 1)
    miss(ann, id, [42])
    count_up(ann, id, 148, first: 100, standing: 1)
    correct(teacher, id)
    expect desk_of(ann, id).outdated_misses.first() == 42

    miss(ann, id, [7])
    expect desk_of(ann, id).outdated_misses == List.filled_by(49, i => 100 + i)
    for guess in 200..=259 {
      expect teacher.send(Server.reports.one(id)).hints[0].verdict is :helps
      expect teacher.send(Server.marked_wrong.students(id)).map(it => it.name) == ["ann"]
      count_up(ann, id, guess, first: guess, standing: guess - 199)
    }

    kill()
    start([])
    expect first_outcome(teacher, id)
      == "Has helped 1 still stuck Before the correction, 1 right answer was marked wrong here."
    expect named(teacher, id) == entries(["ann"])
  })
}

test "a right try that had gone from the newest fifty before the correction doesn't count" {
  set_time_limit(2m)
  play(() => {
    (teacher, ann) = (signed_in("admin"), joined("ann"))
    id = mistaken(teacher)
    buy_hints(ann, id, 1)
    miss(ann, id, [42])
    is_corrected_twice = each(false, true)
    if is_corrected_twice { correct(teacher, id, answer: 25) }
    count_up(ann, id, 149, first: 100, standing: if is_corrected_twice { 0 } else { 1 })
    correct(teacher, id)
    expect first_outcome(teacher, id) == "Too early to tell 1 still thinking"
    expect named(teacher, id).is_empty()
  })
}

test "a right try that has been pushed out outlasts a rewording, but not another correction" {
  set_time_limit(2m)
  play(() => {
    (teacher, ann) = (signed_in("admin"), joined("ann"))
    id = mistaken(teacher)
    buy_hints(ann, id, 1)
    miss(ann, id, [42])
    count_up(ann, id, 148, first: 100, standing: 1)
    correct(teacher, id)
    miss(ann, id, [7])
    expect desk_of(ann, id).outdated_misses == List.filled_by(49, i => 100 + i)

    revise(teacher, id, sheet => { sheet.question = "How many pens?" })
    expect named(teacher, id) == entries(["ann"])
    expect first_outcome(teacher, id).starts_with("Has helped")

    for answer in [43, 42] { correct(teacher, id, answer: answer) }
    expect named(teacher, id).is_empty()
    expect first_outcome(teacher, id) == "Too early to tell 1 still thinking"
  })
}
