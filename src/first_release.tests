// Solves from the first release, which didn't save the version of the answer that they matched.
import test_tabs { css }
import server/rules
import server/saved_state
import server/scenarios { TestClient, kill, start }
import ./helpers/accounts { id_of, joined, signed_in }
import ./helpers/problems { answered, buy_hints, correct, miss, mistaken }
import ./main { scene_settings }
import ./state { database }
import ./work { Solve, Work }

with scenarios, test_tabs

// Before it serves, this saves any solve in OLD_SOLVE as the first release would have.
fn after_old_solve() -> u8 {
  if Env.get("OLD_SOLVE") is some(words) and words.words().list() is [id, student_id, answer] {
    save_old_solve(id, student_id, answer.to_int() else return 1) catch _ { return 1 }
  }

  main.main()
}

fn save_old_solve(id: Str, student_id: Str, answer: Int) {
  with saved_state.Store = database.open(state.store_options) {
    database.change(rules.no_caller(), (db, tx) => {
      saved_state.act_as(edit tx, student_id)
      var work = db.work.get((id, student_id)) else Work {}
      work.solve = Solve { answer, earned: work.worth(100), at: tx.now }
      db.save_work(id, student_id, work)
    })
  }
}

fn play(scene: fn()) {
  scenarios.run(after_old_solve, settings: scene_settings(), scene)
}

fn solve_on_first_release(teacher: TestClient, id: Str, name: Str, answer: Int) {
  student_id = id_of(teacher, name)
  kill()
  start(["OLD_SOLVE={id} {student_id} {answer}"])
}

fn told(student: TestClient, id: Str) -> List<Text> {
  student.open_tab("/problems/{id}").texts(css(".solved p, .alert"))
}

fn accepted(answer: Int, earned: Int) -> List<Text> {
  [
    "{answer} was accepted. You banked {earned} points.",
    "Your teacher has since corrected the answer, so {answer} may not be right. You keep your points.",
  ]
}

test "a solve from the first release is called right until a correction, as a later one is" {
  play(() => {
    (teacher, ann, bo) = (signed_in("admin"), joined("ann"), joined("bo"))
    id = mistaken(teacher)
    buy_hints(ann, id, 1)
    solve_on_first_release(teacher, id, "ann", 24)
    expect answered(bo, id, 24) == :right(100)
    expect told(ann, id) == ["24 is right. You banked 90 points."]

    correct(teacher, id)
    expect told(bo, id) == accepted(24, 100)
    expect told(ann, id) == accepted(24, 90)
  })
}

test "an old solve counts as before a correction, unless a wrong answer shows that it came after" {
  play(() => {
    (teacher, ann, missed_since) = (signed_in("admin"), joined("ann"), each(false, true))
    id = mistaken(teacher)
    miss(ann, id, [7])
    correct(teacher, id)
    if missed_since { miss(ann, id, [8]) }
    solve_on_first_release(teacher, id, "ann", 42)
    if missed_since {
      expect told(ann, id) == ["42 is right. You banked 100 points."]
      correct(teacher, id, answer: 43)
    }

    expect told(ann, id) == accepted(42, 100)
  })
}
