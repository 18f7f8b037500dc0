import calls { Seen }
import server/access_test { Customer }
import server/request_search
import server/scenarios { TestClient, anonymous }
import server/two_worlds
import ./authoring
import ./helpers/accounts { invited, joined, send_invitation, signed_in }
import ./helpers/problems { answered, as_written, buy_hints, correct, pens, published, revise }
import ./helpers/term {
  as_given, as_planned, change_extension, change_set, drafted_in, extend, remove_extension, week_1,
  week_2,
}
import ./main { play }
import ./people
import ./sets
import ./study

// This fails if a user can see or change what's another's, or use what's only for staff. It finds
// each export by itself. What the app is meant to share is listed here.
test "each route keeps users apart" with scenarios {
  set_time_limit(5m)
  access_test.run(play_with_a_problem, set_up_users, [
    :shared("/_calls/account/join"),
    :shared("/_calls/reset/*"),

    // Every student works on the same problems.
    :shared_input("/_calls/study/desk /_calls/study/pauses", "id"),
    :shared_input("/_calls/buying/buy_hint /_calls/answering/try_answer", "id"),
    :shared_input("/_calls/rechecking/check_again", "id"),
  ])
}

// This sends generated requests, moves the clock and restarts the server. It fails if a request
// breaks a rule or panics, where it should have been refused in words.
test "no request breaks a rule" (seed: request_search.Seed) with scenarios {
  set_time_limit(10m)
  request_search.run(play_with_a_problem, seed, set_up_users)
}

test "only a teacher can tell what a student's email address is" with scenarios {
  set_time_limit(5m)
  two_worlds.run(play, worlds => {
    (admin, (bo, _)) = (signed_in("admin"), invited("bo"))
    _ = worlds.secretly_either(
      owner: admin,
      outsiders: [bo, anonymous()],
      () => admin.post_call(Server.people.invite("Ann", "ann@example.com", :student)),
      () => admin.post_call(Server.people.invite("Ann", "amy@example.com", :student)),
    )
  })
}

// List what a lower role may use after `except`, so that a route that's added later is refused too.
const only_for_admins = """
  /_calls/people/* except /_calls/people/list /_calls/people/invite /_calls/people/withdraw
  /_calls/people/set_disabled /_calls/people/is_joining_open /_calls/people/set_joining
  """

fn play_with_a_problem(scene: fn()) {
  play(() => {
    _ = published(signed_in("admin"), pens())
    scene()
  })
}

// This is called for each of two users, on one server. If the test can't make an export work, it
// prints a line to add here, and a release waits for that.
fn set_up_users(name: Str) -> Customer {
  (user, signed_out, admin) = (joined(name), joined("old-{name}"), signed_in("admin"))
  expect signed_out.post("/_calls/sign_out", "").status() == 204
  ((clerk, clerk_id), (leaver, leaver_id)) =
    (invited("clerk-{name}", :teacher), invited("left-{name}", :teacher))
  _ = send_invitation(admin, "late-{name}")   // so that there's one to withdraw
  _ = send_invitation(clerk, "guest-{name}")  // and one that can lapse
  expect admin.send(Server.people.set_role(clerk_id, :teacher)) == 0
  problem_id = user.send(Server.study.problem_set())[0].id
  buy_hints(user, problem_id, 1)
  expect answered(user, problem_id, 41) == :wrong

  // This gives them a try to check again.
  correct(admin, problem_id, answer: as_written(admin, problem_id).sheet.answer + 1)
  try_out_a_set(admin, name)
  try_out_a_draft(admin)
  Customer {
    people: [user],
    staff: [copy admin, copy clerk],  // They may see every user's data.
    staff_only: [
      "/_calls/authoring/*", "/_calls/extensions/*", "/_calls/marked_wrong/*", "/_calls/ordering/*",
      "/_calls/people/*", "/_calls/reports/*", "/_calls/samples/*", "/_calls/scores/*",
      "/_calls/sets/*", "/scores.csv",
    ],
    refused: [(signed_out, "/_calls/account/profile"), (clerk, only_for_admins)],
    leavers: [(leaver, admin.new_call(Server.people.set_disabled(leaver_id, true)))],
  }
}

fn try_out_a_draft(teacher: TestClient) {
  id = teacher.send(Server.authoring.add(pens()))
  revise(teacher, id, sheet => sheet.hints.swap(1, 2))
  teacher.send(Server.authoring.delete(Seen.of(as_written(teacher, id))))
}

fn try_out_a_set(teacher: TestClient, student: Str) {
  id = teacher.send(Server.sets.add(week_1()))
  change_set(teacher, id, week_2())
  extend(teacher, id, student, week_2().due + 1h)
  change_extension(teacher, as_given(teacher, id, student), week_2().due + 2h)
  remove_extension(teacher, as_given(teacher, id, student))
  problem_id = drafted_in(teacher, id, "A")
  teacher.send(Server.sets.publish_drafts(as_planned(teacher, id)))
  teacher.send(Server.authoring.delete(Seen.of(as_written(teacher, problem_id))))
  teacher.send(Server.sets.delete(as_planned(teacher, id)))
}
