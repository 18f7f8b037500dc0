// When a student's answers may be checked, whether they type one or press "Check them again".
import calls { CallError }
import ./problem { Problem }
import ./work { Work }

// The two are refused for the same reasons, in their own words.
pub type Request = typed | pressed

// This isn't given the answer, so a refusal is no clue to it.
pub fn refuse_unless_ready(
  request: Request,
  problem: Problem,
  work: Work,
  shown_worth: Int,
  now: Moment,
) {
  if work.solve is not none { fail calls.invalid("You've already solved this problem.") }

  worth = work.worth(problem.points)
  if shown_worth != worth { fail request.old_worth_refusal(worth) }

  if work.pause_left(problem, now) is some(left) {
    fail request.pause_refusal(left).with_code("paused")
  }
}

fn Request.old_worth_refusal(self, worth: Int) -> CallError {
  advice = match self {
    :typed => "Send your answer again to have it checked."
    :pressed => "Press again to have your earlier tries checked."
  }

  calls.invalid("This problem is now worth {worth} to you. {advice}")
}

fn Request.pause_refusal(self, left: Duration) -> CallError {
  match self {
    :typed => {
      seconds = left.ms().ceil_div(1_000).with_noun("second", "seconds")
      calls.invalid("That wasn't checked. Take a moment to think, and try again in {seconds}.")
    }
    :pressed => calls.invalid("Nothing was checked, since you pressed during a pause.")
  }
}
