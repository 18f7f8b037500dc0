// Tells a student that the answer has been corrected, and offers to check their earlier tries.
import calls { Seen }
import ../../src/rechecking
import ../../src/study { Desk }
import ./feedback { Feedback }

pub view CorrectionNotice(id: Text, desk: Desk, edit feedback: Feedback?) {
  live earlier_tries = desk.outdated_misses.map(answer => "{answer}")

  fn check_again() {
    @feedback = none

    // allow(unchecked-edit): a started problem's worth only changes by the student's own purchases.
    shown_worth = Seen.of(desk.worth)
    recheck = await Server.rechecking.check_again(id, shown_worth) catch refusal {
      if refusal.code != "paused" { fail refusal }
      @feedback = :pressed_in_pause
      return
    }

    if recheck is :all_wrong(checked) { @feedback = :all_wrong(checked) }
  }

  if not @earlier_tries.is_empty() {
    <div class="alert warning earlier">
      <p>
        "Your teacher has corrected the answer, so your earlier tries may be worth sending again: {@earlier_tries.join(", ")}."
      </p>
      <button on.click={await check_again()}>"Check them again"</button>
    </div>
  }
}
