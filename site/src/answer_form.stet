// The form for trying an answer, with the student's earlier tries.
import calls { Seen }
import ../../src/answering { Outcome }
import ../../src/problem { Answer }
import ../../src/rechecking
import ../../src/study { Desk, Pauses }
import ./tries { Tries }
import ./wording

// What came of the last press. `outcome` and `wrong` are none if that was during a pause, and so
// checked nothing.
type Verdict = typed(answer: Int, outcome: Outcome?) | rechecked(wrong: List<Answer>?)

// A verdict on a wrong answer no longer stands once the problem's answer has been corrected.
fn Verdict.text(self, desk: Desk, pauses: Pauses, is_paused: Bool) -> Text? {
  ending = if pauses.next == 0s { ", so keep going" } else { "" }
  match self {
    :typed(answer, some(:wrong)) if desk.misses.has(answer) =>
      "{answer} isn't it. That cost you nothing{ending}."
    :typed(answer, some(:already_tried)) if desk.misses.has(answer) =>
      "You've already tried {answer}."
    :typed(answer, none) if not desk.misses.has(answer) and not is_paused =>
      "{answer} hasn't been checked, so send it again."
    :rechecked(some(wrong)) if wrong.all(answer => desk.misses.has(answer)) =>
      none_was_right(wrong.size, desk, is_paused)
    else => none
  }
}

fn none_was_right(count: Int, desk: Desk, is_paused: Bool) -> Text {
  checked = if count == 1 {
    "1 earlier try was checked, and it wasn't right."
  } else {
    "{count} earlier tries were checked, and none was right."
  }

  if desk.outdated_misses.is_empty() { return checked }
  if is_paused {
    return "{checked} The rest have to wait for the pause to end."
  }

  "{checked} Press again to check more."
}

pub view AnswerForm(id: Text, desk: Desk, pauses: Pauses) {
  live decision = calls.deciding_on(desk.worth)
  var verdict: Verdict? = none
  var pause_left = pauses.left

  // This counts from what the server said was left, since the device's own time may be wrong.
  task count_down {
    restart on pauses.left

    @pause_left = pauses.left
    end = Clock.monotonic() + pauses.left
    while @pause_left > 0s {
      await sleep(@pause_left + 1s - @pause_left.round_up(1s))  // until the next whole second
      @pause_left = end - Clock.monotonic()
    }
  }

  // Returns whether the answer was checked.
  fn check(answer: Answer) -> Bool {
    @verdict = none
    outcome = await Server.answering.try_answer(id, @decision.seen, answer) catch refusal {
      if refusal.code != "paused" { fail refusal }
      @verdict = :typed(answer, none)
      return false
    }

    @verdict = :typed(answer, outcome)
    true
  }

  fn check_again() {
    @verdict = none

    // allow(unchecked-edit): a started problem's worth only changes by the student's own purchases.
    shown_worth = Seen.of(desk.worth)
    recheck = await Server.rechecking.check_again(id, shown_worth) catch refusal {
      if refusal.code != "paused" { fail refusal }
      @verdict = :rechecked(none)
      return
    }

    if recheck is :all_wrong(wrong) { @verdict = :rechecked(wrong) }
  }

  <form on.submit={if await check(form) { form.reset() }}>
    <div class="entry">
      <div>
        <input
          name="answer"
          aria-label="Your answer"
          placeholder="A whole number"
          required
          autocomplete="off"
        />
      </div>
      <button class="primary">"Check answer"</button>
    </div>
    <p class="verdict" role="status">
      if @verdict is some(verdict) and verdict.text(desk, pauses, @pause_left > 0s) is some(text) {
        {text}
      }
    </p>
    // A screen reader says these as they appear, but not each tick of the timer.
    <div aria-live="polite">
      if @pause_left > 0s {
        <p class="alert warning">
          <span>
            "Take a moment to think. "
            <span role="timer" aria-live="off">
              "You can answer again in " <time>{wording.time(@pause_left)}</time> "."
            </span>
          </span>
        </p>
        if @verdict is some(:typed(answer, none)) {
          <p class="alert danger">"{answer} wasn't checked, since you sent it during the pause."</p>
        } else if @verdict is some(:rechecked(none)) {
          <p class="alert danger">"Nothing was checked, since you pressed during the pause."</p>
        }
      } else if pauses.next > 0s {
        <p class="next-pause warning">
          "Another wrong answer starts a pause of {wording.time(pauses.next)}."
        </p>
      }
    </div>
  </form>
  <Tries label="Not right" answers={desk.misses}/>
  if not desk.outdated_misses.is_empty() {
    earlier = desk.outdated_misses.map(miss => "{miss}").join(", ")
    <div class="alert warning earlier">
      <p>
        "Your teacher has corrected the answer, so your earlier tries may be worth sending again: {earlier}."
      </p>
      <button on.click={await check_again()}>"Check them again"</button>
    </div>
  }
}
