// The form for trying an answer, with the student's earlier tries.
import calls
import ../../src/answering { Outcome }
import ../../src/problem { Answer }
import ../../src/study { Desk, Pauses }
import ./tries { Tries }
import ./wording

// `outcome` is none if the answer was sent during a pause, and so wasn't checked.
data Verdict { answer: Int, outcome: Outcome? }

// A verdict on a wrong answer no longer stands once the problem's answer has been corrected.
fn Verdict.text(self, desk: Desk, pauses: Pauses, is_paused: Bool) -> Text? {
  is_miss = desk.misses.has(@answer)
  ending = if pauses.next == 0s { ", so keep going" } else { "" }
  match @outcome {
    some(:wrong) if is_miss => "{@answer} isn't it. That cost you nothing{ending}."
    some(:already_tried) if is_miss => "You've already tried {@answer}."
    none if not is_miss and not is_paused => "{@answer} hasn't been checked, so send it again."
    else => none
  }
}

pub view AnswerForm(id: Text, desk: Desk, pauses: Pauses) {
  live decision = calls.deciding_on(desk.worth)
  var verdict: Verdict? = none
  var pause_left = pauses.left

  // This counts from what the server said was left, since the device's own time may be wrong.
  task count_down {
    restart on pauses.left

    @pause_left = pauses.left
    end = Clock.monotonic() + pauses.left
    while @pause_left > 0s {
      await sleep(@pause_left + 1s - @pause_left.round_up(1s))  // until the next whole second
      @pause_left = end - Clock.monotonic()
    }
  }

  // Returns whether the answer was checked.
  fn check(answer: Answer) -> Bool {
    @verdict = none
    outcome = await Server.answering.try_answer(id, @decision.seen, answer) catch refusal {
      if refusal.code != "paused" { fail refusal }
      @verdict = Verdict { answer, outcome: none }
      return false
    }

    @verdict = Verdict { answer, outcome }
    true
  }

  <form on.submit={if await check(form) { form.reset() }}>
    <div class="entry">
      <div>
        <input
          name="answer"
          aria-label="Your answer"
          placeholder="A whole number"
          required
          autocomplete="off"
        />
      </div>
      <button class="primary">"Check answer"</button>
    </div>
    <p class="verdict" role="status">
      if @verdict is some(verdict) and verdict.text(desk, pauses, @pause_left > 0s) is some(text) {
        {text}
      }
    </p>
    // A screen reader says these as they appear, but not each tick of the timer.
    <div aria-live="polite">
      if @pause_left > 0s {
        <p class="alert warning">
          <span>
            "Take a moment to think. "
            <span role="timer" aria-live="off">
              "You can answer again in " <time>{wording.time(@pause_left)}</time> "."
            </span>
          </span>
        </p>
        if @verdict is some(Verdict { answer, outcome: none }) {
          <p class="alert danger">"{answer} wasn't checked, since you sent it during the pause."</p>
        }
      } else if pauses.next > 0s {
        <p class="next-pause warning">
          "Another wrong answer starts a pause of {wording.time(pauses.next)}."
        </p>
      }
    </div>
  </form>
  <Tries label="Not right" answers={desk.misses}/>
  if not desk.outdated_misses.is_empty() {
    earlier = desk.outdated_misses.map(miss => "{miss}").join(", ")
    <p class="alert warning">
      "Your teacher has corrected the answer, so your earlier tries may be worth sending again: {earlier}."
    </p>
  }
}
