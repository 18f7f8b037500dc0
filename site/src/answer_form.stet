// The form for trying an answer, with the student's earlier tries.
import calls
import ../../src/answering
import ../../src/problem { Answer }
import ../../src/study { Desk, Pauses }
import ./correction_notice { CorrectionNotice }
import ./feedback { Feedback }
import ./pause_notice { PauseNotice }
import ./tries { Tries }

pub view AnswerForm(id: Text, desk: Desk, pauses: Pauses) {
  live decision = calls.deciding_on(desk.worth)
  var feedback: Feedback? = none
  var pause_left = pauses.left

  // Returns whether the answer was checked.
  fn check(answer: Answer) -> Bool {
    @feedback = none
    outcome = await Server.answering.try_answer(id, @decision.seen, answer) catch refusal {
      if refusal.code != "paused" { fail refusal }
      @feedback = :sent_in_pause(answer)
      return false
    }

    @feedback = match outcome {
      :right(_) => none
      :wrong => :wrong(answer)
      :already_tried => :already_tried(answer)
    }

    true
  }

  <form on.submit={if await check(form) { form.reset() }}>
    <div class="entry">
      <div>
        <input
          name="answer"
          aria-label="Your answer"
          placeholder="A whole number"
          required
          autocomplete="off"
        />
      </div>
      <button class="primary">"Check answer"</button>
    </div>
    <p class="feedback" role="status">
      if @feedback?.status(desk, pauses, @pause_left > 0s) is some(text) { {text} }
    </p>
    <PauseNotice pauses={pauses} left={edit @pause_left} refusal={@feedback?.refusal()}/>
  </form>
  <Tries label="Not right" answers={desk.misses}/>
  <CorrectionNotice id={id} desk={desk} feedback={edit @feedback}/>
}
