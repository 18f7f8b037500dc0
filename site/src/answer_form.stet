// The form for trying an answer, with the student's earlier tries.
import calls
import ../../src/answering
import ../../src/problem { Answer }
import ../../src/study { Desk }

data Verdict { answer: Int, text: Text }

pub view AnswerForm(id: Text, desk: Desk) {
  live decision = calls.deciding_on(desk.worth)
  var verdict: Verdict? = none

  fn check(answer: Answer) {
    @verdict = none
    outcome = await Server.answering.try_answer(id, @decision.seen, answer)
    text = match outcome {
      :right(_) => ""
      :wrong => "{answer} isn't it. That cost you nothing, so keep going."
      :already_tried => "You've already tried {answer}."
    }

    @verdict = Verdict { answer, text }
  }

  <form
    on.submit={
      await check(form)
      form.reset()
    }
  >
    <div class="entry">
      <div>
        <input
          name="answer"
          aria-label="Your answer"
          placeholder="A whole number"
          required
          autocomplete="off"
        />
      </div>
      <button class="primary">"Check answer"</button>
    </div>
    // If the answer has been corrected since, the verdict no longer stands.
    <p class="verdict" role="status">
      if @verdict is some(verdict) and desk.misses.has(verdict.answer) { {verdict.text} }
    </p>
  </form>
  if not desk.misses.is_empty() {
    <p class="tries">
      <span class="muted">"Not right: "</span>
      for i, miss in desk.misses key i { <span class="badge">"{miss}"</span> }
    </p>
  }
  if not desk.outdated_misses.is_empty() {
    earlier = desk.outdated_misses.map(miss => "{miss}").join(", ")
    <p class="alert warning">
      "Your teacher has corrected the answer, so your earlier tries may be worth sending again: {earlier}."
    </p>
  }
}
