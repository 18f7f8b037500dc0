// A student's ladder of hints: those that they've bought, the one on offer, and those beyond it.
import calls { Seen }
import icons { Icon }
import widgets/dialog
import ../../src/buying { Offer }
import ../../src/study { Desk, Step }
import ./wording

pub view Ladder(id: Text, desk: Desk) {
  <div class="stack">
    <h2>"Hints"</h2>
    if desk.steps.is_empty() { <p class="muted">"This problem has no hints."</p> }
    <ol class="ladder">
      for i, step in desk.steps {
        <Rung id={id} number={i + 1} step={step} offer={desk.offer}/>
      }
    </ol>
  </div>
}

// Each rung has a button of its own, so a second press can't land on the next hint's.
view Rung(id: Text, number: Int, step: Step, offer: Offer?) {
  <li tabindex="-1" class.lit={step.text is not none}>
    <span class="rung-number" aria-hidden="true">"{number}"</span>
    if step.text is some(text) {
      <div class="rung bought">
        <p class="hint">{text}</p>
        <small>"Hint {number}, bought for {wording.price(step.price)}"</small>
      </div>
    } else if offer is some(next) and next.hint_id == step.hint_id {
      <div class="rung on-offer">
        <p>
          <strong>"Stuck?"</strong>
          " With this hint, the problem is worth {wording.points(next.leaves)}."
        </p>
        <button on.click={await buy(id, number, next)}>
          <Icon name={icons.lightbulb}/>
          "Buy hint {number} for {wording.price(next.price)}"
        </button>
      </div>
    } else {
      <div class="rung locked">
        <Icon name={icons.lock}/>
        <p>"Hint {number}"</p>
        <span>{wording.price(step.price)}</span>
      </div>
    }
  </li>
}

fn buy(id: Text, number: Int, offer: Offer) {
  is_sure = await dialog.confirm(
    "Buy hint {number} for {wording.price(offer.price)}?",
    detail: "A right answer will then bank {wording.points(offer.leaves)}. You can't give a hint back.",
    accept: "Buy it",
    decline: "Keep thinking",
  )

  // allow(unchecked-edit): this is the offer that the question showed, which no refresh can change.
  if is_sure { await Server.buying.buy_hint(id, Seen.of(offer)) }
}
