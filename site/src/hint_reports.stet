// The ladder as a teacher sees it, with what became of each hint's buyers.
import ../../src/insight { Tally, Verdict }
import ../../src/reports { HintReport }
import ./wording

pub view HintReports(hints: List<HintReport>) {
  <div class="stack">
    <h2>"What happened after each hint"</h2>
    if hints.is_empty() { <p class="muted">"This problem has no hints."</p> }
    <ol class="ladder">
      for hint in hints { <HintRow hint={hint}/> }
    </ol>
    if hints.any(hint => hint.verdict != :not_bought) {
      <small class="muted">
        "A hint seems to help nobody if no one has found the answer right after it, and someone has needed the next hint or is still stuck. Stuck means a wrong answer since the hint, or a day with no solve."
      </small>
    }
  </div>
}

view HintRow(hint: HintReport) {
  <li class="lit">
    <span class="rung-number" aria-hidden="true">"{hint.number}"</span>
    <div class="rung" class.flagged={hint.verdict is :helps_nobody}>
      <div>
        <p class="hint">{hint.text}</p>
        <small class="muted">"Hint {hint.number}, {wording.price(hint.price)}"</small>
      </div>
      <div class="outcome">
        <VerdictBadge verdict={hint.verdict}/>
        if hint.verdict != :not_bought { <Fates tally={hint.tally}/> }
        if hint.marked_wrong > 0 {
          answers = hint.marked_wrong.with_noun("right answer was", "right answers were")
          <small class="muted">"Before the correction, {answers} marked wrong here."</small>
        }
      </div>
    </div>
  </li>
}

view VerdictBadge(verdict: Verdict) {
  match verdict {
    :not_bought => <span class="badge">"Not bought yet"</span>
    :too_early => <span class="badge">"Too early to tell"</span>
    :helps => <span class="badge success">"Has helped"</span>
    :helps_nobody => <span class="badge danger">"Seems to help nobody"</span>
  }
}

data Share { key label: Text, count: Int, color: Literal }

fn shares(tally: Tally) -> List<Share> {
  [
    Share { label: "solved it", count: tally.solved, color: "var(--banked)" },
    Share { label: "needed the next hint", count: tally.moved_on, color: "var(--hint)" },
    Share { label: "still stuck", count: tally.stuck, color: "var(--destructive)" },
    Share { label: "still thinking", count: tally.thinking, color: "var(--input)" },
  ].filter(share => share.count > 0)
}

view Fates(tally: Tally) {
  <div class="fate-bar" aria-hidden="true">
    for share in shares(tally) {
      <div style.flex-grow="{share.count}" style.background-color={share.color}></div>
    }
  </div>
  <ul class="fates">
    for share in shares(tally) {
      <li><i style.background-color={share.color}></i>"{share.count} {share.label}"</li>
    }
  </ul>
}
